// Distances, bearings and destinations on a flattened globe, for many pairs of points at once.
//
// Lengths are in meters, and angles are in degrees.

pub module

// Whatever a caller passes, it gets an answer, `not_converged` or a Problem.
must not panic

part routes, regions, splitting, spacing, proofs/split

import masks
import ./internal/borders { Border }
import ./internal/date_line { edge_beside, is_on_date_line, on_side_of }
import ./internal/direct_patient
import ./internal/direct_quick
import ./internal/direct_search
import ./internal/divider { Divider }
import ./internal/frame { is_along_frame }
import ./internal/full_search
import ./internal/inverse_patient
import ./internal/inverse_quick
import ./internal/inverse_search
import ./internal/lanes { gathered, patient_width, quick_width }
import ./internal/layout { Layout, Piece }
import ./internal/lines
import ./internal/rings { RingSums }
import ./internal/shape { Shape }
import ./internal/strands
import ./internal/tolerances { max_overshoot }
import ./internal/tracing { Leg }
import ./internal/triangles { Surface }
import ./internal/values

pub type Point = values.Point
pub type Geodesic = values.Geodesic
pub type Trip = values.Trip
pub type Arrival = values.Arrival
pub type Region = values.Region
pub type Extent = values.Extent
pub type Solution<T> = values.Solution<T>
pub type Problem = values.Problem

// The hardest pairs take about half this many steps, and most take fewer than 15.
pub const default_search_steps = 200

// On a larger globe, a distance could overflow a float.
pub const max_radius = 1e307

// What the quick lanes leave unsettled is saved up to about this many, to fill the patient lanes.
const max_unsettled = 128

// A globe that's flattened at the poles, or a sphere.
pub type Ellipsoid { shape: Shape, max_search_steps: Size }

// A polar radius that's the larger is refused, since it usually means that the two were swapped.
// A pair whose search needs more than `max_search_steps` is reported as `not_converged`.
pub fn Ellipsoid.new(
  equatorial_radius: F64,
  polar_radius: F64,
  max_search_steps: Size = default_search_steps,
) -> Ellipsoid fails Problem {
  claim succeeds == (0.0 < polar_radius <= equatorial_radius <= max_radius)

  if not (0.0 < polar_radius <= equatorial_radius <= max_radius) { fail :bad_radii }
  Ellipsoid { shape: Shape(equatorial_radius, polar_radius), max_search_steps }
}

// The Earth, as GPS has it.
pub fn Ellipsoid.wgs84() -> Ellipsoid {
  Ellipsoid {
    shape: Shape(6_378_137.0, 6_356_752.314245179),
    max_search_steps: default_search_steps,
  }
}

// Finds the shortest way from each start to the end that has the same index.
pub fn Ellipsoid.measure(self, starts: [Point], ends: [Point]) -> List<Solution<Geodesic>>
    fails Problem {
  claim terminates
  claim fails == (starts.size != ends.size)
  claim if succeeds { result.size == starts.size }
  claim if succeeds {
    every i in 0..starts.size { @is_measured(starts[i], ends[i], result[i]) }
  }

  if starts.size != ends.size { fail :different_sizes }

  var solutions = List<Solution<Geodesic>>(), unsettled = List<Size>()
  var block = inverse_quick.Block()
  solutions.reserve_exact(starts.size)
  for first in 0..starts.size by quick_width {
    invariant solutions.size == min(first, starts.size) and unsettled.all(i => i < solutions.size)
    invariant solutions.size < starts.size or unsettled.is_empty()
    invariant every i in 0..solutions.size {
      @is_measured(starts[i], ends[i], solutions[i]) or unsettled.has(i)
    }

    end = min(first + quick_width, starts.size)
    block.measure(@shape, starts[first..end], ends[first..end], edit solutions, edit unsettled)
    if unsettled.size >= max_unsettled or end == starts.size {
      @measure_patiently(starts, ends, unsettled, edit solutions)
      unsettled.clear()
    }
  }

  solutions
}

// The solution is this very pair's. It's the search's, or else a way that a lane settled on. So a
// pair only has no distance if the search found none, and no distance is left over from a guess.
spec fn Ellipsoid.is_measured(
  self,
  start: Point,
  end: Point,
  solution: Solution<Geodesic>,
) -> Bool {
  identical(@searched_way(start, end), solution)
    or (solution is :converged(way)
      and (inverse_quick.settles_on(@shape, start, end, way)
        or inverse_patient.settles_on(@shape, start, end, way)))
}

// Only claims call this. It's optional because to a proof, a call that doesn't return gives none.
fn Ellipsoid.searched_way(self, start: Point, end: Point) -> Solution<Geodesic>? {
  inverse_search.solve(@shape, start, end, @max_search_steps)
}

// Measures the pairs at some indexes, and puts their answers in the same places.
fn Ellipsoid.measure_patiently(
  self,
  starts: [Point],
  ends: [Point],
  indexes: [Size],
  edit solutions: [Solution<Geodesic>],
) {
  require solutions.size <= starts.size, ends.size == starts.size
  require indexes.all(i => i < solutions.size)
  claim every i in 0..solutions.size {
    if indexes.has(i) {
      @is_measured(starts[i], ends[i], solutions[i])
    } else {
      identical(solutions[i], (old solutions)[i])
    }
  }

  for first in 0..indexes.size by patient_width {
    invariant every i in 0..solutions.size {
      if indexes[..min(first, indexes.size)].has(i) {
        @is_measured(starts[i], ends[i], solutions[i])
      } else {
        identical(solutions[i], (old solutions)[i])
      }
    }

    group = indexes[first..min(first + patient_width, indexes.size)]
    block = inverse_patient.solve(@shape, gathered(starts, group), gathered(ends, group))
    for k, i in group {
      invariant every j in 0..solutions.size {
        if indexes[..first + k].has(j) {
          @is_measured(starts[j], ends[j], solutions[j])
        } else {
          identical(solutions[j], (old solutions)[j])
        }
      }

      solutions[i] = match block.settled_way(k) {
        some(way) => :converged(way)
        none => inverse_search.solve(@shape, starts[i], ends[i], @max_search_steps)
      }
    }
  }
}

// Finds where each trip ends, if it goes straight ahead all the way.
pub fn Ellipsoid.destinations(self, trips: [Trip]) -> List<Solution<Arrival>> {
  claim terminates
  claim result.size == trips.size
  claim every i in 0..trips.size { @is_followed(trips[i], result[i]) }

  var solutions = List<Solution<Arrival>>(), unsettled = List<Size>(), block = direct_quick.Block()
  solutions.reserve_exact(trips.size)
  for first in 0..trips.size by quick_width {
    invariant solutions.size == min(first, trips.size) and unsettled.all(i => i < solutions.size)
    invariant solutions.size < trips.size or unsettled.is_empty()
    invariant every i in 0..solutions.size {
      @is_followed(trips[i], solutions[i]) or unsettled.has(i)
    }

    end = min(first + quick_width, trips.size)
    block.follow(@shape, trips[first..end], edit solutions, edit unsettled)
    if unsettled.size >= max_unsettled or end == trips.size {
      @follow_patiently(trips, unsettled, edit solutions)
      unsettled.clear()
    }
  }

  solutions
}

// The same as `is_measured`, for a trip.
spec fn Ellipsoid.is_followed(self, trip: Trip, solution: Solution<Arrival>) -> Bool {
  identical(@searched_trip(trip), solution)
    or (solution is :converged(arrival)
      and (direct_quick.settles_on(@shape, trip, arrival)
        or direct_patient.settles_on(@shape, trip, @max_patient_arc(), arrival)))
}

fn Ellipsoid.searched_trip(self, trip: Trip) -> Solution<Arrival>? {
  direct_search.solve(@shape, trip, @max_search_steps)
}

fn Ellipsoid.max_patient_arc(self) -> F64 { min(@shape.series.max_arc, direct_search.max_arc) }

// Follows the trips at some indexes, and puts their answers in the same places.
fn Ellipsoid.follow_patiently(
  self,
  trips: [Trip],
  indexes: [Size],
  edit solutions: [Solution<Arrival>],
) {
  require solutions.size <= trips.size
  require indexes.all(i => i < solutions.size)
  claim every i in 0..solutions.size {
    if indexes.has(i) {
      @is_followed(trips[i], solutions[i])
    } else {
      identical(solutions[i], (old solutions)[i])
    }
  }

  for first in 0..indexes.size by patient_width {
    group = indexes[first..min(first + patient_width, indexes.size)]
    block = direct_patient.solve(@shape, gathered(trips, group), @max_patient_arc())
    for k, i in group {
      invariant every j in 0..solutions.size {
        if indexes[..first + k].has(j) {
          @is_followed(trips[j], solutions[j])
        } else {
          identical(solutions[j], (old solutions)[j])
        }
      }

      solutions[i] = match block.settled_arrival(k) {
        some(arrival) => :converged(arrival)
        none => direct_search.solve(@shape, trips[i], @max_search_steps)
      }
    }
  }
}
