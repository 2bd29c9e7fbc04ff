// Distances, bearings and destinations on a flattened globe, for many pairs of points at once.
//
// Lengths are in meters, and angles are in degrees.

pub module

part routes

import ./internal/date_line
import ./internal/direct_lanes
import ./internal/direct_search
import ./internal/inverse_lanes
import ./internal/inverse_search
import ./internal/lanes { lane_count }
import ./internal/series
import ./internal/shape { Shape }
import ./internal/values

pub type Point = values.Point
pub type Geodesic = values.Geodesic
pub type Trip = values.Trip
pub type Arrival = values.Arrival
pub type Solution<T> = values.Solution<T>
pub type Problem = values.Problem

// The hardest pairs take about half this many steps, and most take fewer than 15.
pub const default_search_steps = 200

// On a larger globe, a distance could overflow a float.
pub const max_radius = 1e307

// A globe that's flattened at the poles, or a sphere.
pub type Ellipsoid { shape: Shape, max_search_steps: Size }

// A polar radius that's the larger is refused, since it usually means that the two were swapped.
// A pair whose search needs more than `max_search_steps` is reported as `not_converged`.
pub fn Ellipsoid.new(
  equatorial_radius: F64,
  polar_radius: F64,
  max_search_steps: Size = default_search_steps,
) -> Ellipsoid fails Problem {
  claim succeeds == (0.0 < polar_radius <= equatorial_radius <= max_radius)

  if not (0.0 < polar_radius <= equatorial_radius <= max_radius) { fail :bad_radii }
  Ellipsoid { shape: Shape(equatorial_radius, polar_radius), max_search_steps }
}

// The Earth, as GPS has it.
pub fn Ellipsoid.wgs84() -> Ellipsoid {
  Ellipsoid {
    shape: Shape(6_378_137.0, 6_356_752.314245179),
    max_search_steps: default_search_steps,
  }
}

// Finds the shortest way from each start to the end that has the same index.
pub fn Ellipsoid.measure(self, starts: [Point], ends: [Point]) -> List<Solution<Geodesic>>
    fails Problem {
  claim fails == (starts.size != ends.size)
  claim if succeeds { result.size == starts.size }

  if starts.size != ends.size { fail :different_sizes }

  max_arc = series.max_arc(@shape)
  var solutions = List<Solution<Geodesic>>()
  solutions.reserve(starts.size)
  for first in 0..starts.size by lane_count {
    last = min(first + lane_count, starts.size)
    block = inverse_lanes.solve(@shape, starts[first..last], ends[first..last], max_arc)
    for i in first..last {
      solutions.push(match block.settled_way(i - first) {
        some(way) => :converged(way)
        none => inverse_search.solve(@shape, starts[i], ends[i], @max_search_steps)
      })
    }
  }

  solutions
}

// Finds where each trip ends, if it goes straight ahead all the way.
pub fn Ellipsoid.destinations(self, trips: [Trip]) -> List<Solution<Arrival>> {
  claim result.size == trips.size

  max_arc = min(series.max_arc(@shape), direct_search.max_arc)
  var solutions = List<Solution<Arrival>>()
  solutions.reserve(trips.size)
  for first in 0..trips.size by lane_count {
    last = min(first + lane_count, trips.size)
    block = direct_lanes.solve(@shape, trips[first..last], max_arc)
    for i in first..last {
      solutions.push(match block.settled_arrival(i - first) {
        some(arrival) => :converged(arrival)
        none => direct_search.solve(@shape, trips[i], @max_search_steps)
      })
    }
  }

  solutions
}
