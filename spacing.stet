// Divides a split's legs and slits by a spacing, and checks that its pieces keep to that.

part of ellipsoid

// A ring's steps are measured this many at a time, so that their ways take little memory.
const steps_per_batch = 1024

// `max_step` is finite, since a split without a spacing has none of these. `room` is how many more
// points may be added.
data Spacing { max_step: F64, room: Size }

fn Ellipsoid.legs_to_divide(
  self,
  corners: [Point],
  number: Size,
  edit spacing: Spacing,
) -> List<Leg> fails Problem {
  claim if succeeds { result.size == corners.size }

  ends = List.filled_by(corners.size, i => rings.leg(corners, i).1)
  var legs = List<Leg>()
  for i, solution in @measure(corners, ends) {
    (from, to) = (corners[i], ends[i])
    :converged(way) = solution else fail :ring_not_converged(number, i)
    count = if strands.is_leg_along_frame(from, to) {
      0
    } else {
      points_to_add(way, spacing.max_step, spacing.room) else fail :too_many_points
    }

    spacing.room -= count
    leg = strands.leg_to_divide(@shape, from, to, way, count)
      else fail :ring_not_converged(number, i)
    legs.push(leg)
  }

  legs
}

// The points to add to each leg.
fn Ellipsoid.divide_ring(self, corners: [Point], legs: [Leg], number: Size) -> List<List<Point>>
    fails Problem {
  proved require legs.size == corners.size
  claim if succeeds { result.size == corners.size }

  var divider = Divider(@shape, legs, trips => @destinations(trips))
  var added = List<List<Point>>()
  for i in 0..legs.size {
    var points = List<Point>()
    divider.add_next(edit points) catch :leg_not_converged(_) {
      fail :ring_not_converged(number, i)
    }

    (from, to) = rings.leg(corners, i)
    if strands.is_followed_backward(from, to) { points.reverse() }
    added.push(points)
  }

  added
}

// A slit isn't along the map's edge, so its steps have to keep to the spacing too. No search here
// is known to fail. If one did, it would be blamed on the outer ring's first leg.
fn Ellipsoid.divide_slit(self, from: Point, to: Point, spacing: Spacing) -> List<Point>
    fails Problem {
  (globe, ends) = (@with_full_search(), [from, to])
  slit = globe.add_points(ends, spacing.max_step, spacing.room) catch :leg_not_converged(_) {
    fail :ring_not_converged(0, 0)
  }

  slit.points[1..slit.points.size - 1].map(point => strands.inland_between(from, point, to))
}

// The same globe, for work that doesn't count against `max_search_steps`.
fn Ellipsoid.with_full_search(self) -> Ellipsoid {
  Ellipsoid { ..self, max_search_steps: full_search.max_steps }
}

// Rings that cross can be closed straight across the map, and on a huge or very flat globe,
// rounding can exceed the millimeter.
fn Ellipsoid.check_steps(self, pieces: [Region], max_spacing: F64) fails Problem {
  claim if succeeds {
    every piece in pieces { @is_spaced(piece, max_spacing) }
  }

  for piece in pieces {
    is_fine_enough = @keeps_spacing(piece.outer, max_spacing)
      and piece.holes.all(hole => @keeps_spacing(hole, max_spacing))
    if not is_fine_enough { fail :step_too_long }
  }
}

spec fn Ellipsoid.is_spaced(self, piece: Region, max_spacing: F64) -> Bool {
  @is_ring_spaced(piece.outer, max_spacing)
    and every hole in piece.holes { @is_ring_spaced(hole, max_spacing) }
}

spec fn Ellipsoid.is_ring_spaced(self, ring: [Point], max_spacing: F64) -> Bool {
  every i in 1..ring.size { @is_step_spaced(ring[i - 1], ring[i], max_spacing) }
}

// The step is along the map's edge, top or bottom, or else `measure` could give it a distance
// that's at most a millimeter over the spacing.
spec fn Ellipsoid.is_step_spaced(self, from: Point, to: Point, max_spacing: F64) -> Bool {
  (from.longitude.abs() == 180.0 and to.longitude.abs() == 180.0)
    or (from.latitude.abs() == 90.0 and to.latitude == from.latitude)
    or any way: Geodesic {
      @is_measured(from, to, :converged(way)) and way.distance <= max_spacing + 0.001
    }
}

fn Ellipsoid.keeps_spacing(self, ring: [Point], max_spacing: F64) -> Bool fails Problem {
  claim if succeeds and result { @is_ring_spaced(ring, max_spacing) }

  for first in 1..ring.size by steps_per_batch {
    end = min(first + steps_per_batch, ring.size)
    (starts, ends) = (ring[first - 1..end - 1], ring[first..end])
    for i, solution in @measure(starts, ends) {
      is_short = solution is :converged(way) and way.distance <= max_spacing + max_overshoot
      if not (is_short or is_along_frame(starts[i], ends[i])) { return false }
    }
  }

  true
}

pub spec fn point_count(piece: Region) -> Int {
  piece.outer.size + piece.holes.sum(hole => hole.size)
}

fn have_at_most(pieces: [Region], max_points: Size) -> Bool {
  claim result == (pieces.sum(point_count) <= max_points)

  var count = 0
  for piece in pieces {
    count += piece.outer.size
    for hole in piece.holes {
      if count > max_points { return false }
      count += hole.size
    }

    if count > max_points { return false }
  }

  true
}
