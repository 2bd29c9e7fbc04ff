// The slow, sure way to measure between two points. It searches for the starting bearing, as in
// Karney's "Algorithms for geodesics" (2013). Once a pair is in a standard position, the longitude
// that a bearing reaches only grows as the bearing turns from north to south, so there's just one
// answer between those two, and it's the shortest way.
import math { pi }
import ./bracket
import ./integrals { Circle }
import ./shape { Shape, nudge }
import ./trig { Angle, atan2, bearing_of, wrap_degrees }
import ./values { Geodesic, Point, Solution }

// A geodesic, with its directions as vectors of any length: sin is east and cos is north.
data Way { distance: F64, start: Angle, end: Angle }

pub fn solve(shape: Shape, start: Point, end: Point, max_steps: Size) -> Solution<Geodesic> {
  gap = wrap_degrees(end.longitude - start.longitude)
  if start.latitude == end.latitude and (gap == 0.0 or start.latitude.abs() == 90.0) {
    return :converged(Geodesic { distance: 0.0, start_bearing: 0.0, end_bearing: 0.0 })
  }

  found = if start.latitude.abs() >= end.latitude.abs() {
    search_mirrored(shape, start.latitude, end.latitude, gap, max_steps)
  } else {
    search_mirrored(shape, end.latitude, start.latitude, -gap, max_steps).map(way => way.reversed())
  }

  way = found else return :not_converged
  :converged(Geodesic {
    distance: way.distance,
    start_bearing: bearing_of(way.start.sin, way.start.cos),
    end_bearing: bearing_of(way.end.sin, way.end.cos),
  })
}

// Mirrors the pair so that it starts in the south and heads east, and mirrors the answer back.
fn search_mirrored(shape: Shape, from: F64, to: F64, gap: F64, max_steps: Size) -> Way? {
  east = if gap < 0.0 { -1.0 } else { 1.0 }
  north = if from < 0.0 { 1.0 } else { -1.0 }
  way = try search(shape, north * from, north * to, east * gap, max_steps)
  Way { ..way, start: way.start.scaled(east, north), end: way.end.scaled(east, north) }
}

fn Way.reversed(self) -> Way {
  Way { ..self, start: @end.scaled(-1.0, -1.0), end: @start.scaled(-1.0, -1.0) }
}

// The start is in the south, and at least as far from the equator as the end. The end is `gap`
// degrees to its east.
fn search(shape: Shape, from: F64, to: F64, gap: F64, max_steps: Size) -> Way? {
  (first, second) = (shape.reduced_latitude(from), shape.reduced_latitude(to))
  start = Angle { sin: min(first.sin, -nudge), cos: max(first.cos, nudge) }
  end = Angle { sin: second.sin, cos: max(second.cos, nudge) }
  longitude = gap.to_radians()

  // Beyond this longitude, it's shorter to leave the equator. On a sphere it's half a lap, where
  // every way ties, and the rule for ties picks the one over the pole.
  if start.sin == -nudge and longitude < shape.axis_ratio * pi {
    due_east = Angle { sin: 1.0, cos: 0.0 }
    return Way { distance: shape.equatorial_radius * longitude, start: due_east, end: due_east }
  }

  south_of_east = try bracket.find_zero(-90.0, 90.0, integrals.tolerance, max_steps, degrees => {
    shoot(shape, start, end, degrees).longitude - longitude
  })

  shoot(shape, start, end, south_of_east).way
}

data Shot { way: Way, longitude: F64 }

// Follows a bearing until it first crosses the end's latitude going north. The bearing is in
// degrees south of east, because near the equator all depends on its last digits around due east,
// and floats have the most digits around 0.
fn shoot(shape: Shape, start: Angle, end: Angle, south_of_east: F64) -> Shot {
  turn = Angle.of_degrees(south_of_east)
  bearing = Angle { sin: turn.cos, cos: -turn.sin }
  circle = Circle.through(start, bearing)

  // A direction times the cosine of its latitude has the same eastward part all along the circle.
  east = circle.azimuth.sin
  start_north = bearing.cos * start.cos
  end_north = (start_north * start_north + cos_squared_gain(start, end)).sqrt()

  across = max(start_north * end.sin - start.sin * end_north, 0.0)
  arc = atan2(across, start_north * end_north + start.sin * end.sin)
  on_sphere = atan2(east * across, start_north * end_north + east * east * start.sin * end.sin)
  totals = circle.totals(shape, arc)
  Shot {
    way: Way {
      distance: shape.equatorial_radius * totals.length,
      start: bearing,
      end: Angle { sin: east, cos: end_north },
    },
    longitude: on_sphere - totals.longitude_shift,
  }
}

// cos^2(end) - cos^2(start), in whichever form loses fewer digits. Only rounding could make it
// negative, since the end is the nearer to the equator.
fn cos_squared_gain(start: Angle, end: Angle) -> F64 {
  gain = if start.cos < -start.sin {
    (end.cos - start.cos) * (end.cos + start.cos)
  } else {
    (start.sin - end.sin) * (start.sin + end.sin)
  }

  max(gain, 0.0)
}
