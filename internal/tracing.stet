// Evenly spaced points along one geodesic, with one point in each lane.
//
// The points share a circle, so its series can be turned around once and for all, as in Karney's
// "Algorithms for geodesics" (2013), and no point needs an iteration. Arcs are measured from where
// the circle crosses the equator going north, and the circle is mirrored so that it runs east.
import math { pi }
import ./lanes { Mask, WideAngles, all_lanes, store_points, wide_zeros, quick_width }
import ./quick_trig {
  any_angle, any_degrees, eastward_angle, inverse_root, latitude_angle, slight_angle, wrapped,
}
import ./series { Arc }
import ./shape { Shape }
import ./trig { Angle, polynomial, sine_series_terms }
import ./values { Geodesic, Point }

// Each block's angles are the last one's, turned. They're worked out afresh after this many points,
// before their rounding can add up.
const points_per_run = 8 * quick_width

// The meters by which a course may miss its leg's end. The series are allowed half of this.
const max_miss = 0.001

// A way from `start` to `end`, in steps that are `step` meters long. `added_count` is how many
// points go between its ends.
pub data Leg { start: Point, end: Point, bearing: F64, step: F64, added_count: Size }

pub fn Leg.new(start: Point, end: Point, way: Geodesic, added_count: Size) -> Leg {
  step = way.distance / F64(added_count + 1)
  Leg { start, end, bearing: way.start_bearing, step, added_count }
}

// Adds a leg's points, which have to be within the quick lanes' longest arc. No iteration checks
// them, so this takes one more step, and returns whether that arrived at the leg's end.
pub fn add_steps(shape: Shape, leg: Leg, edit points: List<Point>) -> Bool {
  claim points.size == old points.size + leg.added_count
  claim every i in 0..old points.size { identical(points[i], (old points)[i]) }

  course = Course(shape, leg.start, leg.bearing, leg.step)
  steps = leg.added_count + 1
  var on_globe = all_lanes
  for done in 0..steps by points_per_run {
    on_globe &= add_run(shape, course, done + 1, min(points_per_run, steps - done), edit points)
  }

  points.pop() is some(last) and on_globe == all_lanes and is_at(shape, last, leg.end)
}

// This is the haversine formula, which unlike a flat map also holds next to a pole.
fn is_at(shape: Shape, point: Point, target: Point) -> Bool {
  north = (point.latitude - target.latitude).to_radians()
  east = 2.0 * latitude_angle(wrapped(point.longitude - target.longitude) / 2.0).sin
  narrowing = latitude_angle(point.latitude).cos * latitude_angle(target.latitude).cos
  (north * north + east * east * narrowing).sqrt() * shape.equatorial_radius <= max_miss
}

// A "mean arc" is a length over the circle's average meters in a radian. All arcs are in radians.
data Course {
  // The bearing at which the circle crosses the equator.
  azimuth: Angle,
  start_mean_arc: F64,
  mean_step: F64,
  // An arc less its mean arc, as sine_series_terms gives it, in terms of the mean arc.
  excess_terms: [F64; 4],
  // The shift in degrees is `shift_per_radian` times the sum of the arc and these, in terms of the
  // arc.
  shift_terms: [F64; 2],
  shift_per_radian: F64,
  // The degrees of longitude on the globe from the crossing to the start.
  start_gap: F64,
  start_longitude: F64,
  // This is -1 if the circle was mirrored, and otherwise 1.
  eastward: F64,
}

fn Course.new(shape: Shape, start: Point, compass: F64, step: F64) -> Course {
  latitude = shape.quick_reduced_latitude(start.latitude)
  bearing = eastward_angle(compass)
  (east, north) = (latitude.cos * bearing.sin, latitude.cos * bearing.cos)

  // The equator itself has no crossing, so the start stands in for one.
  cos_square = north.mul_add(north, latitude.sin * latitude.sin)
  secant = inverse_root(cos_square)
  (angle, on_sphere) = if cos_square > 1e-200 {
    (
      Angle { sin: latitude.sin * secant, cos: north * secant },
      Angle { sin: latitude.sin * bearing.sin * secant, cos: bearing.cos * secant },
    )
  } else {
    (Angle { sin: 0.0, cos: 1.0 }, Angle { sin: 0.0, cos: 1.0 })
  }

  // Vincenty's excess in his B, and its reverse. Both have one more term than his, so that they
  // undo each other however short the leg is.
  b = shape.series.ripple(east) * cos_square
  (b2, b3, b4) = (b * b, b * b * b, (b * b) * (b * b))
  forward = sine_series_terms([
    b * 0.5,
    b2 * (1.0 / 16.0) + b4 * (1.0 / 64.0),
    b3 * (1.0 / 48.0),
    b4 * (5.0 / 512.0),
  ])
  backward = sine_series_terms([
    b * 0.5 - b3 * (3.0 / 32.0),
    b2 * (5.0 / 16.0) - b4 * (29.0 / 192.0),
    b3 * (29.0 / 96.0),
    b4 * (539.0 / 1536.0),
  ])

  arc = Arc.between(any_degrees(angle).to_radians(), angle, east, 0.0)
  c = polynomial(cos_square, shape.series.c_terms) * cos_square
  Course {
    azimuth: Angle { sin: east, cos: cos_square * secant },
    start_mean_arc: arc.radians - sine_series(angle, forward),
    mean_step: step / shape.series.meters_per_radian(east),
    excess_terms: backward,
    shift_terms: [-2.0 * c * c, c + c * c],
    shift_per_radian: (polynomial(cos_square, shape.series.shift_terms) * east).to_degrees(),
    start_gap: any_degrees(on_sphere) - arc.longitude_shift(shape.series).to_degrees(),
    start_longitude: start.longitude,
    eastward: if compass > 180.0 { -1.0 } else { 1.0 },
  }
}

inline fn sine_series(angle: Angle, terms: [F64; 4]) -> F64 {
  angle.sin * angle.cos * polynomial(angle.sin * angle.sin, terms)
}

// Adds `count` points, beginning with the one that's `first` steps from the start. Returns the
// lanes whose points were all on the globe.
simd fn add_run(
  shape: Shape,
  course: Course,
  first: Size,
  count: Size,
  edit points: List<Point>,
) -> Mask {
  claim points.size == old points.size + count
  claim every i in 0..old points.size { identical(points[i], (old points)[i]) }

  var mean_arc = wide_zeros, mean = WideAngles {}, block = [Point.in_range(0.0, 0.0); quick_width]
  for k in 0..quick_width {
    mean_arc[k] = (F64(first) + F64(k)).mul_add(course.mean_step, course.start_mean_arc)
  }

  for k in 0..quick_width { mean.set(k, any_angle(mean_arc[k] * (180.0 / pi))) }
  stride = course.mean_step * F64(quick_width)
  turn = Angle.of_radians(stride)
  var on_globe = all_lanes
  for done in 0..count by quick_width {
    var excess = wide_zeros, angle = WideAngles {}, shift = wide_zeros
    for k in 0..quick_width {
      excess[k] =
        mean.sin[k] * mean.cos[k] * polynomial(mean.sin[k] * mean.sin[k], course.excess_terms)
    }

    for k in 0..quick_width { angle.set(k, mean.get(k).plus(slight_angle(excess[k]))) }
    for k in 0..quick_width {
      ripple = polynomial(angle.sin[k] * angle.sin[k], course.shift_terms)
      sum = (angle.sin[k] * angle.cos[k]).mul_add(ripple, mean_arc[k] + excess[k])
      shift[k] = sum.mul_add(course.shift_per_radian, course.start_gap)
    }

    var east = wide_zeros, cos_square = wide_zeros, secant = wide_zeros
    for k in 0..quick_width {
      east[k] = course.azimuth.sin * angle.sin[k]
      cos_square[k] = east[k].mul_add(east[k], angle.cos[k] * angle.cos[k])
    }

    for k in 0..quick_width { secant[k] = inverse_root(cos_square[k]) }

    var latitude = wide_zeros, longitude = wide_zeros
    for k in 0..quick_width {
      reduced = Angle { sin: course.azimuth.cos * angle.sin[k], cos: cos_square[k] * secant[k] }
      latitude[k] = shape.quick_latitude(reduced)
    }

    for k in 0..quick_width {
      longitude[k] = any_degrees(Angle { sin: east[k] * secant[k], cos: angle.cos[k] * secant[k] })
    }

    for k in 0..quick_width {
      longitude[k] =
        wrapped((longitude[k] - shift[k]).mul_add(course.eastward, course.start_longitude))
      mean_arc[k] += stride
      mean.set(k, mean.get(k).plus(turn))
    }

    on_globe &= store_points(latitude, longitude, edit block)
    points.extend(block[..min(quick_width, count - done)])
  }

  on_globe
}
