// Vincenty's iteration for two points that are within a few kilometers, with one pair in each lane.
//
// Over so short a step, the shift at the middle latitude is a guess that one round settles. Only
// that latitude and the bearing need full trigonometry. The other angles are small, so two terms of
// their series will do, and the second is written as a factor near 1. Each pair is mirrored to head
// east.
import math { pi }
import ./lanes { WideAngles, WideRow, WideWays, mask_of, wide_zeros, quick_width }
import ./quick_trig { compass_bearing, half_turn_degrees, inverse_root, latitude_angle }
import ./shape { Shape }
import ./trig { Angle }

// A square degree, in square radians.
const square_degree = (pi / 180.0) * (pi / 180.0)

// A chord's square that's smaller than this may have lost digits to underflow.
const min_square = 1e-200

// `from` and `to` are latitudes, and `gap` is the degrees east from one to the other.
pub inline fn is_short(shape: Shape, from: F64, to: F64, gap: F64) -> Bool {
  extent(from, to, gap) < shape.series.max_short_step
}

inline fn extent(from: F64, to: F64, gap: F64) -> F64 {
  if (to - from).abs() > gap.abs() { (to - from).abs() } else { gap.abs() }
}

// An answer only means something if its pair is short.
pub inline fn solve(shape: Shape, from: WideRow, to: WideRow, gap: WideRow, edit ways: WideWays) {
  var middle = WideAngles {}, scale = wide_zeros
  for k in 0..quick_width { middle.set(k, latitude_angle((from[k] + to[k]) * 0.5)) }
  for k in 0..quick_width { scale[k] = shape.reducing_scale(middle.sin[k]) }

  // By the guess, the step goes this many degrees on the auxiliary sphere, and its bearing turns by
  // this many. Its longitude there is the hypotenuse of `east` and `turn`.
  var east = wide_zeros, north = wide_zeros, turn = wide_zeros
  per_axis_ratio = 1.0 / shape.axis_ratio
  for k in 0..quick_width {
    east[k] = gap[k].abs() * middle.cos[k] * per_axis_ratio
    north[k] = (to[k] - from[k]) * (shape.axis_ratio * scale[k]) * scale[k]
    turn[k] = gap[k].abs() * middle.sin[k]
  }

  // The round scales that longitude by `refined`. `bend` is from the reduced latitude not being
  // linear in the latitude.
  f = shape.flattening * square_degree
  var refined = wide_zeros, bend = wide_zeros
  for k in 0..quick_width {
    (north_square, cos_square) = (north[k] * north[k], middle.cos[k] * middle.cos[k])
    spread = cos_square * (north_square - turn[k] * turn[k])
    refined[k] = spread.mul_add(f * (1.0 / 6.0), north_square.mul_add(f * -0.25, 1.0))
    bend[k] = cos_square * north_square
  }

  // By Delambre's analogies, these are the chord's parts along the mean of the two bearings.
  var chord_east = wide_zeros, chord_north = wide_zeros, half_turn = wide_zeros
  for k in 0..quick_width {
    longitude_square = east[k] * east[k] + turn[k] * turn[k]
    both = bend[k].mul_add(f * 0.5, refined[k])
    factor = (north[k] * north[k]).mul_add(f * -0.5, both)
    chord_east[k] = east[k] * longitude_square.mul_add(-square_degree / 24.0, factor)
  }

  for k in 0..quick_width {
    longitude_square = east[k] * east[k] + turn[k] * turn[k]
    factor = (north[k] * north[k]).mul_add(
      f.mul_add(-1.0 / 6.0, -square_degree / 24.0),
      bend[k].mul_add(f * (1.0 / 3.0), 1.0),
    )
    chord_north[k] = north[k] * longitude_square.mul_add(-square_degree / 8.0, factor)
  }

  for k in 0..quick_width {
    both = bend[k].mul_add(f * 0.5, refined[k])
    factor = (north[k] * north[k]).mul_add(square_degree / 8.0, both)
    half_turn[k] = 0.5 * turn[k] * (east[k] * east[k]).mul_add(square_degree / 12.0, factor)
  }

  meters_per_degree = shape.polar_radius * (pi / 180.0)
  var square = wide_zeros, per_chord = wide_zeros, mean_bearing = WideAngles {}
  for k in 0..quick_width {
    square[k] = chord_east[k].mul_add(chord_east[k], chord_north[k] * chord_north[k])
  }

  for k in 0..quick_width { per_chord[k] = inverse_root(square[k]) }
  for k in 0..quick_width {
    mean_bearing.set(k, Angle {
      sin: chord_east[k] * per_chord[k],
      cos: chord_north[k] * per_chord[k],
    })

    meters = square[k].mul_add(meters_per_degree * (square_degree / 24.0), meters_per_degree)
    ways.distance[k] = square[k] * per_chord[k] * scale[k] * meters
  }

  // From a place to itself, the bearings are 0.
  var degrees = wide_zeros
  for k in 0..quick_width {
    degrees[k] = if square[k] == 0.0 { 0.0 } else { half_turn_degrees(mean_bearing.get(k)) }
  }

  // Next to a pole, rounding can take a bearing of 0 just below it.
  for k in 0..quick_width {
    ways.start_bearing[k] = compass_bearing((degrees[k] - half_turn[k]).abs(), gap[k] < 0.0)
    ways.end_bearing[k] = compass_bearing((degrees[k] + half_turn[k]).abs(), gap[k] < 0.0)
  }

  ways.settled = mask_of(k => (square[k] > min_square) | (extent(from[k], to[k], gap[k]) == 0.0))
}
