// Vincenty's iteration for the way between two points, with one pair in each lane. These are the
// patient lanes, for the pairs that inverse_quick.stet leaves unsettled.
//
// The unknown is the shift: how much farther apart in longitude the points are on the auxiliary
// sphere than on the globe. A guess gives an arc, and the arc gives a better guess. The shift is
// small, so each round turns the first round's angles by a short series, and calls no full sine.
import ./lanes { AngleRow, Lane, Row, patient_width, zeros }
import ./series { Arc }
import ./shape { Shape }
import ./trig { Angle, atan2, bearing_of, max_small_angle }
import ./values { Geodesic, Point }

// Most pairs settle in three rounds. A pair that needs more than this holds up its whole block.
const max_rounds = 12

// Within this many radians of the opposite point, rounding decides which way the arc leads.
const min_sine_near_antipode = 1e-6

pub type Block {
  settled: [u64; patient_width],
  distance: Row,
  start_bearing: Row,
  end_bearing: Row,
}

pub inline fn Block.settled_way(self, lane: Lane) -> Geodesic? {
  if @settled[lane] == 0 { return none }
  Geodesic {
    distance: @distance[lane],
    start_bearing: @start_bearing[lane],
    end_bearing: @end_bearing[lane],
  }
}

// A lane that's given this pair settles on this way, in some block.
pub spec fn settles_on(shape: Shape, start: Point, end: Point, way: Geodesic) -> Bool {
  opaque

  any starts: [Point; patient_width], ends: [Point; patient_width], k: Lane {
    identical(starts[k], start)
      and identical(ends[k], end)
      and solved(shape, starts, ends) is some(block)
      and identical(block.settled_way(k), way)
  }
}

// This is `solve`, in a form that a claim can call.
fn solved(shape: Shape, starts: [Point; patient_width], ends: [Point; patient_width]) -> Block? {
  solve(shape, starts, ends)
}

// A pair that's too far apart for the series is left unsettled.
pub simd fn solve(
  shape: Shape,
  starts: [Point; patient_width],
  ends: [Point; patient_width],
) -> Block {
  var start = AngleRow {}, end = AngleRow {}, gap = AngleRow {}
  for k in 0..patient_width {
    start.set(k, shape.reduced_latitude(starts[k].latitude))
    end.set(k, shape.reduced_latitude(ends[k].latitude))
    gap.set(k, Angle.of_degrees(ends[k].longitude - starts[k].longitude))
  }

  // The first round guesses that there's no shift.
  var first_angle = AngleRow {}, first_radians = zeros, shift = zeros
  for k in 0..patient_width {
    pair = Pair { start: start.get(k), end: end.get(k), gap: gap.get(k) }
    angle = pair.separation()
    arc = pair.arc(angle, atan2(angle.sin, angle.cos))
    first_angle.set(k, angle)
    first_radians[k] = arc.radians
    shift[k] = arc.longitude_shift(shape.series) * pair.newton_factor(arc, shape)
  }

  var block = Block {
    settled: [0; patient_width],
    distance: zeros,
    start_bearing: zeros,
    end_bearing: zeros,
  }

  var shifted_gap = AngleRow {}, last_angle = AngleRow {}
  var radians = zeros, sin_azimuth = zeros, middle = zeros
  for _ in 1..max_rounds {
    var all_settled: u64 = 1
    for k in 0..patient_width {
      pair = Pair {
        start: start.get(k),
        end: end.get(k),
        gap: gap.get(k).plus(Angle.of_small(shift[k])),
      }

      angle = pair.separation()
      arc = pair.arc(angle, first_radians[k] + angle.small_turn_from(first_angle.get(k)))
      error = arc.longitude_shift(shape.series) - shift[k]

      // An arc that the shift has carried past the opposite meridian isn't the shortest way.
      is_settled = (error.abs() <= series.tolerance * shift[k].abs())
        & (shift[k].abs() <= max_small_angle)
        & (pair.gap.sin * gap.sin[k] >= 0.0)
        & ((angle.cos > 0.0) | (angle.sin >= min_sine_near_antipode))

      // A settled lane keeps its shift, so its answer doesn't depend on how long the others take.
      next_shift = error.mul_add(pair.newton_factor(arc, shape), shift[k])
      shift[k] = if is_settled { shift[k] } else { next_shift }
      block.settled[k] = if is_settled { 1 } else { 0 }
      all_settled &= block.settled[k]

      shifted_gap.set(k, pair.gap)
      last_angle.set(k, angle)
      (radians[k], sin_azimuth[k], middle[k]) = (arc.radians, arc.sin_azimuth, arc.middle)
    }

    if all_settled != 0 { break }
  }

  for k in 0..patient_width {
    pair = Pair { start: start.get(k), end: end.get(k), gap: shifted_gap.get(k) }
    arc = Arc {
      radians: radians[k],
      angle: last_angle.get(k),
      sin_azimuth: sin_azimuth[k],
      middle: middle[k],
    }

    block.settled[k] = if arc.radians.abs() < shape.series.max_arc { block.settled[k] } else { 0 }
    excess = arc.excess(shape.series.ripple(arc.sin_azimuth))
    block.distance[k] = shape.series.meters_per_radian(arc.sin_azimuth) * (arc.radians - excess)
    block.start_bearing[k] = bearing_of(pair.east_at_start(), pair.north_at_start())
    block.end_bearing[k] = bearing_of(pair.east_at_end(), pair.north_at_end())
  }

  block
}

// Two points on the auxiliary sphere: their latitudes, and the longitude from one to the other.
data Pair { start: Angle, end: Angle, gap: Angle }

// These are the direction of travel at each end, scaled by the sine of the arc. They aren't fused
// multiply-adds, since the two products have to cancel exactly when the points are the same.
inline fn Pair.east_at_start(self) -> F64 { @end.cos * @gap.sin }
inline fn Pair.east_at_end(self) -> F64 { @start.cos * @gap.sin }

inline fn Pair.north_at_start(self) -> F64 {
  @start.cos * @end.sin - @start.sin * @end.cos * @gap.cos
}

inline fn Pair.north_at_end(self) -> F64 {
  @start.cos * @end.sin * @gap.cos - @start.sin * @end.cos
}

inline fn Pair.separation(self) -> Angle {
  (east, north) = (@east_at_start(), @north_at_start())
  Angle {
    sin: east.mul_add(east, north * north).sqrt(),
    cos: (@start.cos * @end.cos).mul_add(@gap.cos, @start.sin * @end.sin),
  }
}

// The arc between the points, given their separation in both forms.
inline fn Pair.arc(self, angle: Angle, radians: F64) -> Arc {
  sin_azimuth = @start.cos * @end.cos * @gap.sin * cosecant(angle)
  Arc.between(radians, angle, sin_azimuth, @start.sin * @end.sin)
}

// Vincenty takes the arc's shift as his next guess. Scaling that step by this factor, as Newton's
// method does, saves about half of the rounds. The slope is that of the series' first term.
inline fn Pair.newton_factor(self, arc: Arc, shape: Shape) -> F64 {
  sin_square = arc.sin_azimuth * arc.sin_azimuth
  turning = (@start.cos * @end.cos).mul_add(@gap.cos, -sin_square * arc.angle.cos)
  slope = (arc.radians * cosecant(arc.angle)).mul_add(turning, sin_square)
  1.0 / slope.mul_add(-shape.flattening, 1.0)
}

// An arc of no length has no azimuth, and a 0 here gives it no shift.
inline fn cosecant(angle: Angle) -> F64 {
  if angle.sin > 0.0 { 1.0 / angle.sin } else { 0.0 }
}
