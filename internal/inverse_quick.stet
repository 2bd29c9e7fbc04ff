// Vincenty's iteration for the way between two points, in a fixed three rounds, with one pair in
// each lane. That settles all but the pairs that are within a few degrees of opposite.
//
// The unknown is the shift, as in inverse_patient.stet. The first two rounds are in
// first_rounds.stet. The third has full precision, and its step is so small that the answers are
// moved along their slopes instead of being worked out again. Each pair is mirrored so that it
// heads east.
import math { pi }
import ./first_rounds
import ./lanes {
  Remembered, WideAngles, WideArcs, WideLane, WideRow, WideWays, all_lanes, mask_of, padded,
  wide_zeros, quick_width,
}
import ./quick_trig { compass_bearing, half_turn_angle, half_turn_degrees, inverse_root, wrapped }
import ./series { Arc }
import ./shape { Shape }
import ./short_steps
import ./values { Geodesic, Point, Solution }

// The last round may change the shift by this fraction of the flattening times the arc. Newton's
// step leaves about 1e-5 of that, which is the series' tolerance.
const max_change = 1e-5

// Within 8 degrees of the opposite point, Newton's step leaves more.
const max_radians = 3.0

// Over a shorter arc, rounding keeps the bearings' vectors from having a length of 1.
const min_sine = 1e-6

// The fields are private, so that the numbers in a lane that hasn't settled can't get out.
pub type Block {
  ways: WideWays = WideWays {},
  short_ways: WideWays = WideWays {},
  start_latitudes: Remembered = Remembered {},
}

pub inline fn Block.new() -> Block {
  claim every shape: Shape { result.is_for(shape) }

  Block {}
}

// What the block remembers is right for this globe.
pub spec fn Block.is_for(self, shape: Shape) -> Bool {
  @start_latitudes.is_of(degrees => shape.quick_reduced_latitude(degrees))
}

pub inline fn Block.settled_way(self, lane: WideLane) -> Geodesic? {
  if (@ways.settled >> lane) & 1 == 1 { @ways.get(lane) } else { none }
}

// A lane that's given this pair settles on this way, in some block.
pub spec fn settles_on(shape: Shape, start: Point, end: Point, way: Geodesic) -> Bool {
  opaque

  any before: Block, starts: List<Point>, ends: List<Point>, k: WideLane {
    before.is_for(shape)
      and starts.size == quick_width
      and ends.size == quick_width
      and identical(starts[k], start)
      and identical(ends[k], end)
      and solved(before, shape, starts, ends) is some(after)
      and identical(after.settled_way(k), way)
  }
}

// This is `solve`, in a form that a claim can call.
fn solved(block: Block, shape: Shape, starts: [Point], ends: [Point]) -> Block? {
  require starts.size == quick_width, ends.size == quick_width

  var after = block
  after.solve(shape, starts, ends)
  after
}

// Adds a solution for each of up to a block of pairs, as `lanes.add_solutions` does.
pub inline fn Block.measure(
  edit self,
  shape: Shape,
  starts: [Point],
  ends: [Point],
  edit solutions: List<Solution<Geodesic>>,
  edit unsettled: List<Size>,
) {
  require 1 <= starts.size <= quick_width, ends.size == starts.size
  proved require @is_for(shape)
  spec first = old solutions.size

  claim @is_for(shape)
  claim solutions.size == first + starts.size
  claim every i in 0..first { identical(solutions[i], (old solutions)[i]) }
  claim every i in first..solutions.size {
    match solutions[i] {
      :converged(way) => settles_on(shape, starts[i - first], ends[i - first], way)
      :not_converged => unsettled.has(i)
    }
  }

  claim every i in old unsettled { unsettled.has(i) }
  claim if (old unsettled).all(i => i < first) { unsettled.all(i => i < solutions.size) }

  if starts.size == quick_width {
    @solve(shape, starts, ends)
  } else {
    @solve(shape, padded(starts), padded(ends))
  }

  lanes.add_solutions(@ways.settled, starts.size, edit solutions, edit unsettled, k => @ways.get(k))
}

pub simd fn Block.solve(edit self, shape: Shape, starts: [Point], ends: [Point]) {
  require starts.size == quick_width, ends.size == quick_width
  claim if (old self).is_for(shape) { @is_for(shape) }

  var from = wide_zeros, to = wide_zeros, gap = wide_zeros
  for k in 0..quick_width {
    (from[k], to[k]) = (starts[k].latitude, ends[k].latitude)
    gap[k] = wrapped(ends[k].longitude - starts[k].longitude)
  }

  // Which way a pair is solved depends on that pair alone, so a mixed block goes both ways.
  short = mask_of(k => short_steps.is_short(shape, from[k], to[k], gap[k]))
  if short != 0 { short_steps.solve(shape, from, to, gap, edit @ways) }
  if short == all_lanes { return }
  if short != 0 { @short_ways = @ways }
  if shape.series.max_quick_arc > 0.0 { @iterate(shape, from, to, gap) } else { @ways.settled = 0 }
  if short != 0 { @ways.overlay(@short_ways, short) }
}

// `from` and `to` are latitudes, and `gap` is the degrees east from one to the other.
inline fn Block.iterate(edit self, shape: Shape, from: WideRow, to: WideRow, gap: WideRow) {
  @start_latitudes.update(from, degrees => shape.quick_reduced_latitude(degrees))
  start = @start_latitudes.angles
  var end = WideAngles {}
  for k in 0..quick_width { end.set(k, shape.quick_reduced_latitude(to[k])) }

  (shift, newton_factor) = guesses(shape, start, end, gap)
  var turn = WideAngles {}
  for k in 0..quick_width { turn.set(k, half_turn_angle(gap[k].abs() + shift[k])) }

  // These are the bearings at the two ends. At first they're scaled by the sine of the arc.
  var leaving = WideAngles {}, arriving = WideAngles {}
  for k in 0..quick_width {
    (cos_sin, sin_cos) = (start.cos[k] * end.sin[k], start.sin[k] * end.cos[k])
    leaving.sin[k] = end.cos[k] * turn.sin[k]
    leaving.cos[k] = sin_cos.mul_add(-turn.cos[k], cos_sin)
    arriving.sin[k] = start.cos[k] * turn.sin[k]
    arriving.cos[k] = cos_sin.mul_add(turn.cos[k], -sin_cos)
  }

  var angle = WideAngles {}, cosecant = wide_zeros
  for k in 0..quick_width {
    square = leaving.sin[k].mul_add(leaving.sin[k], leaving.cos[k] * leaving.cos[k])
    cosecant[k] = inverse_root(square)
    angle.sin[k] = square * cosecant[k]
  }

  for k in 0..quick_width {
    angle.cos[k] = (start.cos[k] * end.cos[k]).mul_add(turn.cos[k], start.sin[k] * end.sin[k])
  }

  for k in 0..quick_width {
    leaving.set(k, leaving.get(k).scaled(cosecant[k], cosecant[k]))
    arriving.set(k, arriving.get(k).scaled(cosecant[k], cosecant[k]))
  }

  var radians = wide_zeros, arcs = WideArcs {}
  for k in 0..quick_width { radians[k] = half_turn_degrees(angle.get(k)) * (pi / 180.0) }
  for k in 0..quick_width {
    sin_azimuth = start.cos[k] * leaving.sin[k]
    arcs.set(k, Arc.between(radians[k], angle.get(k), sin_azimuth, start.sin[k] * end.sin[k]))
  }

  var change = wide_zeros
  for k in 0..quick_width {
    change[k] = arcs.get(k).longitude_shift(shape.series).mul_add(180.0 / pi, -shift[k])
  }

  max_arc = min(shape.series.max_quick_arc, max_radians)
  allowed = shape.flattening * (max_change * 180.0 / pi)
  @ways.settled = mask_of(k => {
    (change[k].abs() <= allowed * radians[k]) & (radians[k] < max_arc) & (angle.sin[k] > min_sine)
  })

  // The way falls short of the end by `change` degrees of longitude. Making that up lengthens it,
  // and swings it around.
  var ripple = wide_zeros, excess = wide_zeros
  for k in 0..quick_width { ripple[k] = shape.series.ripple(arcs.sin_azimuth[k]) }
  for k in 0..quick_width { excess[k] = arcs.get(k).excess(ripple[k]) }
  for k in 0..quick_width {
    stretch = change[k] * arcs.sin_azimuth[k] * (shape.equatorial_radius * (pi / 180.0))
    @ways.distance[k] =
      shape.series.meters_per_radian(arcs.sin_azimuth[k]).mul_add(radians[k] - excess[k], stretch)
  }

  for k in 0..quick_width {
    swing = change[k] * newton_factor[k] * cosecant[k] * end.cos[k]
    degrees = swing.mul_add(arriving.cos[k], half_turn_degrees(leaving.get(k)))
    @ways.start_bearing[k] = compass_bearing(degrees, gap[k] < 0.0)
  }

  for k in 0..quick_width {
    swing = change[k] * newton_factor[k] * cosecant[k] * start.cos[k]
    degrees = swing.mul_add(leaving.cos[k], half_turn_degrees(arriving.get(k)))
    @ways.end_bearing[k] = compass_bearing(degrees, gap[k] < 0.0)
  }
}

// The shifts and Newton's factors from the first two rounds. Each change of precision has its own
// loop, so that the one between them gets vectors that are full of 32-bit floats.
inline fn guesses(
  shape: Shape,
  start: WideAngles,
  end: WideAngles,
  gap: WideRow,
) -> (WideRow, WideRow) {
  var cos_product = [F32(0); quick_width]
  var sin_product = [F32(0); quick_width]
  var degrees = [F32(0); quick_width]
  for k in 0..quick_width {
    cos_product[k] = F32(start.cos[k] * end.cos[k])
    sin_product[k] = F32(start.sin[k] * end.sin[k])
    degrees[k] = F32(gap[k].abs())
  }

  var shifts = [F32(0); quick_width], factors = [F32(0); quick_width]
  for k in 0..quick_width {
    guess = first_rounds.guess(F32(shape.flattening), cos_product[k], sin_product[k], degrees[k])
    (shifts[k], factors[k]) = (guess.shift, guess.newton_factor)
  }

  var shift = wide_zeros, newton_factor = wide_zeros
  for k in 0..quick_width {
    (shift[k], newton_factor[k]) = (F64(shifts[k]), F64(factors[k]))
  }

  (shift, newton_factor)
}
