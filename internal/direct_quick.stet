// Vincenty's iteration for where a trip ends, in a fixed two rounds, with one trip in each lane.
//
// The unknown is the trip's arc on the auxiliary sphere. The first guess rests on the distance
// alone, so the trips of a ring share its sine and cosine, as they do their start's. Each round
// takes Newton's step. Each trip is mirrored so that it sets out eastward.
import math { pi }
import ./lanes {
  Mask, Remembered, WideAngles, WideArcs, WideLane, WideRow, mask_of, padded, wide_zeros,
  quick_width,
}
import ./quick_trig {
  any_angle, any_degrees, compass_bearing, eastward_angle, half_turn_degrees, inverse_root,
  slight_angle, wrapped,
}
import ./series { Arc }
import ./shape { Shape }
import ./trig { Angle }
import ./values { Arrival, Point, Solution, Trip }

// The second step is taken along a tangent, which is off by half its square.
const max_last_step = 2e-6

// On a longer arc, the first step wouldn't be a slight angle.
const max_radians = 10.0

// Within a thousandth of a radian of a pole, a longitude and a bearing need more digits.
const min_cos_square = 1e-6

// The fields are private, so that the numbers in a lane that hasn't settled can't get out.
pub type Block {
  settled: Mask = 0,
  points: [Point; quick_width] = [Point.in_range(0.0, 0.0); quick_width],
  bearings: WideRow = wide_zeros,
  latitudes: Remembered = Remembered {},
  distances: Remembered = Remembered {},
}

pub inline fn Block.new() -> Block {
  claim every shape: Shape { result.is_for(shape) }

  Block {}
}

// What the block remembers is right for this globe.
pub spec fn Block.is_for(self, shape: Shape) -> Bool {
  @latitudes.is_of(degrees => shape.quick_reduced_latitude(degrees))
    and @distances.is_of(meters => first_guess(shape, meters))
}

inline fn Block.get(self, lane: WideLane) -> Arrival {
  Arrival { point: @points[lane], bearing: @bearings[lane] }
}

pub inline fn Block.settled_arrival(self, lane: WideLane) -> Arrival? {
  if (@settled >> lane) & 1 == 1 { @get(lane) } else { none }
}

// A lane that's given this trip settles on this arrival, in some block.
pub spec fn settles_on(shape: Shape, trip: Trip, arrival: Arrival) -> Bool {
  opaque

  any before: Block, trips: List<Trip>, k: WideLane {
    before.is_for(shape)
      and trips.size == quick_width
      and identical(trips[k], trip)
      and solved(before, shape, trips) is some(after)
      and identical(after.settled_arrival(k), arrival)
  }
}

// This is `solve`, in a form that a claim can call.
fn solved(block: Block, shape: Shape, trips: [Trip]) -> Block? {
  require trips.size == quick_width

  var after = block
  after.solve(shape, trips)
  after
}

// Adds a solution for each of up to a block of trips, as `lanes.add_solutions` does.
pub inline fn Block.follow(
  edit self,
  shape: Shape,
  trips: [Trip],
  edit solutions: List<Solution<Arrival>>,
  edit unsettled: List<Size>,
) {
  require 1 <= trips.size <= quick_width
  proved require @is_for(shape)
  spec first = old solutions.size

  claim @is_for(shape)
  claim solutions.size == first + trips.size
  claim every i in 0..first { identical(solutions[i], (old solutions)[i]) }
  claim every i in first..solutions.size {
    match solutions[i] {
      :converged(arrival) => settles_on(shape, trips[i - first], arrival)
      :not_converged => unsettled.has(i)
    }
  }

  claim every i in old unsettled { unsettled.has(i) }
  claim if (old unsettled).all(i => i < first) { unsettled.all(i => i < solutions.size) }

  if trips.size == quick_width { @solve(shape, trips) } else { @solve(shape, padded(trips)) }
  lanes.add_solutions(@settled, trips.size, edit solutions, edit unsettled, k => @get(k))
}

pub simd fn Block.solve(edit self, shape: Shape, trips: [Trip]) {
  require trips.size == quick_width
  claim if (old self).is_for(shape) { @is_for(shape) }

  var from = wide_zeros, longitude = wide_zeros, compass = wide_zeros, distance = wide_zeros
  for k in 0..quick_width {
    (from[k], longitude[k]) = (trips[k].start.latitude, trips[k].start.longitude)
    (compass[k], distance[k]) = (trips[k].bearing, trips[k].distance)
  }

  radians_per_meter = middling_pace(shape)
  max_distance = min(shape.series.max_quick_arc, max_radians) / radians_per_meter
  @settled = mask_of(k => distance[k].abs() < max_distance)
  if @settled == 0 { return }

  @latitudes.update(from, degrees => shape.quick_reduced_latitude(degrees))
  @distances.update(distance, meters => first_guess(shape, meters))
  start = @latitudes.angles

  var bearing = WideAngles {}
  for k in 0..quick_width { bearing.set(k, eastward_angle(compass[k])) }

  // A direction times the cosine of its latitude has the same eastward part all along the circle.
  var east = wide_zeros, north = wide_zeros, meters = wide_zeros, ripple = wide_zeros
  for k in 0..quick_width {
    (east[k], north[k]) = (start.cos[k] * bearing.sin[k], start.cos[k] * bearing.cos[k])
    meters[k] = shape.series.meters_per_radian(east[k])
    ripple[k] = shape.series.ripple(east[k])
  }

  // The first round only needs the first term of the excess.
  var radians = wide_zeros, step = wide_zeros
  for k in 0..quick_width {
    angle = @distances.angles.get(k)
    height = sin_latitude(start.sin[k], north[k], angle)
    arc = Arc.between(distance[k] * radians_per_meter, angle, east[k], start.sin[k] * height)
    mean = (ripple[k] * angle.sin).mul_add(-arc.middle, arc.radians)
    step[k] = meters[k].mul_add(-mean, distance[k]) * shape.series.pace(height)
    radians[k] = arc.radians + step[k]
  }

  var angle = WideAngles {}, height = wide_zeros, arcs = WideArcs {}, excess = wide_zeros
  for k in 0..quick_width {
    angle.set(k, @distances.angles.get(k).plus(slight_angle(step[k])))
  }

  for k in 0..quick_width {
    height[k] = sin_latitude(start.sin[k], north[k], angle.get(k))
    arcs.set(k, Arc.between(radians[k], angle.get(k), east[k], start.sin[k] * height[k]))
  }

  for k in 0..quick_width { excess[k] = arcs.get(k).excess(ripple[k]) }
  for k in 0..quick_width {
    step[k] = meters[k].mul_add(excess[k] - radians[k], distance[k]) * shape.series.pace(height[k])
    (sin, cos) = (angle.sin[k], angle.cos[k])
    angle.set(k, Angle { sin: step[k].mul_add(cos, sin), cos: step[k].mul_add(-sin, cos) })
  }

  var shift = wide_zeros, end_north = wide_zeros, cos_square = wide_zeros, secant = wide_zeros
  for k in 0..quick_width {
    height[k] = sin_latitude(start.sin[k], north[k], angle.get(k))
    end_north[k] = start.sin[k].mul_add(-angle.sin[k], north[k] * angle.cos[k])
    cos_square[k] = east[k].mul_add(east[k], end_north[k] * end_north[k])
  }

  for k in 0..quick_width { secant[k] = inverse_root(cos_square[k]) }

  // The step only matters to the shift's first term.
  for k in 0..quick_width { arcs.radians[k] += step[k] }
  for k in 0..quick_width { shift[k] = arcs.get(k).longitude_shift(shape.series) }

  var latitude = wide_zeros, on_sphere = wide_zeros
  for k in 0..quick_width {
    latitude[k] = shape.quick_latitude(Angle { sin: height[k], cos: cos_square[k] * secant[k] })
  }

  for k in 0..quick_width {
    across = angle.sin[k] * secant[k]
    along =
      (start.sin[k] * bearing.cos[k]).mul_add(-across, start.cos[k] * angle.cos[k] * secant[k])
    on_sphere[k] = any_degrees(Angle { sin: across * bearing.sin[k], cos: along })
  }

  for k in 0..quick_width {
    gap = shift[k].mul_add(-180.0 / pi, on_sphere[k])
    longitude[k] = wrapped(if compass[k] > 180.0 { longitude[k] - gap } else { longitude[k] + gap })
  }

  for k in 0..quick_width {
    degrees = half_turn_degrees(Angle { sin: east[k] * secant[k], cos: end_north[k] * secant[k] })
    @bearings[k] = compass_bearing(degrees, compass[k] > 180.0)
  }

  @settled &= mask_of(k => (step[k].abs() <= max_last_step) & (cos_square[k] > min_cos_square))
  @settled &= lanes.store_points(latitude, longitude, edit @points)
}

// This is about halfway between the least and the most radians that a meter can be.
inline fn middling_pace(shape: Shape) -> F64 { shape.series.pace(0.5) }

inline fn first_guess(shape: Shape, meters: F64) -> Angle {
  any_angle(meters * (middling_pace(shape) * (180.0 / pi)))
}

// The sine of the reduced latitude at the end of an arc, from that at its start and its slope
// there.
inline fn sin_latitude(start: F64, north: F64, arc: Angle) -> F64 {
  north.mul_add(arc.sin, start * arc.cos)
}
