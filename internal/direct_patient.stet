// Vincenty's iteration for where a trip ends, with one trip in each lane. These are the patient
// lanes, for the trips that direct_quick.stet leaves unsettled.
//
// The unknown is the excess: how much the trip's arc on the auxiliary sphere differs from the arc
// that its length would take on average.
import ./departure { Departure, Landing }
import ./lanes { AngleRow, Lane, Row, patient_width, zeros }
import ./series { Arc }
import ./shape { Shape }
import ./trig { Angle }
import ./values { Arrival, Trip }

// A trip that's short enough for the series settles in three or four rounds.
const max_rounds = 6

pub type Block { settled: [u64; patient_width], latitude: Row, longitude: Row, bearing: Row }

pub inline fn Block.settled_arrival(self, lane: Lane) -> Arrival? {
  if @settled[lane] == 0 { return none }
  Landing {
    latitude: @latitude[lane],
    longitude: @longitude[lane],
    bearing: @bearing[lane],
  }.arrival()
}

// A lane that's given this trip settles on this arrival, in some block.
pub spec fn settles_on(shape: Shape, trip: Trip, max_arc: F64, arrival: Arrival) -> Bool {
  opaque

  any trips: [Trip; patient_width], k: Lane {
    identical(trips[k], trip) and identical(solved(shape, trips, max_arc, k), arrival)
  }
}

// This is `solve`, in a form that a claim can call.
fn solved(shape: Shape, trips: [Trip; patient_width], max_arc: F64, lane: Lane) -> Arrival? {
  solve(shape, trips, max_arc).settled_arrival(lane)
}

// A trip of `max_arc` radians or more is left unsettled.
pub simd fn solve(shape: Shape, trips: [Trip; patient_width], max_arc: F64) -> Block {
  var latitude = AngleRow {}, bearing = AngleRow {}, phase = AngleRow {}, mean_angle = AngleRow {}
  var sin_azimuth = zeros, mean_radians = zeros, ripple = zeros
  for k in 0..patient_width {
    departure = Departure.of(shape, trips[k])
    latitude.set(k, departure.latitude)
    bearing.set(k, departure.bearing)
    phase.set(k, phase_of(departure))
    sin_azimuth[k] = departure.sin_azimuth()
    ripple[k] = shape.series.ripple(sin_azimuth[k])
    mean_radians[k] = trips[k].distance / shape.series.meters_per_radian(sin_azimuth[k])
    mean_angle.set(k, Angle.of_radians(mean_radians[k]))
  }

  var block = Block {
    settled: [0; patient_width],
    latitude: zeros,
    longitude: zeros,
    bearing: zeros,
  }

  var excess = zeros, last_angle = AngleRow {}, middle = zeros
  for _ in 0..max_rounds {
    var all_settled: u64 = 1
    for k in 0..patient_width {
      angle = mean_angle.get(k).plus(Angle.of_small(excess[k]))
      middle_phase = phase.get(k).plus(angle)
      arc = Arc {
        radians: mean_radians[k] + excess[k],
        angle,
        sin_azimuth: sin_azimuth[k],
        middle: middle_phase.cos,
      }

      error = arc.excess(ripple[k]) - excess[k]
      is_settled = (error.abs() <= series.tolerance * ripple[k] * mean_radians[k].abs())
        & (mean_radians[k].abs() < max_arc)

      // This is Newton's step, with 1 + slope for 1 / (1 - slope), since the slope is so small.
      slope = ripple[k] * middle_phase.plus(angle).cos
      next_excess = error.mul_add(1.0 + slope, excess[k])

      // A settled lane keeps its excess, so its answer doesn't depend on how long the others take.
      excess[k] = if is_settled { excess[k] } else { next_excess }
      block.settled[k] = if is_settled { 1 } else { 0 }
      all_settled &= block.settled[k]

      last_angle.set(k, angle)
      middle[k] = arc.middle
    }

    if all_settled != 0 { break }
  }

  for k in 0..patient_width {
    arc = Arc {
      radians: mean_radians[k] + excess[k],
      angle: last_angle.get(k),
      sin_azimuth: sin_azimuth[k],
      middle: middle[k],
    }

    departure = Departure { latitude: latitude.get(k), bearing: bearing.get(k) }
    landing =
      departure.land(shape, trips[k].start.longitude, arc.angle, arc.longitude_shift(shape.series))
    block.latitude[k] = landing.latitude
    block.longitude[k] = landing.longitude
    block.bearing[k] = landing.bearing
  }

  block
}

// Twice the arc from the equator to the start, as a vector whose length is cos^2(azimuth). Turning
// it by an arc gives that arc's `middle`.
inline fn phase_of(departure: Departure) -> Angle {
  from_equator = Angle {
    sin: departure.latitude.sin,
    cos: departure.latitude.cos * departure.bearing.cos,
  }

  from_equator.plus(from_equator)
}
