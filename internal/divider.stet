// Makes the points that divide some legs into steps, and hands them out a leg at a time.
//
// A leg with many points is traced when its turn comes. Each of the other legs' points is a trip's
// destination. Those trips are all followed at the start, so that short legs can share the lanes.
import ./shape { Shape }
import ./tracing { Leg }
import ./values { Arrival, Point, Problem, Solution, Trip }

// Trips are followed this many at a time, so that they stay in the cache.
const trips_per_batch = 1024

// A leg with fewer added points than this costs more to trace than to follow trip by trip.
const min_traced_points = 16

pub type Divider {
  shape: read Shape,
  pub readonly legs: [Leg],
  pub readonly next_leg: Size = 0,
  // Where the untraced legs' trips ended, up to the first that didn't converge.
  arrivals: List<Point>,
  next_arrival: Size = 0,
} where next_arrival <= arrivals.size

// `destinations` follows a batch of trips.
pub fn Divider.new(
  shape: Shape,
  legs: [Leg],
  destinations: fn([Trip]) -> List<Solution<Arrival>>,
) -> Divider fails Problem {
  claim if succeeds { identical(result.legs, legs) and result.next_leg == 0 }

  var arrivals = List<Point>(), trips = List<Trip>()
  for leg in legs {
    if is_traced(shape, leg) { continue }
    for n in 1..=leg.added_count {
      trips.push(Trip(leg.start, leg.bearing, leg.step * F64(n)))
      if trips.size < trips_per_batch { continue }
      if not add_arrivals(destinations(trips), edit arrivals) {
        return Divider { shape, legs, arrivals }
      }

      trips.clear()
    }
  }

  if not trips.is_empty() { _ = add_arrivals(destinations(trips), edit arrivals) }
  Divider { shape, legs, arrivals }
}

// Adds the points between the next leg's ends. If they don't converge, it fails with
// `leg_not_converged`, so the first such leg is the one that's named, whether or not it's traced.
pub fn Divider.add_next(edit self, edit points: List<Point>) fails Problem {
  proved require @next_leg < @legs.size
  claim identical(@legs, old @legs)
  claim if succeeds { @next_leg == old @next_leg + 1 }
  claim if succeeds {
    points.size == old points.size + @legs[old @next_leg].added_count
  }

  claim every i in 0..old points.size { identical(points[i], (old points)[i]) }

  leg = @legs[@next_leg]
  has_converged = if is_traced(@shape, leg) {
    tracing.add_steps(@shape, leg, edit points)
  } else {
    @hand_out_arrivals(leg.added_count, edit points)
  }

  if not has_converged { fail :leg_not_converged(@next_leg) }
  @next_leg += 1
}

fn is_traced(shape: Shape, leg: Leg) -> Bool {
  max_distance = shape.series.max_quick_arc * shape.polar_radius
  leg.added_count >= min_traced_points and leg.step * (F64(leg.added_count) + 1.0) < max_distance
}

// It stops and returns false at a trip that didn't converge.
fn add_arrivals(solutions: [Solution<Arrival>], edit arrivals: List<Point>) -> Bool {
  for solution in solutions {
    :converged(arrival) = solution else return false
    arrivals.push(arrival.point)
  }

  true
}

// It returns false unless the next `count` trips all converged.
fn Divider.hand_out_arrivals(edit self, count: Size, edit points: List<Point>) -> Bool {
  if count > @arrivals.size - @next_arrival { return false }
  points.extend(@arrivals[@next_arrival..@next_arrival + count])
  @next_arrival += count
  true
}
