// Runs a large batch through the package as a program does, and compares it with the plain version.
import ellipsoid { Ellipsoid, Trip }
import random
import ../tests/helpers { any_point, earth }
import ../tests/plain { apart }

// This isn't a multiple of the number of lanes.
const pair_count = 200_003

fn main() -> u8 {
  var rng = random.new(7)
  starts = List.filled_by(pair_count, _ => any_point(edit rng))
  ends = List.filled_by(pair_count, _ => any_point(edit rng))
  wgs84 = Ellipsoid.wgs84()

  var trips = List<Trip>(), worst_distance = 0.0, worst_miss = 0.0
  for i, solution in wgs84.measure(starts, ends) {
    :converged(way) = solution else panic("pair {i} didn't converge")
    expected = earth.vincenty(starts[i], ends[i])?.distance
      else earth.distance_by_bisection(starts[i], ends[i])
    worst_distance = max(worst_distance, (way.distance - expected).abs())
    trips.push(Trip(starts[i], way.start_bearing, way.distance))
  }

  for i, solution in wgs84.destinations(trips) {
    :converged(arrival) = solution else panic("trip {i} didn't converge")
    miss = apart(earth.position(arrival.point), earth.position(ends[i]))
    worst_miss = max(worst_miss, miss)
  }

  Console.print("distances differ by up to {worst_distance} m, and trips miss by {worst_miss} m")
  if worst_distance <= 0.001 and worst_miss <= 0.001 { 0 } else { 1 }
}
