import ellipsoid { Arrival, Ellipsoid, Point, Trip }
import random
import ./helpers {
  any_point, awkward_end, awkward_point, awkward_trip, degrees_apart, earth, giant, globes, lens,
  mars, measured, millimeter, solved, sphere,
}
import ./plain { Globe, apart }

fn arrival(globe: Globe, trip: Trip) -> Arrival {
  solved(Ellipsoid(globe.a, globe.b).destinations([trip])[0])
}

test "a trip ends where the example in Karney's paper does" {
  end = arrival(earth, Trip(Point(40.0, 0.0), 30.0, 10_000_000.0))
  expect apart(earth.position(end.point), earth.position(Point(41.79331020506, 137.84490004377)))
    <= millimeter
  expect degrees_apart(end.bearing, 149.09016931807) <= 1e-8
}

test "at a pole, north is the way that the point's own meridian runs on" {
  (bearing, longitude) = each((180.0, 30.0), (90.0, 120.0), (0.0, -150.0))
  end = arrival(earth, Trip(Point(90.0, 30.0), bearing, 1_000_000.0))
  expect degrees_apart(end.point.longitude, longitude) <= 1e-12
  expect degrees_apart(end.bearing, 180.0) <= 1e-12
}

test "a trip that ends right on a pole still heads the way that it came" {
  (pole, distance) = each((-90.0, 10_001_965.729311792), (90.0, -10_001_965.729311792))
  end = arrival(earth, Trip(Point(0.0, 30.0), 180.0, distance))
  expect (end.point, end.bearing) == (Point(pole, 30.0), 180.0)
}

test "a trip that ends a hair from a pole heads the way that a walk does" {
  (globe, trip) = each(
    (earth, Trip(Point(-73.0, 0.0), 7e-7, 18_105_687.0)),
    (lens, Trip(Point(-89.99999999999305, 0.0), 179.99999918181666, 6.064240745213386e-7)),
  )

  end = arrival(globe, trip)
  walked = globe.walk(trip.start, trip.bearing, trip.distance)
  expect apart(globe.walker(end.point, end.bearing).heading, walked.heading) <= 1e-11
}

test "a trip of a thousand laps of the equator ends within a millimeter" {
  laps = each(1000.25, -999.75)
  end = arrival(earth, Trip(Point(0.0, 0.0), 90.0, earth.a * (laps * 360.0).to_radians()))
  expect apart(earth.position(end.point), earth.position(Point(0.0, 90.0))) <= millimeter
}

test "a trip is placed up to 5,000 laps, forward or backward, and no farther" {
  (start, forward) = (Point(0.0, 0.0), each(1.0, -1.0))
  lap = forward * sphere.a * 360.0.to_radians()
  end = arrival(sphere, Trip(start, 90.0, 4999.25 * lap))
  expect sphere.chord(end.point, Point(0.0, 90.0 * forward)) <= millimeter
  expect Ellipsoid(sphere.a, sphere.b).destinations([Trip(start, 90.0, 5000.25 * lap)])
    == [:not_converged]
}

test "a trip that's too long to place gets no made-up destination" {
  globe = Ellipsoid(6_371_000.0, each(6_371_000.0, 6_350_000.0, 1.0))
  trip = Trip(Point(10.0, 20.0), 30.0, each(1e12, -1e300, F64.max_value()))
  expect globe.destinations([trip]) == [:not_converged]
}

test "a trip ends where a walk in small steps does, and heads the same way" (seed: u32) {
  var rng = random.new(seed)
  for globe in globes {
    trip = awkward_trip(edit rng, globe)
    end = arrival(globe, trip)
    found = globe.walker(end.point, end.bearing)
    walked = globe.walk(trip.start, trip.bearing, trip.distance)
    expect apart(found.position, walked.position) <= millimeter
    expect apart(found.heading, walked.heading) <= 1e-9
  }
}

// A random distance never ends exactly on a pole, the equator or the date line. So these trips are
// aimed at one, forward and backward, and then tried with the distances that are a few bits off.
test "a trip that's aimed at a landmark arrives heading the way that a walk does" (seed: u32) {
  var rng = random.new(seed)
  for globe in globes {
    (start, other) = (awkward_point(edit rng), any_point(edit rng))
    latitude = [90.0, -90.0, 0.0, other.latitude][rng.below(4)]
    longitude = [start.longitude, 180.0, other.longitude][rng.below(3)]
    way = measured(globe, start, Point(latitude, longitude))
    (turn, sign) = [(0.0, 1.0), (180.0, -1.0)][rng.below(2)]
    (bearing, distance) = (way.start_bearing + turn, sign * way.distance)

    walked = globe.walk(start, bearing, distance)
    for bits in -4..=4 {
      end = arrival(globe, Trip(start, bearing, distance * (1.0 + F64(bits) * F64.epsilon())))
      found = globe.walker(end.point, end.bearing)
      expect apart(found.position, walked.position) <= millimeter
      expect apart(found.heading, walked.heading) <= 1e-9
    }
  }
}

test "a trip's answer is the same in any batch, to the last bit" (seed: u32, size: u8) {
  var rng = random.new(seed)

  // Some trips on Mars are too long for the lanes.
  trips = List.filled_by(size % 70, _ => awkward_trip(edit rng, mars))
  for i, solution in Ellipsoid(mars.a, mars.b).destinations(trips) {
    expect solved(solution) == arrival(mars, trips[i])
  }
}

// Otherwise a fault in the lanes would only show as slowness, since the search would step in.
test "ordinary trips and pairs on the Earth never need the search" (seed: u32) {
  var rng = random.new(seed)
  lanes_only = Ellipsoid(earth.a, earth.b, max_search_steps: 0)
  trips = List.filled_by(40, _ => awkward_trip(edit rng, earth))
  arrivals = lanes_only.destinations(trips).map(solution => solved(solution).point)
  for i, solution in lanes_only.measure(trips.map(trip => trip.start), arrivals) {
    length = trips[i].distance.abs()
    if length < 19_000_000.0 {
      expect (solved(solution).distance - length).abs() <= millimeter
    }
  }
}

test "a measured bearing and distance lead to the other point" (seed: u32) {
  var rng = random.new(seed)
  for globe in globes {
    start = awkward_point(edit rng)
    end = awkward_end(edit rng, start)
    way = measured(globe, start, end)
    walked = globe.walk(start, way.start_bearing, way.distance)
    expect apart(walked.position, globe.position(end)) <= millimeter

    reached = arrival(globe, Trip(start, way.start_bearing, way.distance))
    expect apart(globe.position(reached.point), globe.position(end)) <= millimeter

    // The bearing at the end leads back again.
    back = globe.walk(end, way.end_bearing, -way.distance)
    expect apart(back.position, globe.position(start)) <= millimeter
  }
}

// The series are at their worst just before the search takes over, so this tries lengths from 1% of
// the radius to several laps. Their share of the millimeter is a half.
test "the lanes hand over to the search before their series drift" {
  globe = each(earth, mars, giant)
  bearing = each(0.0, 45.0, 90.0)
  start = Point(each(0.0, 30.0, 60.0, 90.0), 0.0)
  for step in 0..18 {
    distance = globe.a * 0.01 * 1.45.powi(step)
    end = arrival(globe, Trip(start, bearing, distance)).point
    expect apart(globe.position(end), globe.walk(start, bearing, distance).position)
      <= millimeter / 2.0
    if distance < 3.0 * globe.a {
      expect (measured(globe, start, end).distance - distance).abs() <= millimeter
    }
  }
}
