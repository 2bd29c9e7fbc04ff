// The quick lanes against the patient ones, which work out every round in full until it settles.
import ellipsoid { Ellipsoid, Point, Trip }
import random
import ../internal/direct_patient
import ../internal/direct_quick
import ../internal/lanes { gathered, quick_width }
import ../internal/shape { Shape }
import ./helpers {
  any_point, arrival_bits, awkward_point, awkward_trip, earth, flattest, globes, millimeter, solved,
}
import ./plain { Globe, apart }

// Compares each trip that the quick lanes settle, and counts them.
fn compare(globe: Globe, trips: [Trip]) -> Int {
  shape = Shape(globe.a, globe.b)
  var block = direct_quick.Block(), settled = 0
  block.solve(shape, trips)
  for half in [0, 16] {
    indexes = List<Size>.filled_by(16, k => half + k)
    patient = direct_patient.solve(shape, gathered(trips, indexes), shape.series.max_arc)
    for k in 0..16 {
      end = block.settled_arrival(half + k) else continue
      other = patient.settled_arrival(k) else panic("only the quick lanes settled this trip")
      (found, expected) =
        (globe.walker(end.point, end.bearing), globe.walker(other.point, other.bearing))
      expect apart(found.position, expected.position) <= millimeter / 20.0
      expect apart(found.heading, expected.heading) <= 1e-10 and 0.0 <= end.bearing < 360.0
      settled += 1
    }
  }

  settled
}

test "trips of up to a lap on the Earth settle in the quick lanes" {
  var rng = random.new(1)
  for _ in 0..50 {
    trips = List.filled_by(quick_width, _ => {
      Trip(any_point(edit rng), rng.float() * 360.0, (rng.float() * 2.0 - 1.0) * 4e7)
    })

    expect compare(earth, trips) == quick_width
  }
}

test "awkward trips get the patient lanes' answers, on any globe" (seed: u32) {
  var rng = random.new(seed)
  for globe in globes.list() + [flattest] {
    _ = compare(globe, List.filled_by(quick_width, _ => awkward_trip(edit rng, globe)))
  }
}

test "a start or a distance that's remembered from the last block changes no answer" (seed: u32) {
  var rng = random.new(seed), trips = List<Trip>()
  centers = [awkward_point(edit rng), awkward_point(edit rng)]
  radii = [rng.float() * 5e6, rng.float() * -3e7]
  for (center, radius) in [(0, 0), (0, 1), (1, 1)] {
    for i in 0..72 {
      trips.push(Trip(centers[center], 5.0 * F64(i), radii[radius]))
    }
  }

  globe = Ellipsoid.wgs84()
  solutions = globe.destinations(trips)
  for _ in 0..10 {
    i = rng.below(trips.size)
    expect solutions[i] == globe.destinations([trips[i]])[0]
  }
}

// The two zeros are equal, so one is remembered in place of the other.
test "a trip with a 0 in it ends the same after a block that had -0 there" {
  (zero, bearing) = (each(0.0, -0.0), each(0.0, 90.0, 200.0))
  distance = each(zero, 1e6, -1e6)
  before = Trip(Point(-zero, zero), bearing, -distance)
  trip = Trip(Point(zero, zero), bearing, distance)
  globe = Ellipsoid.wgs84()
  last = globe.destinations(
    List.filled(quick_width, before) + List.filled(quick_width, trip)
  )[quick_width]
  expect arrival_bits(solved(last)) == arrival_bits(solved(globe.destinations([trip])[0]))
}

test "many unsettled trips each get back to their own place" {
  var rng = random.new(2)
  trips = List.filled_by(500, _ => {
    Trip(any_point(edit rng), rng.float() * 360.0, if rng.chance(0.7) { 5.5e7 } else { 1e6 })
  })

  globe = Ellipsoid.wgs84()
  for i, solution in globe.destinations(trips) {
    expect solution == globe.destinations([trips[i]])[0]
  }
}

test "a trip that can't settle doesn't upset the rest of its block" {
  start = Point(10.0, 20.0)
  odd = each(Trip(start, 30.0, F64.max_value()), Trip(Point(90.0, 0.0), 30.0, 0.0))
  globe = Ellipsoid.wgs84()
  expect globe.destinations([odd, Trip(start, 30.0, 1e6)])
    == globe.destinations([odd]) + globe.destinations([Trip(start, 30.0, 1e6)])
}
