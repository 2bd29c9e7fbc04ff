// The quick lanes against the patient ones, which work out every round in full until it settles.
import ellipsoid { Ellipsoid, Geodesic, Point }
import random { Rng }
import ../internal/inverse_patient
import ../internal/inverse_quick
import ../internal/lanes { gathered, quick_width }
import ../internal/shape { Shape }
import ./helpers {
  any_point, awkward_end, awkward_point, degrees_apart, earth, flattest, globes, measured,
  millimeter, near, solved, way_bits,
}
import ./plain { Globe }

// Compares each pair that the quick lanes settle, and counts them.
fn compare(globe: Globe, starts: [Point], ends: [Point]) -> Int {
  shape = Shape(globe.a, globe.b)
  var block = inverse_quick.Block(), settled = 0
  block.solve(shape, starts, ends)
  for half in [0, 16] {
    indexes = List<Size>.filled_by(16, k => half + k)
    patient = inverse_patient.solve(shape, gathered(starts, indexes), gathered(ends, indexes))
    for k in 0..16 {
      way = block.settled_way(half + k) else continue
      expected = patient.settled_way(k) else panic("only the quick lanes settled this pair")
      expect_same(globe, way, expected)
      settled += 1
    }
  }

  settled
}

fn expect_same(globe: Globe, way: Geodesic, expected: Geodesic) {
  expect (way.distance - expected.distance).abs() <= millimeter / 20.0

  // This is how far to the side the way would end, for each degree that a bearing is off by.
  sideways = globe.a * (way.distance / globe.a).sin().abs().to_radians()
  for (bearing, other) in [
    (way.start_bearing, expected.start_bearing),
    (way.end_bearing, expected.end_bearing),
  ] {
    expect 0.0 <= bearing < 360.0
    expect degrees_apart(bearing, other) * sideways <= millimeter / 20.0
  }
}

test "nearly all pairs on the Earth settle in the quick lanes" {
  var rng = random.new(1), settled = 0
  for _ in 0..100 {
    starts = List.filled_by(quick_width, _ => any_point(edit rng))
    settled += compare(earth, starts, starts.map(_ => any_point(edit rng)))
  }

  expect settled >= 99 * quick_width
}

// Around where the quick lanes give up.
fn far_from(edit rng: Rng, start: Point) -> Point {
  latitude = -start.latitude + 20.0 * (rng.float() - 0.5)
  Point(latitude.clamp(-90.0, 90.0), start.longitude + 170.0 + 20.0 * rng.float())
}

test "awkward pairs get the patient lanes' answers, on any globe" (seed: u32) {
  var rng = random.new(seed)
  for globe in globes.list() + [flattest] {
    starts = List.filled_by(quick_width, _ => awkward_point(edit rng))
    _ = compare(globe, starts, starts.map(start => awkward_end(edit rng, start)))
    _ = compare(globe, starts, starts.map(start => far_from(edit rng, start)))
  }
}

test "short steps get the patient lanes' answers, alone or among longer ones" (seed: u32) {
  var rng = random.new(seed)
  for globe in globes.list() + [flattest] {
    starts = List.filled_by(quick_width, _ => awkward_point(edit rng))
    for reach in [0.001, 0.05, 0.07] {
      _ = compare(globe, starts, starts.map(start => near(edit rng, start, reach)))
    }
  }
}

test "a track's steps all settle in the quick lanes, and agree with the textbook's" (seed: u32) {
  var rng = random.new(seed)
  var track: List<Point> = [Point(rng.float() * 160.0 - 80.0, each(179.95, 10.0))]
  for i in 0..quick_width { track.push(near(edit rng, track[i], 0.05)) }
  expect compare(earth, track[..quick_width], track[1..]) == quick_width

  for i, solution in Ellipsoid.wgs84().measure(track[..quick_width], track[1..]) {
    expected = earth.vincenty(track[i], track[i + 1]) else panic("a short step always settles")
    way = solved(solution)
    expect (way.distance - expected.distance).abs() <= millimeter / 50.0
    expect degrees_apart(way.start_bearing, expected.start_bearing) * way.distance <= 0.001
    expect degrees_apart(way.end_bearing, expected.end_bearing) * way.distance <= 0.001
  }
}

test "a short step along a meridian or the equator has an exact bearing" {
  (start, end, bearing) = each(
    (Point(51.5, -0.1), Point(51.501, -0.1), 0.0),
    (Point(51.5, -0.1), Point(51.499, -0.1), 180.0),
    (Point(0.0, 180.0), Point(0.0, -179.999), 90.0),
    (Point(0.0, 0.0), Point(0.0, -1e-200), 270.0),
  )

  way = measured(earth, start, end)
  expect way.start_bearing == bearing and way.end_bearing == bearing
}

test "a pole is no distance from itself on a meridian that's close by" {
  way = measured(earth, Point(90.0, 10.0), Point(90.0, 10.01))
  expect way == Geodesic { distance: 0.0, start_bearing: 0.0, end_bearing: 0.0 }
}

test "points that are a float's last digit apart get real bearings" {
  latitude = each(0.8998521723661602, 42.14081738520555, -63.86603211574533)
  way = measured(earth, Point(latitude, 10.0), Point(latitude.nextafter(90.0), 10.0))
  expect way.distance < 1e-8 and 0.0 <= way.start_bearing < 360.0 and 0.0 <= way.end_bearing < 360.0
}

test "a start that's remembered from the last block changes no answer" (seed: u32) {
  var rng = random.new(seed)
  (first, second) = (awkward_point(edit rng), awkward_point(edit rng))
  starts = List.filled(64 + rng.below(32), first) + List.filled(70, second)
  ends = starts.map(_ => any_point(edit rng))
  solutions = Ellipsoid(earth.a, earth.b).measure(starts, ends)
  for _ in 0..10 {
    i = rng.below(starts.size)
    expect solved(solutions[i]) == measured(earth, starts[i], ends[i])
  }
}

// The two zeros are equal, so one is remembered in place of the other.
test "a start at 0 is measured the same after a block of starts at -0" {
  zero = each(0.0, -0.0)
  end = Point(each(0.0, -0.0, 40.0, -90.0), each(0.0, 30.0, -150.0, 180.0))
  starts = List.filled(quick_width, Point(-zero, 0.0)) + List.filled(quick_width, Point(zero, 0.0))
  last = Ellipsoid.wgs84().measure(starts, List.filled(starts.size, end))[quick_width]
  expect way_bits(solved(last)) == way_bits(measured(earth, Point(zero, 0.0), end))
}

test "a pair that never converges is reported in its own place, wherever that is" {
  size = each(1, 31, 32, 33, 64, 70)
  hurried = Ellipsoid(earth.a, earth.b, max_search_steps: 0)
  for place in 0..size {
    ends = List.filled_by(size, i => Point(0.0, if i == place { 179.5 } else { 10.0 }))
    for i, solution in hurried.measure(List.filled(size, Point(0.0, 0.0)), ends) {
      expect (solution is :not_converged) == (i == place)
    }
  }
}

test "many unsettled pairs each get back to their own place" {
  var rng = random.new(2)
  starts = List.filled_by(500, _ => any_point(edit rng))
  ends = starts.map(start => {
    if rng.chance(0.7) {
      Point(-start.latitude, start.longitude + 176.0)
    } else {
      any_point(edit rng)
    }
  })

  for i, solution in Ellipsoid(earth.a, earth.b).measure(starts, ends) {
    expect solved(solution) == measured(earth, starts[i], ends[i])
  }
}
