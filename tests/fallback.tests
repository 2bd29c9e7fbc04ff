// Pairs that Vincenty's iteration finds hard, and globes that are too flat for it.
import ellipsoid { Ellipsoid, Point, max_radius }
import random
import ./helpers {
  any_point, awkward_end, awkward_point, degrees_apart, earth, globes, measured, millimeter, solved,
}
import ./plain { Globe }

test "nearly opposite points, with the distances that GeographicLib publishes" {
  (start, end, distance) = each(
    (Point(-30.0, 0.0), Point(29.9, 179.8), 19_989_832.828),
    (Point(-41.32, 174.81), Point(40.96, -5.5), 19_959_679.267),
    (Point(0.0, 0.0), Point(0.5, 179.5), 19_936_288.579),
    (Point(0.0, 0.0), Point(0.5, 179.7), 19_944_127.421),
    (Point(0.0, 0.0), Point(0.0, 180.0), 20_003_931.459),
    (Point(90.0, 0.0), Point(-90.0, 0.0), 20_003_931.459),
    (Point(88.202499451857, 0.0), Point(-88.202499451857, 179.98102203299286), 20_003_898.214),
    (Point(56.320923501171, 0.0), Point(-56.320923501171, 179.66474767177288), 19_993_558.287),
    (Point(48.522876735459, 0.0), Point(-48.52287673545898, 179.59972045622308), 19_989_144.774),
  )

  expect (measured(earth, start, end).distance - distance).abs() <= millimeter
  expect (measured(earth, end, start).distance - distance).abs() <= millimeter
}

test "far enough along the equator, the shortest way leaves it" {
  way = measured(earth, Point(0.0, 0.0), Point(0.0, 179.5))
  expect way.distance < earth.a * 179.5.to_radians() - 900.0
  expect degrees_apart(way.start_bearing, 55.9665) <= 1e-4
  expect degrees_apart(way.end_bearing, 124.0335) <= 1e-4
}

test "opposite points are joined over the pole that's nearer the start" {
  (latitude, leaving, arriving) = each((30.0, 0.0, 180.0), (0.0, 0.0, 180.0), (-30.0, 180.0, 0.0))
  way = measured(earth, Point(latitude, 10.0), Point(-latitude, -170.0))
  expect way.start_bearing == leaving and way.end_bearing == arriving
}

test "a pair that never converges is reported, and the rest of its batch is still measured" {
  starts = [Point(10.0, 10.0), Point(0.0, 0.0), Point(-20.0, 5.0)]
  ends = [Point(20.0, 20.0), Point(0.0, 179.5), Point(45.0, 100.0)]
  hurried = Ellipsoid(earth.a, earth.b, max_search_steps: each(0, 2)).measure(starts, ends)
  unhurried = Ellipsoid(earth.a, earth.b).measure(starts, ends)
  expect hurried == [unhurried[0], :not_converged, unhurried[2]]
  expect unhurried[1] is :converged(_)
}

test "awkward pairs are within a millimeter of the plain version, on any globe" (seed: u32) {
  var rng = random.new(seed)
  for globe in globes {
    start = awkward_point(edit rng)
    end = awkward_end(edit rng, start)
    expected = globe.distance_by_bisection(start, end)
    expect (measured(globe, start, end).distance - expected).abs() <= millimeter
  }
}

// This doesn't rest on the plain version, which shares the package's idea of the shortest way.
test "no detour is shorter than the way that was found" (seed: u32) {
  var rng = random.new(seed)
  for globe in globes {
    start = awkward_point(edit rng)
    end = awkward_end(edit rng, start)
    stops = List.filled_by(40, _ => any_point(edit rng))
    there = Ellipsoid(globe.a, globe.b).measure(List.filled(stops.size, start), stops)
    onward = Ellipsoid(globe.a, globe.b).measure(stops, List.filled(stops.size, end))
    direct = measured(globe, start, end).distance
    for i in 0..stops.size {
      expect direct <= solved(there[i]).distance + solved(onward[i]).distance + millimeter
    }
  }
}

test "a pair's answer is the same in any batch, to the last bit" (seed: u32, size: u8) {
  var rng = random.new(seed)
  starts = List.filled_by(size % 70, _ => awkward_point(edit rng))
  ends = starts.map(start => awkward_end(edit rng, start))
  for i, solution in Ellipsoid(earth.a, earth.b).measure(starts, ends) {
    expect solved(solution) == measured(earth, starts[i], ends[i])
  }
}

test "the smallest and the largest globes give distances and bearings that are in range" (
  seed: u32,
) {
  var rng = random.new(seed)
  for a in [5e-324, 1e-308, 1e-160, 5e9, 1e160, max_radius] {
    b = max(a * [1.0, 0.9966, 0.5, 1e-8, 1e-200][rng.below(5)], 5e-324)
    start = awkward_point(edit rng)
    way = measured(Globe { a, b }, start, awkward_end(edit rng, start))
    expect 0.0 <= way.distance <= 3.1416 * a
    expect 0.0 <= way.start_bearing < 360.0 and 0.0 <= way.end_bearing < 360.0
  }
}

test "a globe that's as thin as a disc has a disc's distances" {
  disc = Globe { a: 1000.0, b: each(1e-30, 1e-160, 5e-324) }
  expect (measured(disc, Point(90.0, 0.0), Point(-90.0, 0.0)).distance - 2000.0).abs() <= 1e-9

  // Every other latitude is on the rim, so the way is a chord.
  expect (measured(disc, Point(10.0, 0.0), Point(40.0, 60.0)).distance - 1000.0).abs() <= 1e-9
}
