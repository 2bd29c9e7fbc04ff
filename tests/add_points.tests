import ellipsoid { Ellipsoid, Point }
import random
import ./helpers { awkward_route, earth, globes, measured, millimeter, solved }

test "a leg is divided into as few equal steps as will do" {
  filled =
    Ellipsoid.wgs84().add_points([Point(0.0, 0.0), Point(0.0, 9.0), Point(0.0, 10.0)], 400_000.0)
  expect filled.original_indexes == [0, 3, 4]
  for i, longitude in [0.0, 3.0, 6.0, 9.0, 10.0] {
    expect filled.points[i].latitude == 0.0
      and (filled.points[i].longitude - longitude).abs() <= 1e-9
  }
}

test "a leg that's exactly the spacing gets no points" {
  route = [Point(10.0, 20.0), Point(30.0, 40.0)]
  length = measured(earth, route[0], route[1]).distance
  globe = Ellipsoid(earth.a, earth.b)
  expect globe.add_points(route, each(length, F64.infinity())).points == route
  expect globe.add_points(route, length.nextafter(0.0)).points.size == 3
}

test "an empty route, a single point and repeated points are kept as they are" {
  route = List.filled(each(0..4), Point(-0.0, -180.0))
  filled = Ellipsoid.wgs84().add_points(route, 1.0)
  expect filled.points == route
  expect filled.original_indexes == List.filled_by(route.size, i => i)
}

test "a spacing that makes no sense is refused" {
  expect Ellipsoid.wgs84().add_points([], each(0.0, -5.0, F64.nan())) fails :bad_spacing
}

test "too many points are refused before they're made" {
  route = [Point(0.0, 0.0), Point(0.0, 9.0), Point(0.0, 18.0)]
  globe = Ellipsoid.wgs84()
  expect globe.add_points(route, 400_000.0, max_points: 7).points.size == 7
  expect globe.add_points(route, 400_000.0, max_points: each(0, 2, 6)) fails :too_many_points
  expect globe.add_points(route, each(1e-12, 5e-324)) fails :too_many_points
}

test "a leg that doesn't converge is named, and gets no made-up points" {
  route = [Point(10.0, 10.0), Point(0.0, 0.0), Point(0.0, 179.5)]
  hurried = Ellipsoid(earth.a, earth.b, max_search_steps: 0)
  expect hurried.add_points(route, 1e6) fails :leg_not_converged(1)

  // On a flat globe a meridian can be measured with no steps, but the points on it can't be placed.
  flat = Ellipsoid(1000.0, 500.0, max_search_steps: 0)
  expect flat.add_points(
    [Point(0.0, 0.0), Point(1.0, 0.0), Point(80.0, 0.0)],
    100.0,
  ) fails :leg_not_converged(1)
}

test "a route of several batches stays in order" {
  points = Ellipsoid.wgs84()
    .add_points([Point(0.0, 0.0), Point(0.0, 15.0), Point(0.0, 30.0)], 1113.2).points
  expect points.size == 3001
  for i, point in points { expect (point.longitude - F64(i) / 100.0).abs() <= 1e-9 }
}

test "the original points are kept, and the new ones are evenly spaced on the shortest way" (
  seed: u32,
) {
  var rng = random.new(seed)
  for globe in globes {
    route = awkward_route(edit rng)
    spacing = globe.a * (0.2 + rng.float())
    model = Ellipsoid(globe.a, globe.b)
    filled = model.add_points(route, spacing)
    expect filled.original_indexes.map(at => filled.points[at]) == route

    for i in 1..route.size {
      leg = filled.points[filled.original_indexes[i - 1]..=filled.original_indexes[i]]
      steps = F64(leg.size - 1)
      length = measured(globe, route[i - 1], route[i]).distance
      expect length <= steps * spacing and (steps == 1.0 or length > (steps - 1.0) * spacing)

      // Steps that add up to the leg's length can't have left the shortest way.
      for step in model.measure(leg[..leg.size - 1], leg[1..]) {
        expect (solved(step).distance - length / steps).abs() <= millimeter
      }
    }
  }
}
