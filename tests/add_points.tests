import ellipsoid { Ellipsoid, Point, Trip }
import random
import ../internal/shape { Shape }
import ../internal/tracing { Leg }
import ./helpers {
  awkward_route, earth, flattest, giant, globes, mars, measured, millimeter, solved, sphere, sun,
}
import ./plain { Globe, apart }

test "a leg is divided into as few equal steps as will do" {
  filled =
    Ellipsoid.wgs84().add_points([Point(0.0, 0.0), Point(0.0, 9.0), Point(0.0, 10.0)], 400_000.0)
  expect filled.original_indexes == [0, 3, 4]
  for i, longitude in [0.0, 3.0, 6.0, 9.0, 10.0] {
    expect filled.points[i].latitude == 0.0
      and (filled.points[i].longitude - longitude).abs() <= 1e-9
  }
}

test "a leg that's exactly the spacing gets no points" {
  route = [Point(10.0, 20.0), Point(30.0, 40.0)]
  length = measured(earth, route[0], route[1]).distance
  globe = Ellipsoid(earth.a, earth.b)
  expect globe.add_points(route, each(length, F64.infinity())).points == route
  expect globe.add_points(route, length.nextafter(0.0)).points.size == 3
}

test "an empty route, a single point and repeated points are kept as they are" {
  route = List.filled(each(0..4), Point(-0.0, -180.0))
  filled = Ellipsoid.wgs84().add_points(route, 1.0)
  expect filled.points == route
  expect filled.original_indexes == List.filled_by(route.size, i => i)
}

test "a spacing that makes no sense is refused" {
  expect Ellipsoid.wgs84().add_points([], each(0.0, -5.0, F64.nan())) fails :bad_spacing
}

test "too many points are refused before they're made" {
  route = [Point(0.0, 0.0), Point(0.0, 9.0), Point(0.0, 18.0)]
  globe = Ellipsoid.wgs84()
  expect globe.add_points(route, 400_000.0, max_points: 7).points.size == 7
  expect globe.add_points(route, 400_000.0, max_points: each(0, 2, 6)) fails :too_many_points
  expect globe.add_points(route, each(1e-12, 5e-324)) fails :too_many_points
}

test "a tiny spacing is refused, even with no max_points" {
  route = [Point(-41.32, 174.81), Point(49.28, -123.12)]
  expect Ellipsoid.wgs84().add_points(route, each(1e-6, 0.001, 0.01)) fails :too_many_points
}

expect ellipsoid.default_max_points == 50_000_000

// How many points a route would come back with. It's a float, since it may be too many for an Int.
fn points_needed(globe: Globe, route: [Point], spacing: F64) -> F64 {
  var count = 1.0
  for i in 1..route.size {
    count += max((measured(globe, route[i - 1], route[i]).distance / spacing).ceil(), 1.0)
  }

  count
}

test "with no max_points, any route of more than 50,000,000 points is refused" (seed: u32) {
  var rng = random.new(seed)
  for globe in globes {
    route = awkward_route(edit rng)
    length =
      List.filled_by(route.size - 1, i => measured(globe, route[i], route[i + 1]).distance).sum()
    if length == 0.0 { continue }

    // From just over the limit, where each leg alone may fit, to more than any list could hold.
    spacing = length / (50_000_001.0 * 1e12.pow(rng.float().powi(3)))
    expect Ellipsoid(globe.a, globe.b).add_points(route, spacing) fails :too_many_points
  }
}

test "a route that just fits max_points is unchanged by it, and one more point is refused" (
  seed: u32,
) {
  var rng = random.new(seed)
  for globe in globes {
    route = awkward_route(edit rng)
    spacing = globe.a * (0.1 + rng.float())
    model = Ellipsoid(globe.a, globe.b)
    needed = points_needed(globe, route, spacing).to_int(1, 1000) else panic("the route is short")
    filled = model.add_points(route, spacing, max_points: needed)
    expect filled.points.size == needed and filled == model.add_points(route, spacing)
    expect model.add_points(route, spacing, max_points: needed - 1) fails :too_many_points
  }
}

test "a leg that doesn't converge is named, and gets no made-up points" {
  route = [Point(10.0, 10.0), Point(0.0, 0.0), Point(0.0, 179.5)]
  hurried = Ellipsoid(earth.a, earth.b, max_search_steps: 0)
  expect hurried.add_points(route, 1e6) fails :leg_not_converged(1)

  // On a flat globe a meridian can be measured with no steps, but the points on it can't be placed.
  flat = Ellipsoid(1000.0, 500.0, max_search_steps: 0)
  expect flat.add_points(
    [Point(0.0, 0.0), Point(1.0, 0.0), Point(80.0, 0.0)],
    100.0,
  ) fails :leg_not_converged(1)
}

test "a route of several batches stays in order" {
  points = Ellipsoid.wgs84()
    .add_points([Point(0.0, 0.0), Point(0.0, 15.0), Point(0.0, 30.0)], 1113.2).points
  expect points.size == 3001
  for i, point in points { expect (point.longitude - F64(i) / 100.0).abs() <= 1e-9 }
}

test "the original points are kept, and the new ones are evenly spaced on the shortest way" (
  seed: u32,
) {
  var rng = random.new(seed)
  for globe in globes {
    route = awkward_route(edit rng)
    spacing = globe.a * (0.2 + rng.float())
    model = Ellipsoid(globe.a, globe.b)
    filled = model.add_points(route, spacing)
    expect filled.original_indexes.map(at => filled.points[at]) == route

    for i in 1..route.size {
      leg = filled.points[filled.original_indexes[i - 1]..=filled.original_indexes[i]]
      steps = F64(leg.size - 1)
      length = measured(globe, route[i - 1], route[i]).distance
      expect length <= steps * spacing and (steps == 1.0 or length > (steps - 1.0) * spacing)

      // Steps that add up to the leg's length can't have left the shortest way.
      for step in model.measure(leg[..leg.size - 1], leg[1..]) {
        expect (solved(step).distance - length / steps).abs() <= millimeter
      }
    }
  }
}

test "a leg with many points has them where its trips would end" (seed: u32) {
  var rng = random.new(seed)
  for globe in [earth, sphere, mars, sun, giant, flattest] {
    route = awkward_route(edit rng)
    model = Ellipsoid(globe.a, globe.b)
    longest = (model.measure(route[..route.size - 1], route[1..])
        .map(way => solved(way).distance)
        .max())
      else continue
    filled = model.add_points(route, max(longest, 1e-3) / F64(17 + rng.below(30)))
    expect filled.original_indexes.map(at => filled.points[at]) == route

    for i in 1..route.size {
      (first, steps) = (
        filled.original_indexes[i - 1],
        filled.original_indexes[i] - filled.original_indexes[i - 1],
      )
      way = measured(globe, route[i - 1], route[i])
      for n in [1, rng.below(steps), steps - 1] {
        trip = Trip(route[i - 1], way.start_bearing, way.distance * F64(n) / F64(steps))
        expected = solved(model.destinations([trip])[0]).point
        expect apart(globe.position(filled.points[first + n]), globe.position(expected))
          <= millimeter / 10.0
      }
    }
  }
}

test "a long leg's points stay on a walk in small steps, to the very end" {
  route = [Point(-41.32, 174.81), Point(49.28, -123.12)]
  way = measured(earth, route[0], route[1])
  points = Ellipsoid.wgs84().add_points(route, way.distance / 4999.5).points
  n = each(1, 256, 257, 2500, 4999)
  walked = earth.walk(route[0], way.start_bearing, way.distance * F64(n) / 5000.0)
  expect points.size == 5001
    and apart(earth.position(points[n]), walked.position) <= millimeter / 10.0
}

test "a traced leg is only accepted if one more step arrives at its end" {
  (start, end) = each(
    (Point(-41.32, 174.81), Point(49.28, -123.12)),
    (Point(10.0, 170.0), Point(20.0, -180.0)),
    (Point(60.0, 12.0), Point(90.0, -45.0)),
  )

  way = measured(earth, start, end)
  added = each(16, 31, 32, 255, 256)
  miss = each(0.0, 0.0005, 0.002, 1000.0)
  leg = Leg {
    start,
    end: earth.known_trip(end, each(0.0, 90.0, 225.0), miss).end,
    bearing: way.start_bearing,
    step: way.distance / F64(added + 1),
    added_count: added,
  }

  var points = List<Point>()
  expect tracing.add_steps(Shape(earth.a, earth.b), leg, edit points) == (miss < millimeter)
  expect points.size == added
}

test "a leg whose points don't converge is named, after a whole batch of others" {
  // On this globe a meridian is measured with no steps, but only a short trip is followed with
  // none.
  hurried = Ellipsoid(1e8, 9.934e7, max_search_steps: 0)
  near_pole = List.filled_by(each(2, 1500), i => Point(if i % 2 == 0 { 90.0 } else { 89.0 }, 0.0))
  route = near_pole + [Point(10.0, 0.0)]
  expect hurried.add_points(near_pole, 1e6).points.size == 2 * near_pole.size - 1
  expect hurried.add_points(route + near_pole, 1e6) fails :leg_not_converged(near_pole.size - 1)
}

test "points along a meridian keep its longitude, up to a pole and beyond" {
  points =
    Ellipsoid.wgs84().add_points([Point(60.0, 12.25), Point(60.0, -167.75)], 168_000.0).points
  expect points.size == 41 and (points[20].latitude - 90.0).abs() <= 1e-11
  expect points[..20].all(point => point.longitude == 12.25)
  expect points[21..].all(point => point.longitude == -167.75)
}

test "legs of few points and of many can take turns" {
  longitudes = [0.0, 3.0, 43.0, 45.0, 46.0, 66.0, 70.0]
  filled = Ellipsoid.wgs84().add_points(longitudes.map(east => Point(0.0, east)), 111_320.0)
  expect filled.original_indexes == [0, 3, 43, 45, 46, 66, 70]
  for i, point in filled.points {
    expect point.latitude == 0.0 and (point.longitude - F64(i)).abs() <= 1e-9
  }
}

test "a route of short legs stays in order over several batches" {
  route = List.filled_by(301, i => Point(0.0, F64(i) / 10.0))
  points = Ellipsoid.wgs84().add_points(route, 1113.2).points
  expect points.size == 3001
  for i, point in points { expect (point.longitude - F64(i) / 100.0).abs() <= 1e-9 }
}
