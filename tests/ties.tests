// Two points on opposite parallels have two shortest ways, if they're nearly opposite. So do two on
// the equator. Each way is the other one, turned upside down and run backward.
import ellipsoid { Ellipsoid, Point }
import math { pi }
import random
import ./helpers { degrees_apart, earth, flattest, globes, measured, millimeter }
import ./plain { apart }

test "opposite points are joined over the pole that's nearer the start, on any globe" {
  globe = globes[each(0..globes.size)]
  latitude = each(89.0, 30.0, 1e-300, 0.0, -0.0, -1e-300, -30.0, -89.0)
  (from, to) = each((10.0, -170.0), (-170.0, 10.0), (0.0, 180.0), (0.0, -180.0))
  way = measured(globe, Point(latitude, from), Point(-latitude, to))
  expect (way.start_bearing, way.end_bearing)
    == if latitude < 0.0 { (180.0, 0.0) } else { (0.0, 180.0) }
}

test "a tie between points that aren't opposite goes to the start's side" {
  (north, east) = (each(1.0, -1.0), each(1.0, -1.0))
  way = measured(earth, Point(north * 30.0, 0.0), Point(north * -30.0, east * 179.8))
  expect way.start_bearing.to_radians().cos() * north > 0.9
  expect way.start_bearing.to_radians().sin() * east > 0.3

  // The other way is just as short.
  other = earth.walk(Point(north * 30.0, 0.0), way.end_bearing, way.distance)
  expect apart(other.position, earth.position(Point(north * -30.0, east * 179.8))) <= millimeter
}

// Half a circle from anywhere ends at a tie, so this reaches all of them.
test "every tie goes to the start's side, or from the equator to the north" (seed: u32) {
  var rng = random.new(seed)
  for globe in globes.filter(globe => globe.b < globe.a) + [flattest] {
    latitude = [0.0, 1e-12, 0.01, 1.0, 89.0][rng.below(5)] * (2.0 * rng.float() - 1.0)
    start = Point(latitude, 360.0 * rng.float())

    // The two ways become one at 90 degrees.
    poleward = 179.0 * (rng.float() - 0.5)
    known = globe.known_way(start, if latitude < 0.0 { 180.0 + poleward } else { poleward }, pi)
    way = measured(globe, start, Point(-latitude, known.end.longitude))
    expect (way.distance - known.way.distance).abs() <= millimeter
    expect degrees_apart(way.start_bearing, known.way.start_bearing) <= 1e-3
    expect degrees_apart(way.end_bearing, known.way.end_bearing) <= 1e-3
  }
}

test "where ties begin on the equator, the distance is still the equator's" {
  globe = globes[each(0..globes.size)]
  edge = 180.0 * (globe.b / globe.a)
  longitude = each(edge.nextafter(0.0), edge, edge.nextafter(180.0))
  way = measured(globe, Point(0.0, 0.0), Point(0.0, longitude))
  expect (way.distance - pi * globe.b).abs() <= millimeter and way.start_bearing <= 90.0
}

test "a tied leg's added points and its cut are on the way that was measured" {
  north = each(1.0, -1.0)
  route = [Point(north * 30.0, 100.0), Point(north * -30.0, -80.2)]
  points = Ellipsoid.wgs84().add_points(route, each(5e6, 1e5)).points
  expect points[1].latitude * north > 30.0
  expect Ellipsoid.wgs84().split_at_date_line(route)[1][0].latitude * north > 60.0
}
