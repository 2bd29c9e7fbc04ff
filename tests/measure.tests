import ellipsoid { Ellipsoid, Point }
import random
import ./helpers { any_point, degrees_apart, earth, measured, millimeter, solved }

fn degrees(whole: F64, minutes: F64, seconds: F64) -> F64 {
  whole + minutes / 60.0 + seconds / 3600.0
}

test "Flinders Peak to Buninyong, from the Australian datum's manual" {
  peak = Point(-degrees(37.0, 57.0, 3.72030), degrees(144.0, 25.0, 29.52440))
  town = Point(-degrees(37.0, 39.0, 10.15610), degrees(143.0, 55.0, 35.38390))
  way = solved(Ellipsoid.wgs84().measure([peak], [town])[0])
  expect (way.distance - 54_972.271).abs() <= millimeter
  expect degrees_apart(way.start_bearing, degrees(306.0, 52.0, 5.37)) <= 0.01 / 3600.0
  expect degrees_apart(way.end_bearing, degrees(307.0, 10.0, 25.07)) <= 0.01 / 3600.0
}

test "ways along the equator and a meridian have their known lengths" {
  east = measured(earth, Point(0.0, 135.0), Point(0.0, -135.0))
  expect (east.distance - 10_018_754.171395).abs() <= millimeter
  expect east.start_bearing == 90.0 and east.end_bearing == 90.0

  south = measured(earth, Point(0.0, 20.0), Point(-90.0, 20.0))
  expect (south.distance - 10_001_965.729313).abs() <= millimeter
  expect south.start_bearing == 180.0 and south.end_bearing == 180.0
}

test "a way from or to a pole has its bearing there read on the pole's own meridian" {
  (pole, equator) = (Point(each(90.0, -90.0), 30.0), Point(0.0, 120.0))
  (away, toward) = if pole.latitude > 0.0 { (180.0, 0.0) } else { (0.0, 180.0) }
  (start, end, start_bearing, end_bearing) =
    each((pole, equator, 90.0, away), (equator, pole, toward, 270.0))
  way = measured(earth, start, end)
  expect way.distance.to_fixed(3) == "10001965.729"
  expect degrees_apart(way.start_bearing, start_bearing) <= 1e-12
  expect degrees_apart(way.end_bearing, end_bearing) <= 1e-12
}

test "a place is no distance from itself, however it's written" {
  (start, end) = each(
    (Point(51.5, -0.1), Point(51.5, -0.1)),
    (Point(-17.0, 180.0), Point(-17.0, -180.0)),
    (Point(90.0, 10.0), Point(90.0, -75.0)),
  )

  way = measured(earth, start, end)
  expect way.distance == 0.0 and way.start_bearing == 0.0 and way.end_bearing == 0.0
}

test "the lists have to be the same size, and may be empty" {
  expect Ellipsoid.wgs84().measure([Point(0.0, 0.0)], []) fails :different_sizes
  expect Ellipsoid.wgs84().measure([], []).is_empty()
}

test "a batch agrees with the textbook's Vincenty" (seed: u32, size: u8) {
  var rng = random.new(seed)
  starts = List.filled_by(size, _ => any_point(edit rng))
  ends = List.filled_by(size, _ => any_point(edit rng))
  for i, solution in Ellipsoid.wgs84().measure(starts, ends) {
    expected = earth.vincenty(starts[i], ends[i]) else continue
    way = solved(solution)
    expect (way.distance - expected.distance).abs() <= millimeter
    expect degrees_apart(way.start_bearing, expected.start_bearing) <= 1e-7
    expect degrees_apart(way.end_bearing, expected.end_bearing) <= 1e-7
  }
}
