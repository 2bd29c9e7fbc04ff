fn point_among(corners: [(F64, F64)]) -> Point {
  var outline = Line(Point(corners[0].0, corners[0].1))
  for (latitude, longitude) in corners[1..] + corners[..1] {
    outline.run_to(Point(latitude, longitude))
  }

  point_in(Shape(6_378_137.0, 6_356_752.314245179), outline) else panic("it didn't converge")
}

test "an inner point is between the shortest ways, and not the map's straight lines" {
  point = point_among([(60.0, 0.0), (60.0, 100.0), (69.6, 50.0)])
  expect point.latitude > 67.0 and (point.longitude - 50.0).abs() == 25.0
}

test "a ring that runs along a pole has its point short of the pole" {
  point = point_among([(80.0, 0.0), (80.0, 2.0), (90.0, 2.0), (90.0, 0.0)])
  expect point.latitude.round() == 85.0 and point.longitude == 1.0
}

test "a long tail of no width doesn't hide the ring's one small part" {
  tail = List.filled_by(1000, i => (0.0, F64(i) / 100.0))
  point = point_among(tail + [(0.0001, 9.9901), (-0.0001, 9.9901)].list() + tail[1..].reversed())
  expect 9.99 < point.longitude < 9.9901 and point.latitude.abs() < 1e-9
}

test "a side that's a hair off a meridian doesn't get the point" {
  point = point_among([(0.0, 0.0), (9.0, 1e-13), (4.0, 1.0)])
  expect point.longitude.is_near(0.5, 1e-9)
}

test "a side that's a last digit off a meridian doesn't get the point" {
  point = point_among([(-90.0, 100.0), (9.0, 100.0.nextafter(101.0)), (0.0, 101.0), (-90.0, 101.0)])
  expect point.longitude.is_near(100.5, 1e-9)
}
