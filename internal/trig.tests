fn Angle.is_near(self, radians: F64, tolerance: F64) -> Bool {
  (@sin - radians.sin()).abs() <= tolerance and (@cos - radians.cos()).abs() <= tolerance
}

test "sines and cosines agree with the library's, over two turns each way" {
  for step in -7200..=7200 {
    degrees = F64(step) * 0.1001
    radians = degrees.to_radians()

    // The conversion to radians rounds, by up to 1e-15 at this size.
    expect Angle.of_degrees(degrees).is_near(radians, 2e-15)
    expect Angle.of_radians(radians).is_near(radians, 1e-15)
  }
}

test "right angles are exact" {
  (degrees, sin, cos) = each(
    (0.0, 0.0, 1.0),
    (90.0, 1.0, 0.0),
    (-90.0, -1.0, 0.0),
    (180.0, 0.0, -1.0),
    (-180.0, 0.0, -1.0),
    (270.0, -1.0, 0.0),
    (360.0, 0.0, 1.0),
  )

  expect Angle.of_degrees(degrees) == Angle { sin, cos }
}

test "arctangents agree with the library's, all the way around" {
  length = each(1.0, 1e-200, 1e200)
  for step in -3141..=3141 {
    y = length * (F64(step) / 1000.0).sin()
    x = length * (F64(step) / 1000.0).cos()
    expect (atan2(y, x) - y.atan2(x)).abs() <= 5e-16
  }
}

test "a bearing is never 360 or a negative zero" {
  expect bearing_of(each(0.0, -0.0, -1e-300), 1.0).bits() == 0
  expect bearing_of(each(0.0, -0.0), each(0.0, -0.0)).bits() == 0
  expect bearing_of(1.0, 0.0) == 90.0
  expect bearing_of(each(0.0, -0.0), -1.0) == 180.0
  expect bearing_of(-1.0, 0.0) == 270.0
}

test "wrapping stays in range on both sides of the date line" {
  edge = each(180.0, -180.0, 540.0, -540.0)
  degrees = each(edge, edge.nextafter(0.0), edge.nextafter(edge * 2.0))
  expect wrap_degrees(degrees).abs() <= 180.0
  expect (degrees - wrap_degrees(degrees)).floor_mod(360.0) == 0.0
}

test "the short series are good for every small angle" {
  for step in -100..=100 {
    radians = max_small_angle * F64(step) / 100.0
    expect Angle.of_small(radians).is_near(radians, 2e-16)

    turn = Angle.of_radians(1.0 + radians).small_turn_from(Angle.of_radians(1.0))
    expect (turn - radians).abs() <= 5e-16
  }
}
