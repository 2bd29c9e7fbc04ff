fn is_near(angle: Angle, degrees: F64) -> Bool {
  radians = degrees.to_radians()
  (angle.sin - radians.sin()).abs() <= 1.1e-14 and (angle.cos - radians.cos()).abs() <= 1.1e-14
}

test "sines and cosines agree with the library's" {
  for step in 0..=3600 {
    degrees = F64(step) / 20.0
    expect is_near(half_turn_angle(degrees), degrees)
    expect is_near(latitude_angle(degrees - 90.0), degrees - 90.0)
  }
}

test "a sine or a cosine is exactly 0 at a right angle" {
  expect latitude_angle(0.0).sin == 0.0 and latitude_angle(each(90.0, -90.0)).cos == 0.0
  expect half_turn_angle(each(0.0, 180.0)).sin == 0.0 and half_turn_angle(90.0).cos == 0.0
}

test "an angle is found from its sine and cosine, and a right angle exactly" {
  for step in 0..=18_000 {
    degrees = F64(step) / 100.0
    found = half_turn_degrees(Angle.of_degrees(degrees))
    expect (found - degrees).abs() <= if step % 9000 == 0 { 0.0 } else { 1e-12 }
  }
}

test "an angle of either sign goes to its sine and cosine, and back" {
  for step in -1799..=1800 {
    degrees = F64(step) / 10.0
    expect is_near(
      any_angle(degrees + 360.0 * F64(step % 2)),
      wrapped(degrees + 360.0 * F64(step % 2)),
    )
    expect (any_degrees(Angle.of_degrees(degrees)) - degrees).abs() <= 1e-12
    expect (latitude_degrees(Angle.of_degrees(degrees / 2.0)) - degrees / 2.0).abs() <= 1e-12
    expect is_near(slight_angle((degrees / 250.0).to_radians()), degrees / 250.0)
  }
}

test "an inverse root has 14 digits, whatever the exponent" {
  scale = each(1.0, 1e-200, 1e200)
  for step in 0..=3000 {
    x = scale * (1.0 + F64(step) / 1000.0)
    expect (inverse_root(x) * x.sqrt() - 1.0).abs() <= 1e-14
  }

  expect inverse_root(0.0).is_finite()
}

test "a compass bearing is never 360" {
  expect compass_bearing(each(0.0, 1e-300, 2.8e-14, 3.1e-14, 1e-13), true) < 360.0
  expect compass_bearing(90.0, true) == 270.0 and compass_bearing(90.0, false) == 90.0
}

test "wrapping stays in range on both sides of the date line" {
  edge = each(180.0, 540.0, 900.0, 1260.0) * each(1.0, -1.0)
  degrees = each(edge, edge.nextafter(0.0), edge.nextafter(edge * 2.0))
  expect wrapped(degrees).abs() <= 180.0
  expect (degrees - wrapped(degrees)).floor_mod(360.0) == 0.0
  expect degrees.abs() > 180.0 or wrapped(degrees) == degrees
}
