// The expected totals were worked out to 40 digits by mpmath's quadrature.
test "the totals are right to a float's precision, from a sphere to a disc" {
  (axis_ratio, azimuth, start, arc, length, shift) = each(
    (1.0, 0.5, 0.0, 3.0, 3.0, 0.0),
    (0.9966, 0.5, -1.5, 3.14, 3.133435959024874, 0.005114993299265127),
    (0.9, 0.1, 2.0, 3.0, 2.845263010189475, 0.029215068114178986),
    (0.5, 1.0, -3.0, 3.1, 1.851479184831474, 1.226891486786818),
    (0.01, 0.3, -0.7, 2.0, 0.9250013517900559, 0.41827100959375857),
    (1e-12, 0.3, 2.5, 1.5, 0.5208616473940184, 0.3364470752782282),
  )

  totals = Circle { azimuth: Angle.of_radians(azimuth), start }.totals(Shape(1.0, axis_ratio), arc)
  expect (totals.length - length).abs() <= 2e-15
  expect (totals.longitude_shift - shift).abs() <= 2e-15
}

test "an arc of no length adds nothing" {
  circle = Circle { azimuth: Angle.of_degrees(30.0), start: 1.0 }
  expect circle.totals(Shape(2.0, 1.0), 0.0) == Totals { length: 0.0, longitude_shift: 0.0 }
}

test "half a lap never runs out of panels, even on a disc" {
  shape = Shape(1.0, each(1.0, 0.5, 1e-3, 1e-8, 1e-200))
  offset = each(0.0, 1e-7, -1e-7)
  for step in -64..=64 {
    circle = Circle { azimuth: Angle.of_degrees(30.0), start: pi * F64(step) / 64.0 + offset }
    expect circle.totals(shape, pi).length
      .is_near(Circle { ..circle, start: 0.0 }.totals(shape, pi).length, 1e-14)
  }
}

test "an arc that runs out of panels has no totals" {
  circle = Circle { azimuth: Angle.of_degrees(30.0), start: 0.0 }
  expect circle.totals(Shape(2.0, 1.0), each(1e6, F64.infinity())).length.is_nan()
}
