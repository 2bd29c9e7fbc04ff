// The legs and their areas were worked out to 40 digits by mpmath's quadrature.
test "a triangle's error is a tiny share of its leg's length, from a sphere to a disc" {
  ((axis_ratio, from, to, bearing), (gap, length, expected)) = each(
    ((1.0, 10.0, 30.541750660710356, 60.0), (1.0086776220444877, 1.0, 0.624778993366999)),
    (
      (0.9966, 51.0, 50.99999005065799, 100.0),
      (1.5627696578450539e-6, 9.986548339855396e-7, 3.488160161660051e-7),
    ),
    (
      (0.9966, 89.99999, 89.99998621145971, 120.0),
      (0.36811907657667015, 9.999999999999998e-8, 7.574660735472621e-15),
    ),
    (
      (0.9966, -60.0, 70.81674370050916, 330.0),
      (-2.7665128467003655, 2.8944690902670627, -1.0138343731355999),
    ),
    (
      (0.9, -20.0, 17.040495199468296, 100.0),
      (2.6252437082138558, 2.6310760630410392, 3.0043489660851903),
    ),
    (
      (0.2, -5.0, 9.577928280212204, 280.0),
      (-0.32395037424488515, 0.3272396739368789, -0.31700891183296664),
    ),
    (
      (0.001, -30.0, 54.224513546063264, 40.0),
      (0.7777744356142631, 0.8194910188993245, 0.48541952980013864),
    ),
  )

  surface = Surface { ..Surface(Shape(1.0, axis_ratio)), max_short_length: 0.0 }
  (start, end) = (Angle.of_degrees(from), Angle.of_degrees(to))
  area = surface.triangle(start, end, gap, Angle.of_degrees(bearing), length) else panic("no area")
  expect (area - expected).abs() <= 1e-14 * length
  if length <= 1e-6 {
    expect (surface.short_triangle(start, end, gap) - expected).abs() <= 1e-14 * length
  }
}

test "a way that misses its end only loses the sliver beside it" {
  surface = Surface { ..Surface(Shape(1.0, 0.9966)), max_short_length: 0.0 }
  (start, end) = (Angle.of_degrees(51.0), Angle.of_degrees(51.0))
  (gap, length) = (1e-6, 6.3e-7)
  straight = surface.triangle(start, end, gap, Angle.of_degrees(90.0), length) else panic("no area")
  astray = surface.triangle(start, end, gap, Angle.of_degrees(90.01), length) else panic("no area")
  expect (astray - straight).abs() <= length * length * 0.01.to_radians()
}

test "the Earth has the area that's published for WGS 84" {
  surface = Surface(Shape(6_378_137.0, 6_356_752.314245179))
  expect (4.0 * pi * surface.steradian * 6_378_137.0.powi(2) - 510_065_621_724_088.4).abs() <= 1.0
}
