import ./helpers { degrees_apart, earth }

// The expected numbers were worked out to 40 digits by mpmath's quadrature, which integrated the
// longitude itself and not its shift.
test "a known way is right to 14 digits, so it can judge a millimeter on the largest globe" {
  (globe, from, leaving, arc, to, east, distance, arriving) = each(
    (
      earth,
      40.0,
      30.0,
      1.5,
      45.17257066409884,
      134.95677630038726,
      9_557_863.510532449,
      147.10165118974566,
    ),
    (
      Globe { a: 1e10, b: 9.93334e9 },
      -32.0,
      100.0,
      3.0,
      30.25078101956827,
      169.79930119844248,
      29_828_990_791.8265,
      75.23770990829283,
    ),
    (
      Globe { a: 1e6, b: 2e5 },
      60.0,
      140.0,
      2.5,
      -78.32373094263892,
      92.37837432237623,
      1_364_920.776894076,
      57.69736834939165,
    ),
  )

  known = globe.known_way(Point(from, 0.0), leaving, arc)
  expect globe.chord(known.end, Point(to, east)) <= 1e-14 * globe.a
  expect (known.way.distance - distance).abs() <= 1e-14 * globe.a
  expect degrees_apart(known.way.end_bearing, arriving) <= 1e-12
  expect (globe.distance_by_bisection(known.start, known.end) - distance).abs() <= 1e-14 * globe.a
}
