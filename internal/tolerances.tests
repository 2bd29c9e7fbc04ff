import ./date_line { latitude_tolerance }

test "the tolerances in degrees keep their order, on a globe of any size" {
  radius = each(5e-324, 1.0, 6_378_137.0, 1e10, 1e307)
  shape = Shape(radius, radius)
  expect 90.0 - hair < 90.0
  expect hair < max_corner_rounding < blur(shape) < safe_depth(shape)
  expect blur(shape) < max_meridian_rounding
  expect latitude_tolerance < max_cut_rounding
}

test "a step that loses a point at each end still keeps to the spacing" {
  expect 2.0 * min_clearance < max_overshoot
}
