test "a solver's numbers only make a point if they're on the globe" {
  expect Point.if_on_globe(-90.0, 180.0) == Point(-90.0, 180.0)
  expect Point.if_on_globe(each(90.001, F64.nan()), 0.0) is none
  expect Point.if_on_globe(0.0, each(-180.001, F64.nan())) is none
}
