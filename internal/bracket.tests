test "a smooth function takes only a few steps, rising or falling" {
  sign = each(1.0, -1.0)
  root = find_zero(0.0, 2.0, 1e-15, 8, x => sign * (x * x - 2.0))
  expect root is some(x) and x.is_near(2.0.sqrt(), 1e-15)
}

test "a zero at either bound takes no steps" {
  expect find_zero(1.0, 3.0, 0.0, 0, x => x - 1.0) == 1.0
  expect find_zero(1.0, 3.0, 0.0, 0, x => x - 3.0) == 3.0
}

test "a function that's nearly a step is still solved" {
  root = find_zero(-90.0, 90.0, 1e-14, 200, x => (x * 1e20).atan() - 1.0)
  expect root is some(x) and (x * 1e20).is_near(1.0.tan(), 1e-13)
}

test "no zero is made up" {
  expect find_zero(0.0, 1.0, 1e-14, 200, x => x + 1.0) is none
  expect find_zero(0.0, 1.0, 1e-14, 200, x => if x < 0.3 { -1.0 } else { 1.0 }) is none
  expect find_zero(0.0, 1.0, 1e-14, 200, x => if x == 0.0 { -1.0 } else { F64.nan() }) is none
  expect find_zero(0.0, 2.0, 1e-14, 2, x => x * x - 2.0) is none
}

test "a NaN between the bounds ends the search" {
  expect find_zero(-1.0, 3.0, 1e-14, 200, x => if x == 1.0 { F64.nan() } else { x }) is none
}
