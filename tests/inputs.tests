import ellipsoid { Ellipsoid, Point, Problem, Trip, max_radius }

test "a sphere or a flattened globe is accepted" {
  expect Ellipsoid(6_371_000.0, each(6_371_000.0, 6_350_000.0, 1.0)) succeeds
}

test "radii that make no sense are refused" {
  bad = each(0.0, -1.0, F64.max_value(), F64.nan(), F64.infinity())
  expect Ellipsoid(bad, 1.0) fails :bad_radii
  expect Ellipsoid(1.0, bad) fails :bad_radii
  expect Ellipsoid(bad, bad) fails :bad_radii
}

test "the largest globe's distances don't overflow" {
  globe = Ellipsoid(max_radius, max_radius * each(1.0, 0.5))
  route = [Point(10.0, 91.0), Point(-10.0, -91.0)]
  expect globe.measure(route[..1], route[1..])[0] is :converged(way) and way.distance.is_finite()
  expect globe.split_at_date_line(route).size == 2
}

test "swapped radii are refused" { expect Ellipsoid(6_356_752.0, 6_378_137.0) fails :bad_radii }

test "a point that's off the globe is refused" {
  expect Point(each(90.000001, -91.0, F64.nan(), F64.infinity()), 0.0) fails :bad_latitude
  expect Point(0.0, each(F64.nan(), F64.infinity(), -F64.infinity())) fails :bad_longitude
}

test "a longitude is brought into range exactly" {
  (given, stored) = each(
    (180.0, 180.0),
    (-180.0, -180.0),
    (350.0, -10.0),
    (-190.5, 169.5),
    (720.25, 0.25),
    (1e20, -80.0),
  )

  expect Point(0.0, given).longitude == stored
}

test "a trip needs a finite bearing and distance" {
  bad = each(F64.nan(), F64.infinity(), -F64.infinity())
  expect Trip(Point(0.0, 0.0), bad, 1.0) fails :bad_bearing
  expect Trip(Point(0.0, 0.0), 1.0, bad) fails :bad_distance
  expect Trip(Point(0.0, 0.0), -90.0, 1.0).bearing == 270.0
}

test "a bearing is brought into range exactly" {
  bearing = each(0.0, -0.0, 5e-324, 12.3, 360.0.nextafter(0.0), 360.0, 725.5, -1e-20)
  expect Trip(Point(0.0, 0.0), bearing, 1.0).bearing.bits() == bearing.floor_mod(360.0).bits()
}

test "any finite angle is brought into range as the library's remainder has it" (degrees: F64) {
  if not degrees.is_finite() { return }
  expect Trip(Point(0.0, 0.0), degrees, 1.0).bearing.bits() == degrees.floor_mod(360.0).bits()
  expect Point(0.0, degrees).longitude.floor_mod(360.0) == degrees.floor_mod(360.0)
}

test "a problem can be shown to a person" {
  expect "{Problem.bad_radii}" == "the radii must have 0 < polar <= equatorial <= 1e307"
  expect "{Problem.bad_latitude}" == "a latitude must be from -90 to 90 degrees"
  expect "{Problem.bad_longitude}" == "a longitude must be finite"
  expect "{Problem.bad_bearing}" == "a bearing must be finite"
  expect "{Problem.bad_distance}" == "a distance must be finite"
  expect "{Problem.bad_spacing}" == "the spacing must be above 0"
  expect "{Problem.leg_not_converged(3)}" == "the leg that starts at index 3 didn't converge"
  expect "{Problem.ring_not_converged(0, 3)}"
    == "in the outer ring, the leg that starts at index 3 didn't converge"
  expect "{Problem.ring_not_converged(2, 0)}"
    == "in hole number 2, the leg that starts at index 0 didn't converge"
}
