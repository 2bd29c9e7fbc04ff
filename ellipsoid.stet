// Distances, bearings and destinations on a flattened globe, for many pairs of points at once.
//
// Lengths are in meters, and angles are in degrees.

pub module

import ./internal/shape { Shape }
import ./internal/values

pub type Point = values.Point
pub type Problem = values.Problem

// A globe that's flattened at the poles, or a sphere.
pub type Ellipsoid { shape: Shape }

// A polar radius that's the larger is refused, since it usually means that the two were swapped.
pub fn Ellipsoid.new(equatorial_radius: F64, polar_radius: F64) -> Ellipsoid fails Problem {
  claim succeeds == (0.0 < polar_radius <= equatorial_radius and equatorial_radius.is_finite())

  if not (0.0 < polar_radius <= equatorial_radius and equatorial_radius.is_finite()) {
    fail :bad_radii
  }

  Ellipsoid { shape: Shape(equatorial_radius, polar_radius) }
}

// The Earth, as GPS has it.
pub fn Ellipsoid.wgs84() -> Ellipsoid {
  Ellipsoid { shape: Shape(6_378_137.0, 6_356_752.314245179) }
}
