// A globe's size, and the ratios that the solvers work with.
import ./trig { Angle }

// A point on the equator or at a pole may be moved this many radians off it. That's too little to
// change a distance, and gives every bearing from there a circle of its own.
pub const nudge = 1e-20

pub data Shape {
  equatorial_radius: F64,
  polar_radius: F64,
  // The polar radius over the equatorial one.
  axis_ratio: F64,
  flattening: F64,
  eccentricity_squared: F64,
  second_eccentricity_squared: F64,
  // The widest arc beside the equator that integrals.stet can take in one panel, in radians.
  equator_panel: F64,
}

pub fn Shape.new(equatorial_radius: F64, polar_radius: F64) -> Shape {
  flattening = (equatorial_radius - polar_radius) / equatorial_radius

  // The ratio's square mustn't underflow. A thinner globe is the same disc, to 80 digits.
  axis_ratio = max(polar_radius / equatorial_radius, 1e-100)
  eccentricity_squared = flattening * (2.0 - flattening)
  Shape {
    equatorial_radius,
    polar_radius,
    axis_ratio,
    flattening,
    eccentricity_squared,
    second_eccentricity_squared: eccentricity_squared / (axis_ratio * axis_ratio),
    // That's how far off the real line the integrands' singularities are. A panel of 1e-8 is off by
    // at most its square, whatever they do there.
    equator_panel: max((axis_ratio / eccentricity_squared.sqrt()).asinh(), 1e-8),
  }
}

// A point's latitude on the auxiliary sphere, where each geodesic is a great circle.
pub inline fn Shape.reduced_latitude(self, degrees: F64) -> Angle {
  latitude = Angle.of_degrees(degrees)
  Angle.of_vector(@axis_ratio * latitude.sin, latitude.cos)
}
