// A globe's size, and the ratios that the solvers work with.

pub data Shape {
  equatorial_radius: F64,
  polar_radius: F64,
  // The polar radius over the equatorial one.
  axis_ratio: F64,
  flattening: F64,
  eccentricity_squared: F64,
}

pub fn Shape.new(equatorial_radius: F64, polar_radius: F64) -> Shape {
  flattening = (equatorial_radius - polar_radius) / equatorial_radius
  Shape {
    equatorial_radius,
    polar_radius,
    axis_ratio: polar_radius / equatorial_radius,
    flattening,
    eccentricity_squared: flattening * (2.0 - flattening),
  }
}
