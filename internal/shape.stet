// A globe's size, and the ratios that the solvers work with.
import ./quick_trig
import ./series { Series }
import ./trig { Angle, polynomial, sine_series_terms }

// A point on the equator or at a pole may be moved this many radians off it. That's too little to
// change a distance, and gives every bearing from there a circle of its own.
pub const nudge = 1e-20

pub data Shape {
  equatorial_radius: F64,
  polar_radius: F64,
  // The polar radius over the equatorial one.
  axis_ratio: F64,
  flattening: F64,
  eccentricity_squared: F64,
  // The widest arc beside the equator that integrals.stet can take in one panel, in radians.
  equator_panel: F64,
  // The degrees from a reduced latitude to its latitude, over its sine and its cosine. This is a
  // polynomial in the square of the sine.
  latitude_terms: [F64; 4],
  series: Series,
}

pub fn Shape.new(equatorial_radius: F64, polar_radius: F64) -> Shape {
  flattening = (equatorial_radius - polar_radius) / equatorial_radius

  // The ratio's square mustn't underflow. A thinner globe is the same disc, to 80 digits.
  axis_ratio = max(polar_radius / equatorial_radius, 1e-100)
  eccentricity_squared = flattening * (2.0 - flattening)
  second_eccentricity_squared = eccentricity_squared / (axis_ratio * axis_ratio)
  Shape {
    equatorial_radius,
    polar_radius,
    axis_ratio,
    flattening,
    eccentricity_squared,
    // That's how far off the real line the integrands' singularities are. A panel of 1e-8 is off by
    // at most its square, whatever they do there.
    equator_panel: max((axis_ratio / eccentricity_squared.sqrt()).asinh(), 1e-8),
    latitude_terms: latitude_terms(flattening / (2.0 - flattening)),
    series: Series(equatorial_radius, polar_radius, flattening, second_eccentricity_squared),
  }
}

// That difference is the sum of n^k sin(2 k beta) / k, where n is the third flattening.
fn latitude_terms(n: F64) -> [F64; 4] {
  first = n.to_degrees()
  sine_series_terms([first, first * n / 2.0, first * n * n / 3.0, first * n * n * n / 4.0])
}

// A point's latitude on the auxiliary sphere, where each geodesic is a great circle.
pub inline fn Shape.reduced_latitude(self, degrees: F64) -> Angle {
  latitude = Angle.of_degrees(degrees)
  Angle.of_vector(@axis_ratio * latitude.sin, latitude.cos)
}

// A minimax fit for 1 / sqrt(1 - x), up to the e^2 of the flattest globe that the series allow.
const inverse_root_terms = [
  0.25514938146795896, 0.2733043508193837, 0.31250088534364795, 0.37499999743455714,
  0.5000000000024126, 1.0,
]

// What (axis_ratio * sin, cos) of a latitude has to be scaled by to get its reduced latitude. This
// and the next functions take no root or division, and are only for a globe that the series allow.
pub inline fn Shape.reducing_scale(self, sin_latitude: F64) -> F64 {
  polynomial(sin_latitude * sin_latitude * @eccentricity_squared, inverse_root_terms)
}

pub inline fn Shape.quick_reduced_latitude(self, degrees: F64) -> Angle {
  latitude = quick_trig.latitude_angle(degrees)
  scale = @reducing_scale(latitude.sin)
  latitude.scaled(@axis_ratio * scale, scale)
}

// The latitude in degrees that has this reduced latitude.
pub inline fn Shape.quick_latitude(self, reduced: Angle) -> F64 {
  lift = polynomial(reduced.sin * reduced.sin, @latitude_terms)
  (reduced.sin * reduced.cos).mul_add(lift, quick_trig.latitude_degrees(reduced))
}
