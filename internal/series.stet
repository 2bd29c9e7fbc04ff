// Vincenty's series (Survey Review 23, 1975), which turn an arc of a great circle on the auxiliary
// sphere into a length and a longitude on the globe. The comments give the paper's symbols.
//
// The paper divides by cos^2(alpha) to get cos(2 sigma_m), and needs a special case for the
// equator. But B and C are multiples of cos^2(alpha), so here that factor is moved from them to
// cos(2 sigma_m), and nothing is divided.
import ./shape { Shape }
import ./trig { Angle, polynomial }

// An iteration has settled when a round would change its correction by no more than this fraction.
// A correction is at most about the flattening times the arc, so on the Earth that's 0.007 mm.
pub const tolerance = 1e-10

// The meters that the series may be off by. Measuring a way and then following it can be off
// by twice this, which is our millimeter.
const error_budget = 0.0005

// With more flattening than this, a shift could be too large for trig.stet's small angles.
const max_flattening = 1.0 / 150.0

// The longest arc that the series can be trusted with, in radians. Their error grows with the arc
// and with the fourth power of the flattening, whose factor here was found by experiment. On the
// Earth it's a lap and a half, and on Mars a third of a lap.
pub fn max_arc(shape: Shape) -> F64 {
  f = shape.flattening
  if f > max_flattening { return 0.0 }
  error_per_radian = shape.equatorial_radius * (f.powi(4) / 16.0 + f * tolerance)
  error_budget / error_per_radian
}

pub data Arc {
  radians: F64,  // sigma
  angle: Angle,  // sigma
  // The sine of the bearing at which the circle crosses the equator: sin(alpha).
  sin_azimuth: F64,
  // Where the arc's middle is on its circle: cos^2(alpha) cos(2 sigma_m).
  middle: F64,
}

inline fn cos_squared(sine: F64) -> F64 { sine.mul_add(-sine, 1.0) }

// The meters in a radian of arc, on average around the circle: b A.
pub inline fn meters_per_radian(shape: Shape, sin_azimuth: F64) -> F64 {
  u_squared = shape.second_eccentricity_squared * cos_squared(sin_azimuth)
  terms = [-175.0 / 16384.0, 320.0 / 16384.0, -768.0 / 16384.0, 4096.0 / 16384.0, 1.0]
  shape.polar_radius * polynomial(u_squared, terms)
}

// How much a radian's length varies around the circle: B / cos^2(alpha).
pub inline fn ripple(shape: Shape, sin_azimuth: F64) -> F64 {
  u_squared = shape.second_eccentricity_squared * cos_squared(sin_azimuth)
  terms = [-47.0 / 1024.0, 74.0 / 1024.0, -128.0 / 1024.0, 256.0 / 1024.0]
  shape.second_eccentricity_squared * polynomial(u_squared, terms)
}

// The radians that the arc has beyond what its length would take on average: delta sigma.
pub inline fn Arc.excess(self, ripple: F64) -> F64 {
  cos_fourth = cos_squared(@sin_azimuth) * cos_squared(@sin_azimuth)
  middle_squared = @middle * @middle
  second = @angle.cos * middle_squared.mul_add(2.0, -cos_fourth)
  third = @middle * (@angle.sin * @angle.sin).mul_add(4.0, -3.0)
    * middle_squared.mul_add(4.0, -3.0 * cos_fourth)
  ripple * @angle.sin * polynomial(ripple, [third * (-1.0 / 24.0), second * 0.25, @middle])
}

// How much more longitude the arc spans on the sphere than on the globe, in radians: lambda - L.
pub inline fn Arc.longitude_shift(self, shape: Shape) -> F64 {
  f = shape.flattening
  cos_square = cos_squared(@sin_azimuth)
  c = f * (1.0 / 16.0) * f.mul_add(cos_square.mul_add(-3.0, 4.0), 4.0)
  second = @angle.cos * (@middle * @middle).mul_add(2.0, -cos_square * cos_square)
  sum = (c * @angle.sin).mul_add(c.mul_add(second, @middle), @radians)
  c.mul_add(-cos_square, 1.0) * f * @sin_azimuth * sum
}
