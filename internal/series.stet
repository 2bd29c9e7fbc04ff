// Vincenty's series (Survey Review 23, 1975), which turn an arc of a great circle on the auxiliary
// sphere into a length and a longitude on the globe. The comments give the paper's symbols.
//
// The paper divides by cos^2(alpha) to get cos(2 sigma_m), and needs a special case for the
// equator. But B and C are multiples of cos^2(alpha), so here that factor is moved from them to
// cos(2 sigma_m), and nothing is divided.
import ./trig { Angle, polynomial }

// An iteration has settled when a round would change its correction by no more than this fraction.
// A correction is at most about the flattening times the arc, so on the Earth that's 0.007 mm.
pub const tolerance = 1e-10

// The meters that the series may be off by. Measuring a way and then following it can be off
// by twice this, which is our millimeter.
const error_budget = 0.0005

// With more flattening than this, a shift could be too large for trig.stet's small angles.
const max_flattening = 1.0 / 150.0

// What quick_trig.stet's functions can add up to in one answer, in radians.
const quick_trig_error = 1e-13

// A globe's series. Each list of terms is a polynomial in cos^2(alpha), highest power first.
pub data Series {
  meters_terms: [F64; 5],  // b A
  ripple_terms: [F64; 4],  // B / cos^2(alpha)
  c_terms: [F64; 2],       // C / cos^2(alpha)
  shift_terms: [F64; 3],   // (1 - C) f
  // The radians in a meter of arc, as a polynomial in the squared sine of the reduced latitude.
  pace_terms: [F64; 3],
  // The longest arc that the series can be trusted with, in radians. On the Earth it's a lap and a
  // half, and on Mars a third of a lap.
  max_arc: F64,
  // The same for the quick lanes. It isn't above 0 on a globe that's too large for them.
  max_quick_arc: F64,
  // short_steps.stet takes a pair whose latitudes and longitudes differ by fewer degrees than this.
  max_short_step: F64,
}

// `e2` is the second eccentricity, squared.
pub fn Series.new(a: F64, b: F64, f: F64, e2: F64) -> Series {
  (e4, e6, e8) = (e2 * e2, e2 * e2 * e2, e2 * e2 * e2 * e2)
  (c1, c0) = (f * f * (-3.0 / 16.0), f * (1.0 + f) / 4.0)

  // The first term that the shift's series leaves out has the flattening's fourth power. It's
  // largest at the top of a circle, where with c for cos^2(alpha), each radian puts a point off by
  //
  //     a f^4 c (1 - c) (32 - 56 c + 27 c^2) / 64
  //
  // That peaks at a f^4 / 17.2, heading east at 32 degrees. test/limits.stet tries the limits.
  error_per_radian = a * (f.powi(4) / 16.0 + f * tolerance)
  max_arc = if f > max_flattening { 0.0 } else { error_budget / error_per_radian }

  // What the quick lanes' last step leaves can add a quarter to that. They also have an error that
  // doesn't shrink with the arc, from their trigonometry and from series that end at the fourth
  // power.
  quick_share = 0.8 * (1.0 - a * (quick_trig_error + f.powi(5) / 20.0) / error_budget)
  Series {
    meters_terms: [
      b * e8 * (-175.0 / 16384.0),
      b * e6 * (320.0 / 16384.0),
      b * e4 * (-768.0 / 16384.0),
      b * e2 * (4096.0 / 16384.0),
      b,
    ],
    ripple_terms: [
      e8 * (-47.0 / 1024.0),
      e6 * (74.0 / 1024.0),
      e4 * (-128.0 / 1024.0),
      e2 * (256.0 / 1024.0),
    ],
    c_terms: [c1, c0],
    shift_terms: [-f * c1, -f * c0, f],
    pace_terms: [e4 * 0.375 / b, e2 * -0.5 / b, 1.0 / b],
    max_arc,
    max_quick_arc: max_arc * quick_share,
    max_short_step: if f > max_flattening { 0.0 } else { max_short_step(a, f) },
  }
}

// A short step takes the meters in a radian from its middle, and so is off by up to a f step^3 / 6.
// That's kept under 0.005 mm. The other terms that it leaves out are smaller, up to 0.05 degrees.
fn max_short_step(a: F64, f: F64) -> F64 {
  allowed_cube = 6.0 * 0.000_005 / (a * f)
  if allowed_cube >= 0.05.to_radians().powi(3) { 0.05 } else { allowed_cube.cbrt().to_degrees() }
}

pub data Arc {
  radians: F64,  // sigma
  angle: Angle,  // sigma
  // The sine of the bearing at which the circle crosses the equator: sin(alpha).
  sin_azimuth: F64,
  // Where the arc's middle is on its circle: cos^2(alpha) cos(2 sigma_m).
  middle: F64,
}

// `sine_product` is that of the latitudes at the arc's two ends.
pub inline fn Arc.between(radians: F64, angle: Angle, sin_azimuth: F64, sine_product: F64) -> Arc {
  middle = sine_product.mul_add(-2.0, cos_squared(sin_azimuth) * angle.cos)
  Arc { radians, angle, sin_azimuth, middle }
}

inline fn cos_squared(sine: F64) -> F64 { sine.mul_add(-sine, 1.0) }

// The meters in a radian of arc, on average around the circle: b A.
pub inline fn Series.meters_per_radian(self, sin_azimuth: F64) -> F64 {
  polynomial(cos_squared(sin_azimuth), @meters_terms)
}

// How much a radian's length varies around the circle: B / cos^2(alpha).
pub inline fn Series.ripple(self, sin_azimuth: F64) -> F64 {
  polynomial(cos_squared(sin_azimuth), @ripple_terms)
}

// The radians in a meter of arc, at a reduced latitude. It has 7 digits, which will do for a slope.
pub inline fn Series.pace(self, sin_latitude: F64) -> F64 {
  polynomial(sin_latitude * sin_latitude, @pace_terms)
}

inline fn Arc.cos_fourth(self) -> F64 { cos_squared(@sin_azimuth) * cos_squared(@sin_azimuth) }

// cos^4(alpha) cos(4 sigma_m)
inline fn Arc.double_middle(self) -> F64 { (@middle + @middle).mul_add(@middle, -@cos_fourth()) }

// The radians that the arc has beyond what its length would take on average: delta sigma.
pub inline fn Arc.excess(self, ripple: F64) -> F64 {
  second = @angle.cos * @double_middle()
  third = @middle * (@angle.sin * @angle.sin).mul_add(-1.0 / 6.0, 1.0 / 8.0)
    * @double_middle().mul_add(2.0, -@cos_fourth())
  ripple * @angle.sin * polynomial(ripple, [third, second * 0.25, @middle])
}

// How much more longitude the arc spans on the sphere than on the globe, in radians: lambda - L.
pub inline fn Arc.longitude_shift(self, series: Series) -> F64 {
  cos_square = cos_squared(@sin_azimuth)
  c = polynomial(cos_square, series.c_terms)
  sum = (c * @angle.sin).mul_add(c.mul_add(@angle.cos * @double_middle(), @middle), @radians)
  polynomial(cos_square, series.shift_terms) * @sin_azimuth * sum
}
