// Sines, cosines and arctangents as polynomials. They only choose between values and never branch,
// so a loop that calls them can run in SIMD lanes.
import math { pi }

// An angle, as its sine and cosine.
pub data Angle { sin: F64, cos: F64 }

// Chebyshev fits in x^2, highest power first, for sin(x) / x and cos(x) up to 45 degrees.
const sine_terms = [
  1.5918115263265974e-10, -2.505113165023518e-8, 2.7557316101617874e-6, -0.00019841269836756774,
  0.008333333333330948, -0.16666666666666666, 1.0,
]

const cosine_terms = [
  -1.1367988423294987e-11, 2.0875886564482672e-9, -2.755731556524682e-7, 2.4801587293690305e-5,
  -0.001388888888888077, 0.04166666666666664, -0.5, 1.0,
]

// The same for atan(x) / x, up to the tangent of 22.5 degrees.
const arctangent_terms = [
  -0.019175404711104935, 0.03923044778479309, -0.050854078345894844, 0.05858140904866328,
  -0.06664510525508936, 0.07692183125376892, -0.0909090457530649, 0.11111111015187018,
  -0.14285714284665682, 0.19999999999995516, -0.3333333333333333, 1.0,
]

const tan_22_5_degrees = 0.41421356237309503

// Up to this many radians, a few terms of a Taylor series have a float's full precision.
pub const max_small_angle = 0.025

// The terms have the highest power first.
pub inline fn polynomial<T: Float, n>(x: T, terms: [T; n]) -> T {
  var sum = terms[0]
  for i in 1..n { sum = sum.mul_add(x, terms[i]) }
  sum
}

// A sum of c[i] sin(2 (i + 1) x) is sin(x) cos(x) times a polynomial in sin(x)^2, which has these
// terms.
pub inline fn sine_series_terms(c: [F64; 4]) -> [F64; 4] {
  [
    -128.0 * c[3],
    32.0 * c[2] + 192.0 * c[3],
    -8.0 * c[1] - 32.0 * c[2] - 80.0 * c[3],
    2.0 * c[0] + 4.0 * c[1] + 6.0 * c[2] + 8.0 * c[3],
  ]
}

// Right angles are taken off in degrees, where that's exact. So a pole's cosine is exactly 0, and
// so is the date line's sine.
pub inline fn Angle.of_degrees(degrees: F64) -> Angle {
  quarters = (degrees * (1.0 / 90.0)).round_half_even()
  Angle.of_quarters(quarters, quarters.mul_add(-90.0, degrees) * (pi / 180.0))
}

pub inline fn Angle.of_radians(radians: F64) -> Angle {
  quarters = (radians * (2.0 / pi)).round_half_even()
  Angle.of_quarters(quarters, quarters.mul_add(-pi / 2.0, radians))
}

// A whole number of right angles, and then up to half of one, in radians.
inline fn Angle.of_quarters(quarters: F64, rest: F64) -> Angle {
  turn = (quarters * 0.25).round_half_even().mul_add(-4.0, quarters)  // This is from -2 to 2.
  whole = Angle { sin: turn * (2.0 - turn.abs()), cos: 1.0 - turn.abs() }
  square = rest * rest
  whole.plus(Angle {
    sin: rest * polynomial(square, sine_terms),
    cos: polynomial(square, cosine_terms),
  })
}

// For an angle of at most max_small_angle.
pub inline fn Angle.of_small(radians: F64) -> Angle {
  square = radians * radians
  Angle {
    sin: radians * polynomial(square, [-1.0 / 5040.0, 1.0 / 120.0, -1.0 / 6.0, 1.0]),
    cos: polynomial(square, [-1.0 / 720.0, 1.0 / 24.0, -0.5, 1.0]),
  }
}

// The radians from another angle to this one, if they're at most max_small_angle apart.
pub inline fn Angle.small_turn_from(self, other: Angle) -> F64 {
  sine = @sin.mul_add(other.cos, -@cos * other.sin)
  sine * polynomial(sine * sine, [15.0 / 336.0, 3.0 / 40.0, 1.0 / 6.0, 1.0])
}

// The direction of the vector (x, y), which mustn't be zero.
pub inline fn Angle.of_vector(y: F64, x: F64) -> Angle {
  scale = 1.0 / y.mul_add(y, x * x).sqrt()
  Angle { sin: y * scale, cos: x * scale }
}

pub inline fn Angle.plus(self, other: Angle) -> Angle {
  Angle {
    sin: @sin.mul_add(other.cos, @cos * other.sin),
    cos: @cos.mul_add(other.cos, -@sin * other.sin),
  }
}

pub inline fn Angle.scaled(self, sin_by: F64, cos_by: F64) -> Angle {
  Angle { sin: @sin * sin_by, cos: @cos * cos_by }
}

// The angle of the vector (x, y) in radians, from -pi to pi. A zero vector gives 0, and the sign of
// a zero is ignored.
pub inline fn atan2(y: F64, x: F64) -> F64 {
  is_steep = y.abs() > x.abs()
  small = if is_steep { x.abs() } else { y.abs() }
  large = if is_steep { y.abs() } else { x.abs() }

  // Past 22.5 degrees it measures from the diagonal, which keeps the polynomial short.
  is_near_diagonal = small > tan_22_5_degrees * large
  rise = if is_near_diagonal { small - large } else { small }
  run = if is_near_diagonal { small + large } else if large == 0.0 { 1.0 } else { large }
  slope = rise / run
  base = if is_near_diagonal { pi / 4.0 } else { 0.0 }

  in_octant = slope.mul_add(polynomial(slope * slope, arctangent_terms), base)
  in_quadrant = if is_steep { pi / 2.0 - in_octant } else { in_octant }
  in_half = if x < 0.0 { pi - in_quadrant } else { in_quadrant }
  if y < 0.0 { -in_half } else { in_half }
}

// The compass bearing of a direction, in degrees from 0 up to but not including 360.
pub inline fn bearing_of(east: F64, north: F64) -> F64 {
  signed = atan2(east, north) * (180.0 / pi)
  bearing = if signed < 0.0 { signed + 360.0 } else { signed.abs() }
  if bearing == 360.0 { 0.0 } else { bearing }
}

// Brings an angle of a few turns into the range -180 to 180, with no rounding.
pub inline fn wrap_degrees(degrees: F64) -> F64 {
  (degrees / 360.0).round_half_even().mul_add(-360.0, degrees)
}
