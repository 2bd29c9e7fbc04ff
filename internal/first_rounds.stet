// The first two rounds of Vincenty's iteration for the way between two points, in 32-bit floats. A
// vector holds twice as many of those, and their seven digits are all that a guess needs.
//
// With c for the cosine of the arc, his series for the shift is, up to the flattening's square,
//
//     f cos(U1) cos(U2) sin(lambda) (g - f/4 (cos^2(alpha) (g - c) + 2 sin(U1) sin(U2)))
//
// where g is the arc over its sine. That's a smooth function of c, so no arctangent is needed.
import math { pi }
import ./trig { polynomial }

// Shorter fits than quick_trig.stet's, of the same form. The rough ones have 3 digits.
const rough_sine_terms: [F32; 3] = [1.2313068e-11, -8.823397e-7, 0.017451404]
const rough_cosine_terms: [F32; 2] = [-3.2622772e-9, 0.00012313242]
const sine_terms: [F32; 5] = [3.910096e-22, -9.771685e-17, 1.3495517e-11, -8.860956e-7, 0.017453292]
const cosine_terms: [F32; 4] = [-1.9644927e-19, 3.7516997e-14, -3.5618688e-9, 0.00012345676]

// With u = sqrt(1 + c), (g - c) / (1 - c^2) is the ratio of these polynomials in u, over u^3.
const bulge_numerator: [F32; 4] = [0.39199801, 1.2681815, 1.4117189, 1.1107208]
const bulge_denominator: [F32; 3] = [0.39174294, 1.2709951, 1.0]

// The shift is in degrees. Scaling a round's change by `newton_factor` gives Newton's step.
pub data Guess { shift: F32, newton_factor: F32 }

// The products are of the two reduced latitudes, and the gap in longitude is from 0 to 180 degrees.
pub inline fn guess(f: F32, cos_product: F32, sin_product: F32, gap: F32) -> Guess {
  scale = cos_product * (f * F32(180.0 / pi))

  // The first round guesses that there's no shift, and comes within about 5%.
  (first_sin, first_cos) = sin_cos(gap, rough_sine_terms, rough_cosine_terms)
  inverse_u = rough_inverse_root(cos_product.mul_add(first_cos, sin_product) + 1.0)
  shift = scale * first_sin * inverse_u.mul_add(2.135, -0.5366)

  (sin, cos) = sin_cos(gap + shift, sine_terms, cosine_terms)
  c = cos_product.mul_add(cos, sin_product)
  u = (c + 1.0).sqrt()
  bulge = polynomial(u, bulge_numerator) / ((c + 1.0) * u * polynomial(u, bulge_denominator))
  sin_square = c.mul_add(-c, 1.0)
  east = cos_product * sin
  second_term = bulge.mul_add(east.mul_add(-east, sin_square), sin_product + sin_product)
  sum = second_term.mul_add(f * -0.25, bulge.mul_add(sin_square, c))

  // The slope of g in c is c * bulge - 1.
  slope = (east * sin).mul_add(c.mul_add(-bulge, 1.0), cos * sum)
  newton_factor = 1.0 / (scale * F32(pi / 180.0)).mul_add(-slope, 1.0)
  Guess { shift: (scale * sin).mul_add(sum, -shift).mul_add(newton_factor, shift), newton_factor }
}

inline fn sin_cos<m, n>(degrees: F32, sines: [F32; m], cosines: [F32; n]) -> (F32, F32) {
  rest = 90.0 - degrees
  square = rest * rest
  (degrees * (180.0 - degrees) * polynomial(square, cosines), rest * polynomial(square, sines))
}

// 1 / sqrt(x) to within 3.5%, by halving and negating the exponent.
inline fn rough_inverse_root(x: F32) -> F32 { F32.from_bits(u32(0x5f37_642f) -% (x.bits() >> 1)) }
