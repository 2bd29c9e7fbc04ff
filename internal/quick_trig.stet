// Trigonometry for the quick lanes, in degrees. Each function covers only the range that its
// callers need, and is good to about 1e-14 radians, so it takes about half of trig.stet's
// operations.
import ./trig { Angle, polynomial }

// Minimax fits in x^2, highest power first, for x up to 90 degrees. The first is for sin(x) / x.
// The second is for cos(x) / (90^2 - x^2), so that a cosine keeps its digits as it nears 0.
const sine_terms = [
  -3.132025077516875e-39, 2.237841294343844e-33, -1.1468097355889729e-27, 4.1412670230335245e-22,
  -9.788384853619574e-17, 1.3496016231555156e-11, -8.860961557012724e-7, 0.017453292519943295,
]

const cosine_terms = [
  2.6657532079129056e-36, -1.6445283313698233e-30, 7.094523373112483e-25, -2.0780280324213412e-19,
  3.7575117000813535e-14, -3.5619654036823534e-9, 0.0001234567901234568,
]

// The same for asin(x) / x in degrees, up to 8 degrees.
const arcsine_terms = [
  1.8070619420979863, 2.5566608449856196, 4.297192087124049, 9.549296564767062, 57.29577951308232,
]

// Adding this rounds a float to a whole number, and leaves that number in the sum's low bits.
const rounder = 6_755_399_441_055_744.0

// For an angle from -90 to 90 degrees.
pub inline fn latitude_angle(degrees: F64) -> Angle {
  square = degrees * degrees
  Angle {
    sin: degrees * polynomial(square, sine_terms),
    cos: degrees.mul_add(-degrees, 8100.0) * polynomial(square, cosine_terms),
  }
}

// For an angle from 0 to 180 degrees.
pub inline fn half_turn_angle(degrees: F64) -> Angle {
  rest = 90.0 - degrees
  square = rest * rest
  Angle {
    sin: degrees * (180.0 - degrees) * polynomial(square, cosine_terms),
    cos: rest * polynomial(square, sine_terms),
  }
}

// For a compass bearing, which is mirrored if it's on the west side.
pub inline fn eastward_angle(bearing: F64) -> Angle {
  half_turn_angle(if bearing > 180.0 { 360.0 - bearing } else { bearing })
}

// For an angle of a few turns, either way.
pub inline fn any_angle(degrees: F64) -> Angle {
  signed = wrapped(degrees)
  angle = half_turn_angle(signed.abs())
  Angle { sin: if signed < 0.0 { 0.0 - angle.sin } else { angle.sin }, cos: angle.cos }
}

// For a correction of up to a few times the flattening, in radians.
pub inline fn slight_angle(radians: F64) -> Angle {
  square = radians * radians
  Angle {
    sin: radians * polynomial(square, [1.0 / 120.0, -1.0 / 6.0, 1.0]),
    cos: polynomial(square, [1.0 / 24.0, -0.5, 1.0]),
  }
}

// An angle is measured from the nearest of these marks, which needs no division. Sixteen floats are
// as many as AVX-512 can look up in one instruction.
const marks = [
  0.0, 14.0, 26.0, 37.0, 49.0, 61.0, 75.0, 90.0, 105.0, 119.0, 131.0, 143.0, 154.0, 166.0, 180.0,
  180.0,
]

type Mark = Int where 0 <= it < 16

const mark_sines = for_each_mark(degrees => Angle.of_degrees(degrees).sin)
const mark_cosines = for_each_mark(degrees => Angle.of_degrees(degrees).cos)
const marks_from_90 = for_each_mark(degrees => 90.0 - degrees)

fn for_each_mark(f: fn(F64) -> F64) -> [F64; 16] {
  var row = marks
  for edit number in row { number = f(number) }
  row
}

// cos (1 - 0.47 sin) falls from 1 to -1 nearly in step with the angle.
inline fn nearest_mark(sin: F64, cos: F64) -> Mark {
  Int(cos.mul_add(sin.mul_add(7.0 * 0.47, -7.0), rounder + 7.0).bits() & 15)
}

// From 0 to 180. The sine mustn't be negative, and here and below the vector's length has to be 1.
pub inline fn half_turn_degrees(angle: Angle) -> F64 {
  mark = nearest_mark(angle.sin, angle.cos)
  sine = angle.cos.mul_add(-mark_sines[mark], angle.sin * mark_cosines[mark])
  sine.mul_add(polynomial(sine * sine, arcsine_terms), marks[mark])
}

// From -90 to 90. The cosine mustn't be negative.
pub inline fn latitude_degrees(angle: Angle) -> F64 {
  mark = nearest_mark(angle.cos, angle.sin)
  sine = angle.cos.mul_add(-mark_cosines[mark], angle.sin * mark_sines[mark])
  sine.mul_add(polynomial(sine * sine, arcsine_terms), marks_from_90[mark])
}

// From -180 to 180.
pub inline fn any_degrees(angle: Angle) -> F64 {
  degrees = half_turn_degrees(Angle { sin: angle.sin.abs(), cos: angle.cos })
  if angle.sin < 0.0 { 0.0 - degrees } else { degrees }
}

// 1 / sqrt(x), to 14 digits. A vector's square root and division take as long as 70
// multiplications, and hold up all that follows them. For an x of 0, this gives some finite number.
pub inline fn inverse_root(x: F64) -> F64 {
  // Halving and negating the exponent is within 7%, and a minimax fit takes that to 2e-5.
  rough = F64.from_bits(u64(0x5fe6_0000_0000_0000) -% (x.bits() >> 1))
  near = rough
    * polynomial(x * rough * rough, [0.446436716813604, -1.3888945030157034, 1.9425037582084221])
  error = (x * near).mul_add(-near, 1.0)
  (near * error).mul_add(error.mul_add(0.375, 0.500_000_000_35), near)
}

// Turns the degrees from north, on the west side or the east, into a compass bearing.
pub inline fn compass_bearing(degrees: F64, is_west: Bool) -> F64 {
  // Taking any less from 360 could round to 360.
  if is_west & (degrees > 3e-14) { 360.0 - degrees } else { degrees }
}

// Brings an angle of a few turns into the range -180 to 180, with no rounding.
pub inline fn wrapped(degrees: F64) -> F64 {
  (degrees.mul_add(turns_per_degree, rounder) - rounder).mul_add(-360.0, degrees)
}

// This is just under 1/360, so that 180 and -180 stay as they are.
const turns_per_degree = (1.0 / 360.0).nextafter(0.0)
