// The area of the triangle that a leg makes with the north pole. A ring's area is a sum of these.
//
// Areas are in steradians, so that the whole globe has 4 pi, and are positive for a leg that heads
// east. Their rounding has to shrink with the leg, or a garden's area would be lost in it. So
// nothing here is a difference between two bearings, as it is in the usual formula.
import math { pi }
import ./bracket
import ./integrals { Circle }
import ./shape { Shape }
import ./trig { Angle, atan2, polynomial }

// The Taylor series of asinh(z) / z, in z^2. It has a float's precision up to z = 0.1.
const asinh_terms = [
  -143.0 / 10240.0,
  231.0 / 13312.0,
  -63.0 / 2816.0,
  35.0 / 1152.0,
  -5.0 / 112.0,
  3.0 / 40.0,
  -1.0 / 6.0,
  1.0,
]

// No shortest way has more than pi radians, but the lanes can overstate a distance a little.
const max_arc = 3.2

// An arc's length grows steadily, so the search for it takes a few steps, and never this many.
const max_arc_steps = 200

// `steradian` is in square equatorial radii, and `max_short_length` is in equatorial radii.
pub data Surface { shape: Shape, eccentricity: F64, steradian: F64, max_short_length: F64 }

pub fn Surface.new(shape: Shape) -> Surface {
  // A short leg's area is off by a strip of about a f length^2 / 12. That's kept near 0.005 mm, and
  // finer on a globe that's smaller than the Earth.
  allowed_square = min(1e-11, 0.000_06 / shape.equatorial_radius) / shape.flattening
  unit = Surface {
    shape,
    eccentricity: shape.eccentricity_squared.sqrt(),
    steradian: 1.0,
    max_short_length: min(allowed_square.sqrt(), 1.0),
  }

  Surface { ..unit, steradian: unit.cap_ratio(0.0, 1.0) }
}

// The latitudes are reduced, and `gap` is the radians east from the start to the end. The end has
// to be in the north, and `length` is in equatorial radii. The area may be off by whole globes.
//
// It follows the bearing for that length, and then makes up whatever longitude is still missing. So
// if the way misses its end by a little, the area only misses the sliver between the two ways.
pub fn Surface.triangle(
  self,
  start: Angle,
  end: Angle,
  gap: F64,
  bearing: Angle,
  length: F64,
) -> F64? {
  if length < @max_short_length { return @short_triangle(start, end, gap) }

  circle = Circle.through(start, bearing)
  longest = min(length / @shape.axis_ratio, max_arc)
  arc = try bracket.find_zero(length, longest, integrals.tolerance, max_arc_steps, radians => {
    circle.totals(@shape, radians).length - length
  })

  // The triangle on the auxiliary sphere, from two sides and the angle between them.
  (half, whole) = (Angle.of_radians(arc / 2.0), Angle.of_radians(arc))
  reach = start.cos * half.sin
  on_sphere = 2.0 * atan2(reach * bearing.sin, (1.0 + start.sin) * half.cos + reach * bearing.cos)

  shift = circle.totals(@shape, arc).longitude_shift
  bulge = circle.azimuth.sin * circle.integral(@shape, arc, sine => @bulge(sine))
  along = start.cos * whole.cos - start.sin * whole.sin * bearing.cos
  reached = atan2(whole.sin * bearing.sin, along) - shift
  area = on_sphere - shift + bulge + @cap(end) * nearest_to_zero(gap - reached, 2.0 * pi)
  if area.is_finite() { area } else { none }
}

// On the sphere that keeps the globe's areas, a short leg is all but a great circle. On the Earth
// that's up to 340 m.
fn Surface.short_triangle(self, start: Angle, end: Angle, gap: F64) -> F64 {
  (first, second) = (@cap(start), @cap(end))
  tangents = (first * second / ((2.0 - first) * (2.0 - second))).sqrt()
  turn = Angle.of_radians(gap)
  2.0 * atan2(tangents * turn.sin, 1.0 + tangents * turn.cos)
}

// The number that's nearest to 0, of those that differ from x by whole periods.
pub fn nearest_to_zero(x: F64, period: F64) -> F64 { x - (x / period).round() * period }

// The area north of a reduced latitude, for each radian of longitude. It's from 0 to 2.
fn Surface.cap(self, latitude: Angle) -> F64 {
  cos_square = latitude.cos * latitude.cos
  nearer_cap = cos_square * @cap_ratio(latitude.sin.abs(), cos_square)
  if latitude.sin < 0.0 { 2.0 - nearer_cap } else { nearer_cap }
}

// A northern latitude's cap, over the square of its cosine. The usual formula takes the area from
// the equator away from a hemisphere's. Here that's done by algebra, so a small cap keeps its
// digits.
fn Surface.cap_ratio(self, sine: F64, cos_square: F64) -> F64 {
  h = @pace(sine)
  z = @eccentricity * cos_square / (h + sine)
  asinh_ratio = if z < 0.1 { polynomial(z * z, asinh_terms) } else { z.asinh() / z }
  outer = (1.0 + @shape.eccentricity_squared * sine * sine) / (1.0 + sine * h)
  inner = @shape.axis_ratio * @shape.axis_ratio * asinh_ratio / (h + sine)
  (outer + inner) / (2.0 * @steradian)
}

// What a radian of arc adds to the triangle, over the sine of the azimuth, beyond the sphere's
// share and the shift's. It's the same in both hemispheres but for its sign.
fn Surface.bulge(self, sine: F64) -> F64 {
  x = sine.abs()
  h = @pace(x)
  on_globe = h * @cap_ratio(x, (1.0 - x) * (1.0 + x))
  sine.sign() * (on_globe - 1.0 / (1.0 + x) + @shape.eccentricity_squared / (1.0 + h))
}

// This is integrals.stet's h, at a reduced latitude with this sine.
fn Surface.pace(self, sine: F64) -> F64 {
  (@shape.eccentricity_squared * sine).mul_add(sine, @shape.axis_ratio * @shape.axis_ratio).sqrt()
}
