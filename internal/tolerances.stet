// What a region's split puts down to rounding. Each tolerance says what it absorbs, and what it has
// to stay above or below. tolerances.tests checks that order.
import ./shape { Shape }

// These are in degrees, and run from the smallest to the largest on the Earth.

// How far a sliver's third point is put from its cut, which is 0.00001 mm on the Earth. It has to
// be above a latitude's last digit, or it would be the same point, and below `blur`.
pub const hair = 1e-13

// A corner that's this near the date line is on it, since converted data often has a longitude such
// as 180.00000000000014. Moving it there shifts its legs, so this has to be below `blur`.
pub const max_corner_rounding = 1e-12

// The error in a cut's latitude that mustn't tip a leg between nearly opposite points the other
// way. It's 0.01 mm on the Earth, and has to be above date_line.stet's `latitude_tolerance`.
pub const max_cut_rounding = 1e-10

// How far a cut or an added point may miss its leg, so points that are nearer than this may be the
// same. It's a millimeter, except that it shrinks with a small globe, and grows with a huge one.
pub fn blur(shape: Shape) -> F64 {
  (0.001 / shape.equatorial_radius).clamp(1e-13, 1e-8).to_degrees()
}

// A point that's this far from a step is plainly on one side of it. That distance is only
// estimated, and can be many times too large beside a long or steep step, or on a flat globe. So
// this is well above `blur`, by a round margin. A wider one would only try more holes the slow way.
pub fn safe_depth(shape: Shape) -> F64 { 100.0 * blur(shape) }

// How far two legs along the same meridian may differ where they reach a pole. It has to be above
// `blur`, since strands that near may trade places, which mustn't make an outline look inside out.
pub const max_meridian_rounding = 1e-6

// These are in meters.

// An added point that's nearer than this to a cut or a pole would all but repeat it. Leaving it out
// makes a step that much longer, so twice this has to be below `max_overshoot`.
pub const min_clearance = 0.000_1

// How much longer than the spacing a piece's step may be, for the error in placing its ends and in
// measuring it.
pub const max_overshoot = 0.001

// These are the widths of strips along a ring, in equatorial radii.

// A ring that's no wider than this on average could be all rounding, and encloses nothing.
pub const min_ring_width = 1e-14

// A ring's two sides are too nearly equal to tell if a strip this wide would even them out. It's
// a quarter of the millimeter that an area is good to, so either side's area is right. It's never
// below `min_ring_width`, and is at most a billionth of a small globe.
pub fn tie_width(shape: Shape) -> F64 {
  (0.000_25 / shape.equatorial_radius).clamp(min_ring_width, 1e-9)
}
