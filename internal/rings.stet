// A ring's length and the area that it encloses, from the ways along its legs.
//
// The triangles between its legs and one pole add up to the area on its left, give or take whole
// globes. That holds wherever the poles are, so nothing here asks whether the ring goes around one.
import math { pi }
import ./full_search
import ./tolerances { min_ring_width, tie_width }
import ./triangles { Surface, nearest_to_zero }
import ./trig { Angle }
import ./values { Geodesic, Point }

// On a longer leg, a miss at the end swings the middle by more than itself. So past this many
// equatorial radii, a way from the lanes isn't precise enough for an area, and is searched for
// again.
pub const max_lane_length = 2.0

// The ends of the leg that starts at a corner.
pub fn leg(corners: [Point], index: Size) -> (Point, Point) {
  require index < corners.size

  (corners[index], corners[if index + 1 == corners.size { 0 } else { index + 1 }])
}

// A leg is measured toward the end that's nearer to a pole, or else from the north. So it has the
// same way in a ring that's been turned, even if two ways tie.
pub fn is_measured_backward(from: Point, to: Point) -> Bool {
  (to.latitude.abs(), -to.latitude, to.longitude)
    < (from.latitude.abs(), -from.latitude, from.longitude)
}

pub fn as_measured(ends: (Point, Point)) -> (Point, Point) {
  if is_measured_backward(ends.0, ends.1) { (ends.1, ends.0) } else { ends }
}

// The latitude of the pole that a leg starts at, ends at or passes over. It's the start's if the
// leg joins opposite points.
pub fn pole_on(from: Point, to: Point) -> F64? {
  claim if result is some(pole) { pole.abs() == 90.0 }

  farther = if to.latitude.abs() > from.latitude.abs() { to.latitude } else { from.latitude }
  if farther.abs() != 90.0 and not is_half_a_turn(from, to) { return none }
  if farther < 0.0 { -90.0 } else { 90.0 }
}

pub fn is_half_a_turn(from: Point, to: Point) -> Bool {
  (to.longitude - from.longitude).abs() == 180.0
}

pub fn is_pole_to_pole(from: Point, to: Point) -> Bool {
  from.latitude.abs() == 90.0 and to.latitude == -from.latitude
}

// The degrees east, the short way around. A small gap across the date line keeps all its digits.
pub fn gap(from: Point, to: Point) -> F64 {
  direct = to.longitude - from.longitude
  if direct.abs() <= 180.0 { return direct }
  edge = 180.0.copysign(direct)
  (to.longitude - edge) - (from.longitude + edge)
}

pub fn degrees_from_north(bearing: F64) -> F64 { min(bearing, 360.0 - bearing) }

// A repeat isn't counted, and nor is the same corner on the map's other edge.
pub fn has_three_corners(corners: [Point]) -> Bool {
  var count: Size = 0
  for i in 0..corners.size {
    (from, to) = leg(corners, i)
    if from.latitude != to.latitude or gap(from, to) != 0.0 { count += 1 }
    if count == 3 { return true }
  }

  false
}

// Kahan's sum, so that the rounding of a million legs doesn't add up.
data Sum { total: F64 = 0.0, excess: F64 = 0.0 }

fn Sum.add(edit self, x: F64) {
  total = @total + (x - @excess)
  @excess = (total - @total) - (x - @excess)
  @total = total
}

// The running sums over a ring's legs. `pole` is 1 if their triangles are with the north pole, or
// else -1.
pub type RingSums {
  pole: F64,
  lengths: Sum = Sum {},
  triangles: Sum = Sum {},
  // The steradians between the legs and the equator, which are positive for a leg that heads east
  // in the north. A leg that touches a pole only follows meridians, and so has none.
  pub readonly under: F64 = 0.0,
}

// The nearer pole keeps a small ring's triangles small.
pub fn RingSums.new(corners: [Point]) -> RingSums {
  RingSums {
    pole: if corners.first() is some(first) and first.latitude < 0.0 { -1.0 } else { 1.0 },
  }
}

// `way` joins the leg's ends as they're measured. It returns false if the leg doesn't converge.
pub fn RingSums.add(edit self, surface: Surface, from: Point, to: Point, way: Geodesic) -> Bool {
  radians = gap(from, to).to_radians()
  (pole, triangle) = if pole_on(from, to) is some(latitude) {
    // From pole to pole, half of the gap is crossed at each. Otherwise it's all crossed at one.
    is_shared = is_pole_to_pole(from, to) and not is_half_a_turn(from, to)
    (latitude.sign(), if is_shared { radians } else { 0.0 })
  } else {
    (start, end) = as_measured((from, to))
    side = if end.latitude < 0.0 { -1.0 } else { 1.0 }
    area = mirrored_triangle(surface, side, start, end, way) else return false
    forward = if is_measured_backward(from, to) { -area } else { area }
    @under += nearest_to_zero(side * (radians - forward), 4.0 * pi)
    (side, forward)
  }

  // A leg's two triangles make up the whole lune between its ends' meridians.
  @triangles.add(if pole == @pole { triangle } else { 2.0 * radians - triangle })
  @lengths.add(way.distance / surface.shape.equatorial_radius)
  true
}

// The triangle with the north pole if `side` is 1, or with the south pole if it's -1.
fn mirrored_triangle(surface: Surface, side: F64, start: Point, end: Point, way: Geodesic) -> F64? {
  shape = surface.shape
  is_long = way.distance > max_lane_length * shape.equatorial_radius
  precise = if is_long { try full_search.way(shape, start, end) } else { way }
  surface.triangle(
    shape.reduced_latitude(side * start.latitude),
    shape.reduced_latitude(side * end.latitude),
    gap(start, end).to_radians(),
    Angle.of_degrees(precise.start_bearing).scaled(1.0, side),
    precise.distance / shape.equatorial_radius,
  )
}

// In equatorial radii.
pub fn RingSums.length(self) -> F64 { @lengths.total }

// The steradians on the ring's smaller side. They're negative if that's on its right.
pub fn RingSums.signed_area(self) -> F64 { nearest_to_zero(@pole * @triangles.total, 4.0 * pi) }

pub fn RingSums.is_empty(self) -> Bool { @signed_area().abs() <= min_ring_width * @length() }

// The left is also enclosed if a thin strip would even out the two sides.
pub fn RingSums.encloses_left(self, surface: Surface) -> Bool {
  area = @signed_area()
  area > 0.0 or (2.0 * pi + area) * surface.steradian <= tie_width(surface.shape) * @length()
}
