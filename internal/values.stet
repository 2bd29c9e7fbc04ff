// The values that callers pass in and get back. Each is checked once, where it's made, so the
// solvers never meet a NaN or a latitude that's off the globe.

pub type Problem =
  | bad_radii
  | bad_latitude
  | bad_longitude
  | bad_bearing
  | bad_distance
  | bad_spacing
  | different_sizes
  | too_many_points
  | step_too_long
  | leg_not_converged(Size)
  // The ring, where the outer one is 0 and the holes count from 1, and the index of the leg's
  // start.
  | ring_not_converged(Size, Size)

pub Problem is Shown {
  fn text(self) -> Text {
    match self {
      :bad_radii => "the radii must have 0 < polar <= equatorial <= 1e307"
      :bad_latitude => "a latitude must be from -90 to 90 degrees"
      :bad_longitude => "a longitude must be finite"
      :bad_bearing => "a bearing must be finite"
      :bad_distance => "a distance must be finite"
      :bad_spacing => "the spacing must be above 0"
      :different_sizes => "there must be as many ends as starts"
      :too_many_points => "there would be more points than max_points allows"
      :step_too_long => "a piece would have a step that's longer than the spacing"
      :leg_not_converged(i) => "the leg that starts at index {i} didn't converge"
      :ring_not_converged(ring, i) => {
        name = if ring == 0 { "the outer ring" } else { "hole number {ring}" }
        "in {name}, the leg that starts at index {i} didn't converge"
      }
    }
  }
}

// A place on the globe, in degrees. North and east are positive.
pub type Point { pub readonly latitude: F64, pub readonly longitude: F64 }
  where -90.0 <= latitude <= 90.0 and -180.0 <= longitude <= 180.0

pub Point is Equal

// A longitude beyond 180 degrees east or west is brought into that range, so 350 becomes -10.
pub fn Point.new(latitude: F64, longitude: F64) -> Point fails Problem {
  claim succeeds == (-90.0 <= latitude <= 90.0 and longitude.is_finite())
  claim if succeeds { identical(result.latitude, latitude) }
  claim if succeeds and longitude.abs() <= 180.0 { identical(result.longitude, longitude) }

  if not (-90.0 <= latitude <= 90.0) { fail :bad_latitude }
  if not longitude.is_finite() { fail :bad_longitude }
  Point { latitude, longitude: wrap(longitude) }
}

// For numbers that a solver has worked out. Any that aren't on the globe are no answer.
internal inline fn Point.if_on_globe(latitude: F64, longitude: F64) -> Point? {
  if not (-90.0 <= latitude <= 90.0 and -180.0 <= longitude <= 180.0) { return none }
  Point { latitude, longitude }
}

internal inline fn Point.in_range(latitude: F64, longitude: F64) -> Point {
  require -90.0 <= latitude <= 90.0, -180.0 <= longitude <= 180.0

  Point { latitude, longitude }
}

// Brings a finite angle into the range -180 to 180, with no rounding.
internal fn wrap(degrees: F64) -> F64 {
  claim if degrees.is_finite() { -180.0 <= result <= 180.0 }

  if degrees.abs() <= 180.0 { return degrees }
  east = within_a_turn(degrees)
  if east > 180.0 { east - 360.0 } else { east }
}

// This is `floor_mod(360.0)`, written out so that its range can be proved.
fn within_a_turn(degrees: F64) -> F64 {
  claim 0.0 <= result < 360.0

  rest = degrees % 360.0
  turned = if rest < 0.0 { rest + 360.0 } else { rest }

  // A tiny negative angle rounds up to 360, and a whole number of turns can leave -0.
  if 0.0 < turned < 360.0 { turned } else { 0.0 }
}

// The shortest way between two points. A bearing is the direction of travel, in degrees clockwise
// from north, from 0 up to but not including 360.
pub data Geodesic { distance: F64, start_bearing: F64, end_bearing: F64 }

// A place to start, a bearing to set out on, and how far to go. A negative distance goes backward.
pub type Trip { pub readonly start: Point, pub readonly bearing: F64, pub readonly distance: F64 }
  where 0.0 <= bearing < 360.0 and distance.is_finite()

pub Trip is Equal

// Any finite bearing will do, so -90 is the same as 270.
pub fn Trip.new(start: Point, bearing: F64, distance: F64) -> Trip fails Problem {
  claim succeeds == (bearing.is_finite() and distance.is_finite())

  // A remainder costs more than following the trip does.
  if 0.0 < bearing < 360.0 and distance.is_finite() { return Trip { start, bearing, distance } }

  if not bearing.is_finite() { fail :bad_bearing }
  if not distance.is_finite() { fail :bad_distance }
  Trip { start, bearing: within_a_turn(bearing), distance }
}

// Where a trip ends, and the bearing that it has there.
pub data Arrival { point: Point, bearing: F64 }

// A ring is a list of corners, each joined to the next, and the last to the first, by the shortest
// way.
pub data Region { outer: List<Point>, holes: List<List<Point>> }

pub fn Region.new(take outer: List<Point>, take holes: List<List<Point>> = []) -> Region {
  Region { outer, holes }
}

// A region's area in square meters, and the length of all its rings.
pub data Extent { area: F64, perimeter: F64 }

// An answer, or word that none was found. There's never a guess.
pub type Solution<T> = converged(T) | not_converged
