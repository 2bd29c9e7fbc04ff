// The flat map's frame, which is the date line on either side, and the poles along the top and
// bottom. A lap of it goes counterclockwise, from the origin at the bottom left.
import ./date_line { is_on_date_line }
import ./lines { Line }
import ./values { Point }

// The sides in the order of a lap, with the corner where each ends.
table Side | end_latitude: F64 | end_longitude: F64 {
  bottom   | -90.0             | 180.0
  right    | 90.0              | 180.0
  top      | 90.0              | -180.0
  left     | -90.0             | -180.0
}

// How often a way along the frame passes the origin. It's negative if the way goes backward.
pub type Laps = Int where -1 <= it <= 2

pub fn is_on_frame(point: Point) -> Bool { is_on_date_line(point) or point.latitude.abs() == 90.0 }

pub fn is_along_frame(from: Point, to: Point) -> Bool {
  (is_on_date_line(from) and is_on_date_line(to))
    or (from.latitude.abs() == 90.0 and to.latitude == from.latitude)
}

pub fn are_in_one_hemisphere(from: Point, to: Point) -> Bool { from.latitude * to.latitude > 0.0 }

// The point has to be on the frame. The corners belong to the right and the left.
fn side_of(point: Point) -> Side {
  if is_on_date_line(point) {
    if point.longitude > 0.0 { :right } else { :left }
  } else {
    if point.latitude < 0.0 { :bottom } else { :top }
  }
}

// How far around the frame a point is: its side's position, and degrees that grow along that side.
pub fn place(point: Point) -> (Int, F64) {
  side = side_of(point)
  along = match side {
    :bottom => point.longitude
    :right => point.latitude
    :top => -point.longitude
    :left => -point.latitude
  }

  (Int(side), along)
}

// The degrees of the map's bottom and top that a lap still has after this point.
pub fn poles_ahead(point: Point) -> F64 {
  match side_of(point) {
    :bottom => 540.0 - point.longitude
    :right => 360.0
    :top => 180.0 + point.longitude
    :left => 0.0
  }
}

// The outline of the whole map.
pub fn whole() -> Line {
  origin = Point.in_range(-90.0, -180.0)
  var outline = Line(origin)
  follow(edit outline, origin, 1)
  outline
}

// Carries a line on along the frame. By a pole, a hair can be the map's whole width. So if rounding
// has put the point behind the line's end, the frame is followed backward around that pole.
pub fn follow(edit line: Line, to: Point, laps: Laps) {
  from = line.last()
  (first, last) = (Int(side_of(from)), Int(side_of(to)) + Side.all.size * laps)
  for position in first..last { line.run_to(corner_after(position)) }
  if are_in_one_hemisphere(from, to) {
    for position in reverse last..first { line.run_to(corner_after(position)) }
  }

  line.run_to(to)
}

// The position is a side's, give or take whole laps.
fn corner_after(position: Int) -> Point {
  side = Side.all[position.floor_mod(Side.all.size)]
  Point.in_range(side.end_latitude, side.end_longitude)
}
