// Where a leg meets the date line, which here is the 180th meridian.
import ./bracket
import ./direct_search
import ./integrals
import ./inverse_quick
import ./inverse_search
import ./lanes { quick_width }
import ./quick_trig { eastward_angle, half_turn_angle, half_turn_degrees }
import ./series { Arc }
import ./shape { Shape }
import ./tolerances { max_corner_rounding }
import ./trig { Angle, wrap_degrees }
import ./values { Geodesic, Point, Trip }

// This search runs on the answers of two others, so it has to allow for their tolerance.
const tolerance = 10.0 * integrals.tolerance

// Toward the opposite point, the series' error in a bearing counts for more and more.
const max_radians = 2.5

// A leg that's nearer than this to a meridian meets the line at too fine an angle for the
// iteration.
const min_sin_azimuth = 1e-3

// Most crossings settle in two rounds, and a long leg's in three or four.
const max_rounds = 6

// In degrees. It's 0.001 mm on the Earth.
pub const latitude_tolerance = 1e-11

// The ends have to be on opposite sides, with the date line on the shorter way between them.
// It returns none if a search doesn't converge.
pub fn crossing(shape: Shape, start: Point, end: Point, max_steps: Size) -> Point? {
  latitude = try (iterate(shape, start, end, max_steps) else search(shape, start, end, max_steps))
  Point.if_on_globe(latitude, 180.0)
}

// A point that's on the date line, on whichever edge of the map is nearer to the neighbor.
pub fn edge_beside(neighbor: Point, point: Point) -> Point {
  Point.in_range(point.latitude, if neighbor.longitude < 0.0 { -180.0 } else { 180.0 })
}

pub fn is_on_date_line(point: Point) -> Bool { point.longitude.abs() == 180.0 }

// A region's corner, moved onto the date line if it's only off by rounding.
pub fn snapped(corner: Point) -> Point {
  is_near = 180.0 - corner.longitude.abs() <= max_corner_rounding
  if is_near { edge_beside(corner, corner) } else { corner }
}

// The same place, moved to the map's edge beside its neighbor if it's on the date line.
pub fn on_side_of(point: Point, neighbor: Point) -> Point {
  if is_on_date_line(point) and neighbor.longitude != 0.0 {
    edge_beside(neighbor, point)
  } else {
    point
  }
}

// Vincenty's iteration again, for the arc of the leg that spans the longitude to the line. Each
// round counts as a step. It returns none for a leg that it can't be trusted with.
fn iterate(shape: Shape, start: Point, end: Point, max_steps: Size) -> F64? {
  var block = inverse_quick.Block()
  block.solve(shape, [start; quick_width], [end; quick_width])
  way = try block.settled_way(0)
  max_arc = min(shape.series.max_quick_arc / 2.0, max_radians)
  if not (way.distance < max_arc * shape.polar_radius) { return none }

  // The leg is mirrored so that it runs east.
  latitude = shape.quick_reduced_latitude(start.latitude)
  bearing = eastward_angle(way.start_bearing)
  (east, north) = (latitude.cos * bearing.sin, latitude.cos * bearing.cos)
  if east < min_sin_azimuth { return none }

  gap = 180.0 - start.longitude.abs()
  var shift = shape.flattening * latitude.cos * latitude.cos * gap
  for _ in 0..min(max_steps, max_rounds) {
    turn = half_turn_angle(gap + shift)
    angle = Angle.of_vector(
      latitude.cos * turn.sin,
      bearing.sin * turn.cos + latitude.sin * bearing.cos * turn.sin,
    )

    height = north.mul_add(angle.sin, latitude.sin * angle.cos)
    arc = Arc.between(half_turn_degrees(angle).to_radians(), angle, east, latitude.sin * height)
    error = arc.longitude_shift(shape.series).to_degrees() - shift
    end_north = latitude.sin.mul_add(-angle.sin, north * angle.cos)
    cos_square = east.mul_add(east, end_north * end_north)

    // The error is in longitude, and the leg moves north by this many times as much.
    slope = cos_square.sqrt() * end_north / east
    if (error * slope).abs() <= latitude_tolerance and error.abs() <= latitude_tolerance {
      return shape.quick_latitude(Angle { sin: height, cos: cos_square.sqrt() })
    }

    shift += error / cos_square.mul_add(-shape.flattening, 1.0)
  }

  none
}

// The slow, sure way.
pub fn search(shape: Shape, start: Point, end: Point, max_steps: Size) -> F64? {
  // The lanes' way can miss the end by a fraction of a millimeter, and so might never reach the
  // line.
  :converged(way) = inverse_search.solve(shape, start, end, max_steps) else return none
  fraction = try bracket.find_zero(0.0, 1.0, tolerance, max_steps, fraction => {
    point = point_along(shape, start, way, fraction, max_steps) else return F64.nan()
    past_the_line(shape, start, point)
  })

  point_along(shape, start, way, fraction, max_steps)?.latitude
}

pub fn point_along(
  shape: Shape,
  start: Point,
  way: Geodesic,
  fraction: F64,
  max_steps: Size,
) -> Point? {
  part_way = Trip(start, way.start_bearing, way.distance * fraction) catch _ { return none }
  :converged(arrival) = direct_search.solve(shape, part_way, max_steps) else return none
  arrival.point
}

// About how far a point on the leg is past the date line, in equatorial radii. Unlike its
// longitude, this changes smoothly where the leg passes close to a pole, and it's 0 at the pole
// itself.
fn past_the_line(shape: Shape, start: Point, point: Point) -> F64 {
  degrees = wrap_degrees(point.longitude - start.longitude).abs() - (180.0 - start.longitude.abs())

  // From more than a quarter turn away, the nearest part of the line is the pole.
  shape.reduced_latitude(point.latitude).cos * Angle.of_degrees(degrees.clamp(-90.0, 90.0)).sin
}
