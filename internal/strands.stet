// Draws a ring on a flat map, as strands.
//
// The ring is broken wherever it meets the map's frame, and what lies along that is left out. So
// each strand goes from the frame to the frame, and meets it nowhere else. A ring that never meets
// it is one strand, which ends where it began.
import ./date_line { edge_beside, is_on_date_line, on_side_of }
import ./frame { is_along_frame, is_on_frame }
import ./full_search
import ./lines { Line }
import ./rings { gap, is_half_a_turn, is_pole_to_pole }
import ./shape { Shape }
import ./tolerances { max_cut_rounding, min_clearance }
import ./tracing { Leg }
import ./values { Geodesic, Point, Problem }

// The last floats before the frame.
const max_inland_latitude = 89.99999999999999
const max_inland_longitude = 179.99999999999997

// Whether all of a leg is left out.
pub fn is_leg_along_frame(from: Point, to: Point) -> Bool {
  pole = rings.pole_on(from, to) else return is_along_frame(from, to)
  (start, end) = on_meridians(from, to)
  [start, end].all(point => point.latitude == pole or is_on_date_line(point))
}

// If two ways could tie, a leg is followed in the direction that it was measured in.
pub fn is_followed_backward(from: Point, to: Point) -> Bool {
  to.latitude == -from.latitude
    and rings.pole_on(from, to) is none
    and rings.is_measured_backward(from, to)
}

// A leg to add `count` points to, given the way that it has as a route. They have to be on the way
// that's cut and measured, or else the pieces would gain or lose ground.
pub fn leg_to_divide(shape: Shape, from: Point, to: Point, way: Geodesic, count: Size) -> Leg? {
  is_backward = is_followed_backward(from, to)
  is_long = way.distance > rings.max_lane_length * shape.equatorial_radius
  if count == 0 or not (is_backward or is_long) { return Leg(from, to, way, count) }
  (start, end) = if is_backward { (to, from) } else { (from, to) }
  Leg(start, end, try full_search.way(shape, start, end), count)
}

// With a spacing, `added` has the points that divide each leg into equal steps.
// `number` is only for naming the ring in a failure.
pub fn draw(
  shape: Shape,
  corners: [Point],
  added: List<List<Point>>?,
  number: Size,
  max_steps: Size,
) -> List<Line> fails Problem {
  proved require added is not some(by_leg) or by_leg.size == corners.size

  var strands = List<Line>()
  for i in 0..corners.size {
    (from, to) = rings.leg(corners, i)
    between = if added is some(by_leg) { by_leg[i][..] } else { [] }
    if rings.pole_on(from, to) is some(pole) {
      (start, end) = on_meridians(from, to)
      (reaching, leaving) =
        (Point.in_range(pole, start.longitude), Point.in_range(pole, end.longitude))
      (before, after) =
        parted(shape, start, between, end, reaching) else fail :ring_not_converged(number, i)
      add_step(edit strands, start, before, reaching)
      add_step(edit strands, leaving, after, end)
      continue
    }

    (start, end) = (on_side_of(from, to), on_side_of(to, from))
    if is_along_frame(start, end) { continue }
    if (end.longitude - start.longitude).abs() <= 180.0 {
      add_step(edit strands, start, between, end)
    } else {
      cut = crossing(shape, start, end, max_steps) else fail :ring_not_converged(number, i)
      (before, after) =
        parted(shape, start, between, end, cut) else fail :ring_not_converged(number, i)
      add_step(edit strands, start, before, edge_beside(start, cut))
      add_step(edit strands, edge_beside(end, cut), after, end)
    }
  }

  // Unless the first corner is on the frame, the last strand carries on into the first.
  if strands.size > 1 and not is_on_frame(strands[0].first()) {
    first = strands.swap_remove(0)
    strands[0].join(first)
  }

  strands
}

// A leg is cut as a route's is. But if two ways could tie, it has to be the one that was measured.
fn crossing(shape: Shape, from: Point, to: Point, max_steps: Size) -> Point? {
  (start, end) = if is_followed_backward(from, to) { (to, from) } else { (from, to) }
  var latitude = (try date_line.crossing(shape, start, end, max_steps)).latitude

  // Between nearly opposite points, the way is northern unless their latitudes add up to less
  // than 0. If the cut is right beside one end, its rounding mustn't tip the rest of the leg the
  // other way.
  is_southern = from.latitude + to.latitude < 0.0
  for corner in [from, to] {
    tilt = latitude + corner.latitude
    if tilt.abs() < max_cut_rounding and (tilt < 0.0) != is_southern {
      latitude = 0.0 - corner.latitude
      if is_southern { latitude = latitude.nextafter(-90.0) }
    }
  }

  Point.if_on_globe(latitude, 180.0)
}

// A leg that touches a pole goes there along one meridian, and leaves along another. These are its
// ends, on those meridians.
fn on_meridians(from: Point, to: Point) -> (Point, Point) {
  if not is_pole_to_pole(from, to) or is_half_a_turn(from, to) { return (from, to) }
  middle = values.wrap(from.longitude + gap(from, to) / 2.0)
  (Point.in_range(from.latitude, middle), Point.in_range(to.latitude, middle))
}

// A leg's added points before a cut or a pole, and those after it. This goes by their distances,
// since along a leg that hugs the date line, their longitudes are mostly rounding.
fn parted(shape: Shape, from: Point, added: [Point], to: Point, cut: Point) -> ([Point], [Point])? {
  if added.is_empty() { return (added, added) }
  before = try full_search.way(shape, from, cut)
  after = try full_search.way(shape, cut, to)
  step = (before.distance + after.distance) / F64(added.size + 1)
  count_before = ((before.distance - min_clearance) / step).floor().to_int_clamped(0, added.size)
  count_after = ((after.distance - min_clearance) / step).floor().to_int_clamped(0, added.size)
  (added.first_items(count_before), added.last_items(count_after))
}

fn add_step(edit strands: List<Line>, from: Point, added: [Point], to: Point) {
  proved require lines.is_step(from, to)

  if from == to or is_along_frame(from, to) { return }
  if is_on_frame(from) or strands.last()?.last() != from { strands.push(Line(from)) }
  edit strand = strands[strands.size - 1]
  for point in added { strand.run_to(inland_between(from, point, to)) }
  strand.run_to(to)
}

// A way stays between its ends' longitudes, and only meets the frame there. Rounding can put an
// added point outside them or on the frame, where it would break its strand, so it's moved back.
pub fn inland_between(from: Point, point: Point, to: Point) -> Point {
  (west, east) = (min(from.longitude, to.longitude), max(from.longitude, to.longitude))
  nearer = if gap(point, from).abs() < gap(point, to).abs() { from } else { to }
  longitude = if west <= point.longitude <= east { point.longitude } else { nearer.longitude }
  Point.in_range(
    point.latitude.clamp(-max_inland_latitude, max_inland_latitude),
    longitude.clamp(-max_inland_longitude, max_inland_longitude),
  )
}
