// Draws a ring on a flat map. The map's frame is the date line on either side, and the poles along
// the top and bottom.
//
// The ring is broken wherever it meets the frame, and what lies along the frame is left out. So
// each strand goes from the frame to the frame, and meets it nowhere else. A ring that never meets
// it is one strand, which ends where it began.
import ./date_line { edge_beside, is_on_date_line, on_side_of }
import ./lines { Line }
import ./rings { is_half_a_turn, is_pole_to_pole }
import ./shape { Shape }
import ./values { Point, Problem }

// In degrees. It's 0.01 mm on the Earth.
const max_cut_rounding = 1e-10

pub fn is_on_frame(point: Point) -> Bool { is_on_date_line(point) or point.latitude.abs() == 90.0 }

pub fn is_along_frame(from: Point, to: Point) -> Bool {
  (is_on_date_line(from) and is_on_date_line(to))
    or (from.latitude.abs() == 90.0 and to.latitude == from.latitude)
}

// `number` is only for naming the ring in a failure.
pub fn draw(shape: Shape, corners: [Point], number: Size, max_steps: Size) -> List<Line>
    fails Problem {
  var strands = List<Line>()
  for i in 0..corners.size {
    (from, to) = rings.leg(corners, i)
    if rings.pole_on(from, to) is some(pole) {
      add_meridians(edit strands, from, pole, to)
      continue
    }

    (start, end) = (on_side_of(from, to), on_side_of(to, from))
    if is_along_frame(start, end) { continue }
    if (end.longitude - start.longitude).abs() <= 180.0 {
      add_step(edit strands, start, end)
    } else {
      cut = crossing(shape, start, end, max_steps) else fail :ring_not_converged(number, i)
      add_step(edit strands, start, edge_beside(start, cut))
      add_step(edit strands, edge_beside(end, cut), end)
    }
  }

  // Unless the first corner is on the frame, the last strand carries on into the first.
  if strands.size > 1 and not is_on_frame(strands[0].first()) {
    first = strands.swap_remove(0)
    strands[0].join(first)
  }

  strands
}

// A leg is cut as a route's is. But if two ways could tie, it has to be the one that was measured.
fn crossing(shape: Shape, from: Point, to: Point, max_steps: Size) -> Point? {
  could_tie = to.latitude == -from.latitude
  (start, end) = if could_tie { rings.as_measured((from, to)) } else { (from, to) }
  var latitude = (try date_line.crossing(shape, start, end, max_steps)).latitude

  // Between nearly opposite points, the way is northern unless their latitudes add up to less
  // than 0. If the cut is right beside one end, its rounding mustn't tip the rest of the leg the
  // other way.
  is_southern = from.latitude + to.latitude < 0.0
  for corner in [from, to] {
    tilt = latitude + corner.latitude
    if tilt.abs() < max_cut_rounding and (tilt < 0.0) != is_southern {
      latitude = 0.0 - corner.latitude
      if is_southern { latitude = latitude.nextafter(-90.0) }
    }
  }

  Point.if_on_globe(latitude, 180.0)
}

// A leg that touches a pole goes there along one meridian, and leaves along another.
fn add_meridians(edit strands: List<Line>, from: Point, pole: F64, to: Point) {
  require pole.abs() == 90.0

  if is_pole_to_pole(from, to) and not is_half_a_turn(from, to) {
    middle = values.wrap(from.longitude + rings.gap(from, to) / 2.0)
    add_step(edit strands, Point.in_range(pole, middle), Point.in_range(-pole, middle))
  } else {
    add_step(edit strands, from, Point.in_range(pole, from.longitude))
    add_step(edit strands, Point.in_range(pole, to.longitude), to)
  }
}

fn add_step(edit strands: List<Line>, from: Point, to: Point) {
  proved require lines.is_step(from, to)

  if from == to or is_along_frame(from, to) { return }
  if is_on_frame(from) or strands.last()?.last() != from { strands.push(Line(from)) }
  strands[strands.size - 1].add(to)
}
