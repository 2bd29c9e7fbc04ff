// Closes a region's strands into rings along the map's frame.
//
// The ground is on a strand's left. So from where one strand ends, the ring follows the frame
// counterclockwise to where the next begins. Ends and beginnings take turns around the frame, but
// rounding can swap two that are a hair apart, and the next beginning is then a whole lap away. So
// they're sorted separately and paired off by rank, and the area says where the pairing starts.
import math { pi }
import ./date_line { is_on_date_line }
import ./lines { Line }
import ./rings { Ring }
import ./strands { is_on_frame }
import ./triangles { Surface }
import ./values { Point }

// The frame's sides are the bottom, the right, the top and the left. This is where each one ends.
const corners = [(-90.0, 180.0), (90.0, 180.0), (90.0, -180.0), (-90.0, -180.0)]

// In degrees. It's 0.00001 mm on the Earth.
const hair = 1e-13

// The strands that have some ground on their left. `cover` is 1 if that ground reaches the map's
// bottom left corner, and otherwise 0.
pub data Border { strands: List<Line>, cover: F64 }

// The border of the side that a ring encloses, given the ring as it was measured and drawn.
pub fn Border.new(surface: Surface, ring: Ring, take strands: List<Line>) -> Border {
  is_turned = not ring.encloses_left(surface)

  // The area is what the ground has of the map's top and bottom, less what's under the strands.
  // Covering the corner adds all of both, which is a whole globe, so rounding can't sway this.
  var at_poles = 0.0
  for edit strand in strands {
    if is_turned { strand.turn() }
    at_poles += poles_ahead(strand.last()) - poles_ahead(strand.first())
  }

  under = if is_turned { -ring.under } else { ring.under }
  globes = (ring.signed_area().abs() + under - at_poles.to_radians()) / (4.0 * pi)
  Border { strands, cover: globes.round() }
}

// Removes a ring that never meets the frame, if the ground is outside it on the map.
pub fn Border.take_inside_out(edit self) -> Line? {
  if @cover > 0.0 and @strands.all(strand => not is_on_frame(strand.first())) {
    @strands.pop()
  } else {
    none
  }
}

// Takes a hole's ground away, which leaves a notch wherever the hole meets the frame.
pub fn Border.take_away(edit self, take hole: Border) {
  @cover -= hole.cover
  for edit strand in hole.strands { strand.turn() }
  @strands.append(take hole.strands)
}

// Ground that crosses the date line has rings that reach both of the map's edges.
pub fn reach_both_edges(outlines: [Line]) -> Bool {
  [180.0, -180.0].all(edge => {
    outlines.any(outline => outline.points.any(point => point.longitude == edge))
  })
}

fn side_of(point: Point) -> Int {
  if is_on_date_line(point) {
    if point.longitude > 0.0 { 1 } else { 3 }
  } else {
    if point.latitude < 0.0 { 0 } else { 2 }
  }
}

// The degrees of the map's bottom and top that the frame still has after this point.
fn poles_ahead(point: Point) -> F64 {
  [540.0 - point.longitude, 360.0, 180.0 + point.longitude, 0.0][side_of(point)]
}

// How far around the frame a strand meets it. Strands that meet it at the same point go by which
// way they lean, toward their next point inland.
fn place(point: Point, inland: Point) -> (Int, F64, F64) {
  side = side_of(point)
  lean = (inland.latitude - point.latitude) / (point.longitude - inland.longitude)
  match side {
    0 => (side, point.longitude, 0.0)
    1 => (side, point.latitude, lean)
    2 => (side, -point.longitude, 0.0)
    else => (side, -point.latitude, lean)
  }
}

// The rings around the ground, with the ground on their left. Each ends where it began.
pub fn Border.close(take self) -> List<Line> {
  var closed = List<Line>(), open = List<Line>()
  for strand in take @strands {
    if is_on_frame(strand.first()) { open.push(strand) } else { closed.push(strand) }
  }

  if open.is_empty() and @cover > 0.0 {
    var frame = Line(Point.in_range(-90.0, -180.0))
    follow_frame(edit frame, Point.in_range(-90.0, -180.0), true)
    closed.push(frame)
  }

  links = link(open, @cover > 0.0)
  var is_used = List.filled(open.size, false)
  for first in 0..open.size {
    if is_used[first] { continue }

    var ring = Line(open[first].first()), at = first
    while not is_used[at] {
      decreases is_used.count(used => not used)

      is_used[at] = true
      ring.join(open[at])
      follow_frame(edit ring, open[links[at].next].first(), links[at].passes_start)
      at = links[at].next
    }

    if ring.points.size == 3 { widen(edit ring) }
    if ring.points.size > 3 { closed.push(ring) }
  }

  closed
}

// The strand that follows another, and whether the way there passes the bottom left corner.
data Link { next: Size, passes_start: Bool }

fn link(strands: [Line], is_covered: Bool) -> List<Link> {
  claim result.size == strands.size and result.all(link => link.next < strands.size)

  ends = List.filled_by(strands.size, i => i).sorted_by(i => {
    place(strands[i].last(), strands[i].points[max(strands[i].points.size - 2, 0)])
  })

  starts = List.filled_by(strands.size, i => i).sorted_by(i => {
    place(strands[i].first(), strands[i].points[min(strands[i].points.size - 1, 1)])
  })

  var links = List.filled(strands.size, Link { next: 0, passes_start: false })
  for rank, i in ends {
    next = if is_covered { rank + 1 } else { rank }
    links[i] = Link { next: starts[next % starts.size], passes_start: next == starts.size }
  }

  links
}

fn follow_frame(edit ring: Line, to: Point, passes_start: Bool) {
  for side in side_of(ring.last())..side_of(to) + (if passes_start { 4 } else { 0 }) {
    ring.run_to(Point.in_range(corners[side % 4].0, corners[side % 4].1))
  }

  ring.run_to(to)
}

// A corner that's barely across the date line can have both of its legs cut at the same point. To
// be kept, it needs a ring with a third.
fn widen(edit ring: Line) {
  require ring.points.size == 3

  cut = ring.first()
  if not is_on_date_line(cut) { return }

  var wider = Line(cut)
  wider.run_to(ring.points[1])
  wider.run_to(Point.in_range(cut.latitude - hair.copysign(cut.latitude), cut.longitude))
  wider.run_to(cut)
  ring = wider
}
