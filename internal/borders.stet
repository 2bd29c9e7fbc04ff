// Closes a region's strands into outlines along the map's frame.
import math { pi }
import ./date_line { is_on_date_line }
import ./frame { are_in_one_hemisphere, is_along_frame, is_on_frame, poles_ahead }
import ./lines { Line }
import ./links { link }
import ./rings { RingSums }
import ./shape { Shape }
import ./tolerances { hair, max_meridian_rounding }
import ./triangles { Surface }
import ./values { Point }

// The strands that have some ground on their left. `layers_at_origin` counts how many times that
// ground covers the frame's origin. It's 0 or 1, give or take any rings that overlap there.
pub data Border { strands: List<Line>, layers_at_origin: Int }

// The border of the side that a ring encloses, given the ring as it was measured and drawn.
pub fn Border.new(surface: Surface, sums: RingSums, take strands: List<Line>) -> Border {
  is_turned = not sums.encloses_left(surface)

  // The area is what the ground has of the map's top and bottom, less what's under the strands.
  // Covering the origin adds all of both, which is a whole globe, so rounding can't sway this.
  var at_poles = 0.0
  for edit strand in strands {
    if is_turned { strand.turn() }
    at_poles += poles_ahead(strand.last()) - poles_ahead(strand.first())
  }

  under = if is_turned { -sums.under } else { sums.under }
  globes = (sums.signed_area().abs() + under - at_poles.to_radians()) / (4.0 * pi)
  Border { strands, layers_at_origin: globes.round().to_int_clamped() }
}

// Removes a ring that holds both poles and the whole date line. It never meets the frame, and its
// ground is outside it on the map.
pub fn Border.take_ring_around_frame(edit self) -> Line? {
  if @layers_at_origin > 0 and @strands.all(strand => not is_on_frame(strand.first())) {
    @strands.pop()
  } else {
    none
  }
}

// Ground that crosses the date line has outlines that reach both of the map's edges.
pub fn reach_both_edges(outlines: [Line]) -> Bool {
  [180.0, -180.0].all(edge => {
    outlines.any(outline => outline.points.any(point => point.longitude == edge))
  })
}

// Whether an outline only meets the frame to follow it backward, once at a pole or once at each. If
// it crossed another ring there by rounding, it's around ground that's left out.
pub fn only_runs_backward(outline: Line) -> Bool {
  var north = 0.0, south = 0.0, other_steps: Size = 0
  for i in 1..outline.points.size {
    (from, to) = (outline.points[i - 1], outline.points[i])
    if not is_on_frame(from) { continue }
    if not (is_along_frame(from, to) and are_in_one_hemisphere(from, to)) {
      other_steps += 1
    } else if from.latitude > 0.0 {
      north += to.longitude - from.longitude
    } else {
      south += from.longitude - to.longitude
    }
  }

  backward_count = [north, south].count(degrees => degrees > max_meridian_rounding)
  backward_count > 0 and backward_count == other_steps
}

// The outlines of the ground, with the ground on their left. The ground inside `notches` is taken
// away first, which leaves a notch wherever one of those meets the frame.
pub fn Border.close(take self, shape: Shape, take notches: List<Border> = []) -> List<Line> {
  layers = i128(@layers_at_origin) - notches.sum(notch => i128(notch.layers_at_origin))
  for notch in take notches {
    var strands = take notch.strands
    for edit strand in strands { strand.turn() }
    @strands.append(strands)
  }

  var closed = List<Line>(), open = List<Line>()
  for strand in take @strands {
    if is_on_frame(strand.first()) { open.push(strand) } else { closed.push(strand) }
  }

  if open.is_empty() {
    if layers > 0 { closed.push(frame.whole()) }
    return closed
  }

  links = link(shape, open, layers)
  var is_used = List.filled(open.size, false)
  for first in 0..open.size {
    if is_used[first] { continue }

    var outline = Line(open[first].first()), at = first
    while not is_used[at] {
      decreases is_used.count(used => not used)

      is_used[at] = true
      outline.join(open[at])
      frame.follow(edit outline, open[links[at].next].first(), links[at].laps)
      at = links[at].next
    }

    if outline.points.size == 3 { widen(edit outline) }
    if outline.points.size > 3 { closed.push(outline) }
  }

  closed
}

// A corner that's barely across the date line can have both of its legs cut at the same point. To
// be kept, it needs an outline with a third.
fn widen(edit outline: Line) {
  require outline.points.size == 3

  cut = outline.first()
  if not is_on_date_line(cut) { return }

  var wider = Line(cut)
  wider.run_to(outline.points[1])
  wider.run_to(Point.in_range(cut.latitude - hair.copysign(cut.latitude), cut.longitude))
  wider.run_to(cut)
  outline = wider
}
