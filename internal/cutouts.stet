// Finds which of a region's outlines holds each cutout.
//
// A point is inside an outline if an odd number of its steps pass to the north. A step is the
// shortest way and not the map's straight line, since a cutout can lie between the two.
//
// A cutout is tried at a point on its side. If an outline shares that side, only rounding would
// decide, so the cutout is tried again at a point that's well inside it, which takes longer to
// find.
import ./frame { is_along_frame }
import ./full_search
import ./interior
import ./lines { Line }
import ./rings { degrees_from_north }
import ./shape { Shape }
import ./tolerances { blur, safe_depth }
import ./values { Point, Problem }

// Rings may touch, most likely at a corner or halfway along a leg. So a cutout is tried this far
// along.
const probe_fraction = 0.381966

// An outline around ground that's left out. It comes from the hole with that number, or else from
// an outline of the region's own ground that's inside out on the map.
pub data Cutout { kind: Kind, outline: Line }

pub type Kind = hole(Size) | inside_out

// No search here is known to fail. If one did, it would be blamed on a ring's first leg.
fn Cutout.problem(self) -> Problem {
  match @kind {
    :hole(number) => :ring_not_converged(number, 0)
    :inside_out => :ring_not_converged(0, 0)
  }
}

data Probe { cutout: Size, point: Point }

// For each cutout, the index of the outline that holds it, if one does.
pub fn holders(shape: Shape, outlines: [Line], cutouts: [Cutout]) -> List<Size?> fails Problem {
  claim if succeeds {
    result.size == cutouts.size and are_below(result, outlines.size)
  }

  if outlines.size == 1 { return List.filled(cutouts.size, some(0)) }

  var on_sides = List<Probe>(), is_sure = List.filled(cutouts.size, false)
  for i, cutout in cutouts {
    point = point_on(shape, cutout.outline.points) else continue
    on_sides.push(Probe { cutout: i, point })
    is_sure[i] = true
  }

  var found: List<Size?> = List.filled(cutouts.size, none), inside = List<Probe>()
  locate(shape, outlines, cutouts, on_sides, edit found, edit is_sure)
  for i, cutout in cutouts {
    if is_sure[i] { continue }
    point = interior.point_in(shape, cutout.outline) else fail cutout.problem()
    inside.push(Probe { cutout: i, point })
    found[i] = none
  }

  if not inside.is_empty() {
    locate(shape, outlines, cutouts, inside, edit found, edit is_sure)
  }

  found
}

// Fills in the holders of the probes' cutouts, and clears `is_sure` where a probe is by an outline.
fn locate(
  shape: Shape,
  outlines: [Line],
  cutouts: [Cutout],
  take probes: List<Probe>,
  edit found: [Size?],
  edit is_sure: [Bool],
) fails Problem {
  proved require found.size == cutouts.size,
    is_sure.size == cutouts.size,
    are_below(found, outlines.size)
  proved require probes.all(probe => probe.cutout < cutouts.size)
  claim if succeeds { are_below(found, outlines.size) }

  probes.sort_by(probe => probe.point.longitude)
  for n, outline in outlines {
    for i in 1..outline.points.size {
      (from, to) = (outline.points[i - 1], outline.points[i])
      (west, east) = (min(from.longitude, to.longitude), max(from.longitude, to.longitude))
      for probe in probes[probes.partition_point(each => each.point.longitude < west)..] {
        if probe.point.longitude >= east { break }
        north = clearance(shape, from, to, probe.point) else fail cutouts[probe.cutout].problem()
        if north.abs() < safe_depth(shape) { is_sure[probe.cutout] = false }

        // Each step to the north takes the cutout in or out, unless an earlier outline holds it.
        if north > 0.0 and found[probe.cutout] is none {
          found[probe.cutout] = n
        } else if north > 0.0 and found[probe.cutout] == n {
          found[probe.cutout] = none
        }
      }
    }
  }
}

pub spec fn are_below(indexes: [Size?], limit: Int) -> Bool {
  every i in 0..indexes.size {
    if indexes[i] is some(n) { n < limit }
  }
}

// A point on a ring's widest step that isn't along the frame. It's none if the step is all but
// a meridian there, since an outline could then share it without passing north or south.
fn point_on(shape: Shape, ring: [Point]) -> Point? {
  steps = List.filled_by(ring.size, i => rings.as_measured(rings.leg(ring, i)))
  (start, end) = try steps.max_by(((from, to)) => {
    (from != to and not is_along_frame(from, to), (to.longitude - from.longitude).abs())
  })

  point = try full_search.point_between(shape, start, end, probe_fraction)
  width = min(rings.gap(start, point).abs(), rings.gap(point, end).abs())
  if width < blur(shape) { none } else { point }
}

// Roughly the degrees by which a step misses a point. They're positive if it passes to the north.
// The step has to span the point's longitude.
fn clearance(shape: Shape, from: Point, to: Point, point: Point) -> F64? {
  if is_along_frame(from, to) { return from.latitude }

  // No way strays this far from its ends' latitudes.
  reach = (to.longitude - from.longitude).abs() / (shape.axis_ratio * shape.axis_ratio)
  (south, north) = (min(from.latitude, to.latitude), max(from.latitude, to.latitude))
  if point.latitude < south - reach { return south - point.latitude }
  if point.latitude > north + reach { return north - point.latitude }

  // Shortest ways from the same start never cross, so the one that sets out more northerly stays
  // so.
  (start, end) = rings.as_measured((from, to))
  step = try full_search.way(shape, start, end)
  aside = try full_search.way(shape, start, point)
  angle = degrees_from_north(aside.start_bearing) - degrees_from_north(step.start_bearing)
  angle * (aside.distance / shape.equatorial_radius)
}
