// Finds which of a region's pieces holds each hole.
//
// A point is inside an outline if an odd number of its steps pass to the north. A step is the
// shortest way and not the map's straight line, since a hole can lie between the two.
import ./date_line
import ./inverse_search
import ./lines { Line }
import ./rings { patient_steps }
import ./shape { Shape }
import ./strands { is_along_frame }
import ./values { Point, Problem }

// Rings may touch, most likely at a corner or halfway along a leg. So a hole is tried this far
// along.
const probe_fraction = 0.381966

// `number` is its ring's.
pub data Hole { number: Size, outline: Line }

data Probe { hole: Size, point: Point }

// For each hole, the index of the outline that holds it, if one does. No search here is known to
// fail. If one did, it would be blamed on the hole's first leg.
pub fn holders(shape: Shape, outlines: [Line], holes: [Hole]) -> List<Size?> fails Problem {
  claim if succeeds {
    result.size == holes.size and are_below(result, outlines.size)
  }

  if outlines.size == 1 { return List.filled(holes.size, some(0)) }

  var probes = List<Probe>()
  for i, hole in holes {
    invariant probes.all(probe => probe.hole < holes.size)

    point = point_on(shape, hole.outline.points) else fail :ring_not_converged(hole.number, 0)
    probes.push(Probe { hole: i, point })
  }

  probes.sort_by(probe => probe.point.longitude)
  prove probes.all(probe => probe.hole < holes.size)
  var found: List<Size?> = List.filled(holes.size, none)
  for n, outline in outlines {
    invariant found.size == holes.size and are_below(found, outlines.size)

    for i in 1..outline.points.size {
      invariant found.size == holes.size and are_below(found, outlines.size)

      (from, to) = (outline.points[i - 1], outline.points[i])
      (west, east) = (min(from.longitude, to.longitude), max(from.longitude, to.longitude))
      for probe in probes[probes.partition_point(each => each.point.longitude < west)..] {
        invariant found.size == holes.size and are_below(found, outlines.size)

        if probe.point.longitude >= east { break }
        is_north = passes_north_of(shape, from, to, probe.point)
          else fail :ring_not_converged(holes[probe.hole].number, 0)

        // Each step to the north takes the hole in or out, unless an earlier outline holds it.
        if is_north and found[probe.hole] is none {
          found[probe.hole] = n
        } else if is_north and found[probe.hole] == n {
          found[probe.hole] = none
        }
      }
    }
  }

  found
}

pub spec fn are_below(indexes: [Size?], limit: Int) -> Bool {
  every i in 0..indexes.size {
    if indexes[i] is some(n) { n < limit }
  }
}

// A point on a ring's widest step that isn't along the frame.
fn point_on(shape: Shape, ring: [Point]) -> Point? {
  steps = List.filled_by(ring.size, i => rings.as_measured(rings.leg(ring, i)))
  (start, end) = try steps.max_by(((from, to)) => {
    (from != to and not is_along_frame(from, to), (to.longitude - from.longitude).abs())
  })

  :converged(way) = inverse_search.solve(shape, start, end, patient_steps) else return none
  date_line.point_along(shape, start, way, probe_fraction, patient_steps)
}

// The step has to span the point's longitude.
fn passes_north_of(shape: Shape, from: Point, to: Point, point: Point) -> Bool? {
  if is_along_frame(from, to) { return from.latitude > 0.0 }

  // No way strays this far from its ends' latitudes.
  reach = (to.longitude - from.longitude).abs() / (shape.axis_ratio * shape.axis_ratio)
  if point.latitude < min(from.latitude, to.latitude) - reach { return true }
  if point.latitude > max(from.latitude, to.latitude) + reach { return false }

  // Shortest ways from the same start never cross, so the one that sets out more northerly stays
  // so.
  (start, end) = rings.as_measured((from, to))
  (try degrees_from_north(shape, start, end)) < (try degrees_from_north(shape, start, point))
}

fn degrees_from_north(shape: Shape, start: Point, end: Point) -> F64? {
  :converged(way) = inverse_search.solve(shape, start, end, patient_steps) else return none
  min(way.start_bearing, 360.0 - way.start_bearing)
}
