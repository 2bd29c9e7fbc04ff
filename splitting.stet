// Splits a region into the pieces that it has on a flat map. The stages are these, and apart from
// spacing.stet, the modules that they name are in internal/.
//
// 1. Plan. Each ring is measured, which tells the side that it encloses. With a spacing, the points
//    that its legs will get are counted (spacing.stet).
// 2. Draw. Each ring is broken into strands where it meets the map's frame (strands, frame). A
//    strand is a Line, which never jumps across the map (lines). One ring's strands, turned to have
//    its ground on their left, are a Border (borders).
// 3. Lay out. A border is closed into outlines, which are Lines that end where they began, by going
//    along the frame from each strand to the next (links). A hole that crosses the date line is
//    closed with the outer ring, and leaves notches. Any other hole becomes a cutout, and so does
//    an outline that's inside out (layout).
// 4. Assemble. Each cutout goes to the outline that holds it (cutouts), which may take a point
//    that's well inside it (interior). There it's a hole, or if it's inside out, it's joined on by
//    a slit.
// 5. Wind. The outlines become rings that run the way that GeoJSON has them.
//
// With a spacing, the pieces are then checked against it. What each stage puts down to rounding is
// in tolerances.stet.

part of ellipsoid

// Cuts a region into the pieces that it has on a flat map, in no special order. They're fit for
// GeoJSON: each ring ends by repeating its first point, outer rings run counterclockwise, and holes
// clockwise. A piece is closed along the map's edge, top or bottom wherever it reaches them. A
// corner that's within 1e-12 degrees of the date line is taken to be on it.
//
// With a finite `max_spacing`, each leg is first divided as in `add_points`, so that the map's
// straight lines follow it. What runs along the map's edge, top or bottom isn't. The split then
// fails with `too_many_points` if the pieces would have more than `max_points` between them, and
// with `step_too_long` rather than give a step that's more than a millimeter over the spacing.
pub fn Ellipsoid.split_region(
  self,
  region: Region,
  max_spacing: F64 = F64.infinity(),
  max_points: Size = default_max_points,
) -> List<Region> fails Problem {
  claim terminates
  claim if succeeds {
    every piece in result { is_drawable(piece) }
  }

  claim if not (max_spacing > 0.0) { fails :bad_spacing }
  claim if succeeds and max_spacing.is_finite() { result.sum(point_count) <= max_points }
  claim if succeeds and max_spacing.is_finite() {
    every piece in result { @with_full_search().is_spaced(piece, max_spacing) }
  }

  if not (max_spacing > 0.0) { fail :bad_spacing }
  if not max_spacing.is_finite() { return @pieces(region, none) }

  pieces = @pieces(region, Spacing { max_step: max_spacing, room: max_points })
  if not have_at_most(pieces, max_points) { fail :too_many_points }
  @with_full_search().check_steps(pieces, max_spacing)
  pieces
}

fn Ellipsoid.pieces(self, region: Region, take spacing: Spacing?) -> List<Region> fails Problem {
  claim terminates
  claim if succeeds {
    every piece in result { is_drawable(piece) }
  }

  drawn = @borders(region, edit spacing) else return []
  layout = Layout(@shape, take drawn.outer, take drawn.holes)
  pieces = layout.assemble(@shape, (from, to) => {
    if spacing is some(given) { @divide_slit(from, to, given) } else { [] }
  })

  var regions = List<Region>()
  for piece in take pieces { regions.push(wind_rings(piece)) }
  regions
}

// The outer ring runs counterclockwise, and the holes clockwise.
fn wind_rings(take piece: Piece) -> Region {
  claim is_drawable(result)

  var holes = List<List<Point>>()
  for hole in take piece.holes { holes.push(hole.into_ring(false)) }
  Region((take piece.outline).into_ring(true), holes)
}

// Each of the piece's rings ends at its first point, and never jumps across the map.
pub spec fn is_drawable(piece: Region) -> Bool {
  is_closed_ring(piece.outer) and every hole in piece.holes { is_closed_ring(hole) }
}

pub spec fn is_closed_ring(ring: [Point]) -> Bool {
  ring.size > 0
    and ring[0] == ring[ring.size - 1]
    and every i in 1..ring.size { lines.is_step(ring[i - 1], ring[i]) }
}

// Each hole comes with its ring's number. One that encloses nothing is left out.
data Borders { outer: Border, holes: List<(Size, Border)> }

// It's none if the outer ring encloses nothing.
fn Ellipsoid.borders(self, region: Region, edit spacing: Spacing?) -> Borders? fails Problem {
  // If the rings' legs would add too many points, that's found before any are made.
  claim if fails :too_many_points { Divider.new never called and Divider.add_next never called }

  surface = Surface(@shape)
  var plans = @plan_rings(surface, region, edit spacing)
  if plans.is_empty() { return none }

  outer = @draw_ring(surface, plans.remove(0)).1
  var holes = List<(Size, Border)>()
  for plan in take plans { holes.push(@draw_ring(surface, plan)) }
  Borders { outer, holes }
}

// A ring that doesn't converge keeps its place among the plans. An earlier ring may yet fail when
// it's drawn, and it's the first that has to be named.
type Plan = measured(MeasuredRing) | not_converged(Size, Size)

// With a spacing, `legs` says how many points each leg gets.
data MeasuredRing { number: Size, corners: List<Point>, sums: RingSums, legs: List<Leg>? }
  where legs is not some(all) or all.size == corners.size

// The plans for the rings that enclose something, up to the first that doesn't converge. If the
// outer ring encloses nothing, its holes aren't looked at.
fn Ellipsoid.plan_rings(
  self,
  surface: Surface,
  region: Region,
  edit spacing: Spacing?,
) -> List<Plan> fails Problem {
  var plans = List<Plan>()
  for number in 0..=region.holes.size {
    corners = if number == 0 { region.outer[..] } else { region.holes[number - 1][..] }
    found = @plan_ring(surface, corners, number, edit spacing) catch :ring_not_converged(_, leg) {
      plans.push(:not_converged(number, leg))
      break
    }

    if take found is some(ring) { plans.push(:measured(ring)) } else if number == 0 { break }
  }

  plans
}

// It's none if the ring encloses nothing.
fn Ellipsoid.plan_ring(
  self,
  surface: Surface,
  ring: [Point],
  number: Size,
  edit spacing: Spacing?,
) -> MeasuredRing? fails Problem {
  corners = ring.map(date_line.snapped)
  if not rings.has_three_corners(corners) { return none }
  sums = @measure_ring(surface, corners, number)
  if sums.is_empty() { return none }
  var legs: List<Leg>? = none
  if edit spacing is some(given) { legs = @legs_to_divide(corners, number, edit given) }
  MeasuredRing { number, corners, sums, legs }
}

// Returns the ring's number and its border.
fn Ellipsoid.draw_ring(self, surface: Surface, plan: Plan) -> (Size, Border) fails Problem {
  claim never fails :too_many_points

  match plan {
    :measured(ring) => {
      added = if ring.legs is some(legs) {
        some(@divide_ring(ring.corners, legs, ring.number))
      } else {
        none
      }

      drawn = strands.draw(@shape, ring.corners, added, ring.number, @max_search_steps)
      (ring.number, Border(surface, ring.sums, drawn))
    }
    :not_converged(number, leg) => fail :ring_not_converged(number, leg)
  }
}
