// Regions, which are the ground inside one ring of corners and outside any others.

part of ellipsoid

// A ring's steps are measured this many at a time, so that their ways take little memory.
const steps_per_batch = 1024

// Finds each region's area in square meters and its perimeter. A ring encloses the smaller of its
// two sides, whichever way it runs. Rings aren't checked for crossing, nor holes for lying inside.
pub fn Ellipsoid.measure_regions(self, regions: [Region]) -> List<Solution<Extent>> {
  claim terminates
  claim result.size == regions.size
  claim every i in 0..regions.size {
    if result[i] is :converged(_) { @has_ways(regions[i]) }
  }

  surface = Surface(@shape)
  regions.map(region => match @extent(surface, region) {
    some(extent) => :converged(extent)
    none => :not_converged
  })
}

// A way was found for each leg of each ring.
spec fn Ellipsoid.has_ways(self, region: Region) -> Bool {
  @has_ring_ways(region.outer) and every hole in region.holes { @has_ring_ways(hole) }
}

spec fn Ellipsoid.has_ring_ways(self, corners: [Point]) -> Bool {
  every i in 0..corners.size {
    @has_way(corners[i], corners[if i == corners.size - 1 { 0 } else { i + 1 }])
  }
}

// The way is one that `measure` could give for this pair, in one direction or the other.
spec fn Ellipsoid.has_way(self, from: Point, to: Point) -> Bool {
  any way: Geodesic {
    @is_measured(from, to, :converged(way)) or @is_measured(to, from, :converged(way))
  }
}

fn Ellipsoid.extent(self, surface: Surface, region: Region) -> Extent? {
  claim if result is not none { @has_ways(region) }

  outer = @measure_ring(surface, region.outer, 0) catch _ { return none }
  var steradians = enclosed(outer, region.outer), length = outer.length()
  for i, corners in region.holes {
    hole = @measure_ring(surface, corners, i + 1) catch _ { return none }
    steradians -= enclosed(hole, corners)
    length += hole.length()
  }

  radius = @shape.equatorial_radius
  Extent {
    area: if steradians > 0.0 { steradians * surface.steradian * radius * radius } else { 0.0 },
    perimeter: length * radius,
  }
}

fn enclosed(sums: RingSums, corners: [Point]) -> F64 {
  if rings.has_three_corners(corners) { sums.signed_area().abs() } else { 0.0 }
}

// `number` is only for naming the ring in a failure.
fn Ellipsoid.measure_ring(self, surface: Surface, corners: [Point], number: Size) -> RingSums
    fails Problem {
  claim if succeeds { @has_ring_ways(corners) }

  starts = List.filled_by(corners.size, i => rings.as_measured(rings.leg(corners, i)).0)
  ends = List.filled_by(corners.size, i => rings.as_measured(rings.leg(corners, i)).1)
  var sums = RingSums(corners)
  for i, solution in @measure(starts, ends) {
    (from, to) = rings.leg(corners, i)
    :converged(way) = solution else fail :ring_not_converged(number, i)
    if not sums.add(surface, from, to, way) { fail :ring_not_converged(number, i) }
  }

  sums
}

// Cuts a region into the pieces that it has on a flat map, in no special order. They're fit for
// GeoJSON: each ring ends by repeating its first point, outer rings run counterclockwise, and holes
// clockwise. A piece is closed along the map's edge, top or bottom wherever it reaches them. A
// corner that's within 1e-12 degrees of the date line is taken to be on it.
//
// With a finite `max_spacing`, each leg is first divided as in `add_points`, so that the map's
// straight lines follow it. What runs along the map's edge, top or bottom isn't. The split then
// fails with `too_many_points` if the pieces would have more than `max_points` between them, and
// with `step_too_long` rather than give a step that's more than a millimeter over the spacing.
pub fn Ellipsoid.split_region(
  self,
  region: Region,
  max_spacing: F64 = F64.infinity(),
  max_points: Size = default_max_points,
) -> List<Region> fails Problem {
  claim terminates
  claim if succeeds {
    every piece in result { is_drawable(piece) }
  }

  claim if not (max_spacing > 0.0) { fails :bad_spacing }
  claim if succeeds and max_spacing.is_finite() { result.sum(point_count) <= max_points }
  claim if succeeds and max_spacing.is_finite() {
    every piece in result { @with_full_search().is_spaced(piece, max_spacing) }
  }

  if not (max_spacing > 0.0) { fail :bad_spacing }
  var spacing = Spacing { max_step: max_spacing, room: max_points }
  pieces = @pieces(region, edit spacing)
  if not max_spacing.is_finite() { return pieces }
  if not have_at_most(pieces, max_points) { fail :too_many_points }

  // Rings that cross can be closed straight across the map, and on a huge or very flat globe,
  // rounding can exceed the millimeter.
  globe = @with_full_search()
  for piece in pieces {
    is_fine_enough = globe.keeps_spacing(piece.outer, max_spacing)
      and piece.holes.all(hole => globe.keeps_spacing(hole, max_spacing))
    if not is_fine_enough { fail :step_too_long }
  }

  pieces
}

spec fn Ellipsoid.is_spaced(self, piece: Region, max_spacing: F64) -> Bool {
  @is_ring_spaced(piece.outer, max_spacing)
    and every hole in piece.holes { @is_ring_spaced(hole, max_spacing) }
}

spec fn Ellipsoid.is_ring_spaced(self, ring: [Point], max_spacing: F64) -> Bool {
  every i in 1..ring.size { @is_step_spaced(ring[i - 1], ring[i], max_spacing) }
}

// The step is along the map's edge, top or bottom, or else `measure` could give it a distance
// that's at most a millimeter over the spacing.
spec fn Ellipsoid.is_step_spaced(self, from: Point, to: Point, max_spacing: F64) -> Bool {
  (from.longitude.abs() == 180.0 and to.longitude.abs() == 180.0)
    or (from.latitude.abs() == 90.0 and to.latitude == from.latitude)
    or any way: Geodesic {
      @is_measured(from, to, :converged(way)) and way.distance <= max_spacing + 0.001
    }
}

fn Ellipsoid.keeps_spacing(self, ring: [Point], max_spacing: F64) -> Bool fails Problem {
  claim if succeeds and result { @is_ring_spaced(ring, max_spacing) }

  for first in 1..ring.size by steps_per_batch {
    end = min(first + steps_per_batch, ring.size)
    (starts, ends) = (ring[first - 1..end - 1], ring[first..end])
    for i, solution in @measure(starts, ends) {
      is_short = solution is :converged(way) and way.distance <= max_spacing + max_overshoot
      if not (is_short or is_along_frame(starts[i], ends[i])) { return false }
    }
  }

  true
}

pub spec fn point_count(piece: Region) -> Int {
  piece.outer.size + piece.holes.sum(hole => hole.size)
}

fn have_at_most(pieces: [Region], max_points: Size) -> Bool {
  claim result == (pieces.sum(point_count) <= max_points)

  var count = 0
  for piece in pieces {
    count += piece.outer.size
    for hole in piece.holes {
      if count > max_points { return false }
      count += hole.size
    }

    if count > max_points { return false }
  }

  true
}

// `room` is how many more points may be added.
data Spacing { max_step: F64, room: Size }

fn Ellipsoid.pieces(self, region: Region, edit spacing: Spacing) -> List<Region> fails Problem {
  claim terminates
  claim if succeeds {
    every piece in result { is_drawable(piece) }
  }

  var drawn = @borders(region, edit spacing)
  if drawn.is_empty() { return [] }
  var border = drawn.remove(0).1

  // A ring around both poles and the whole date line is itself a hole on the map.
  var inland_holes = List<Hole>(), notches = List<Border>()
  if border.take_inside_out() is some(outline) { inland_holes.push(Hole { number: 0, outline }) }
  for (number, hole) in take drawn {
    var hole_outlines = (copy hole).close(@shape)
    if borders.reach_both_edges(hole_outlines) {
      notches.push(hole)
    } else {
      for edit outline in hole_outlines { outline.turn() }
      for outline in take hole_outlines { inland_holes.push(Hole { number, outline }) }
    }
  }

  var outlines = List<Line>()
  for outline in take border.close(@shape, notches) {
    if borders.is_inside_out(outline) {
      inland_holes.push(Hole { number: 0, outline })
    } else {
      outlines.push(outline)
    }
  }

  holders = holes.holders(@shape, outlines, inland_holes)

  // A piece with an inside-out ring for a hole could have an outer ring around more than half of
  // the globe, and would be measured by its other side.
  for i, hole in inland_holes {
    if hole.number == 0 and holders[i] is some(n) {
      outlines[n].slit_to(hole.outline, (from, to) => @divide_slit(from, to, spacing))
    }
  }

  var pieces = List<Region>()
  for outline in take outlines { pieces.push(Region(outline.into_ring(true))) }
  for i, hole in take inland_holes {
    if hole.number > 0 and holders[i] is some(n) {
      pieces[n].holes.push(hole.outline.into_ring(false))
    } else if hole.number == 0 and holders[i] is none {
      // It only looked inside out, because it crosses itself by rounding.
      pieces.push(Region(hole.outline.into_ring(true)))
    }
  }

  pieces
}

// Each of the piece's rings ends at its first point, and never jumps across the map.
pub spec fn is_drawable(piece: Region) -> Bool {
  is_closed_ring(piece.outer) and every hole in piece.holes { is_closed_ring(hole) }
}

pub spec fn is_closed_ring(ring: [Point]) -> Bool {
  ring.size > 0
    and ring[0] == ring[ring.size - 1]
    and every i in 1..ring.size { lines.is_step(ring[i - 1], ring[i]) }
}

// The borders of the rings that enclose something, with their numbers. There are none unless the
// outer ring is the first.
fn Ellipsoid.borders(self, region: Region, edit spacing: Spacing) -> List<(Size, Border)>
    fails Problem {
  // If the rings' legs would add too many points, that's found before any are made.
  claim if fails :too_many_points { Divider.new never called and Divider.add_next never called }

  surface = Surface(@shape)
  var plans = List<Plan>(), stuck: (Size, Size)? = none
  for number in 0..=region.holes.size {
    corners = if number == 0 { region.outer[..] } else { region.holes[number - 1][..] }
    found = @plan(surface, corners, number, edit spacing) catch :ring_not_converged(ring, leg) {
      stuck = (ring, leg)
      break
    }

    if take found is some(plan) { plans.push(plan) }
    if plans.is_empty() { break }
  }

  var drawn = List<(Size, Border)>()
  for plan in take plans {
    ring_strands =
      strands.draw(@shape, plan.corners, @divide_ring(plan), plan.number, @max_search_steps)
    drawn.push((plan.number, Border(surface, plan.sums, ring_strands)))
  }

  // This has waited, so that the first ring that doesn't converge is the one that's named.
  if stuck is some((ring, leg)) { fail :ring_not_converged(ring, leg) }
  drawn
}

// A ring that's been measured, and has had its points counted. It has no `legs` without a spacing.
data Plan { number: Size, corners: List<Point>, sums: RingSums, legs: List<Leg> }
  where legs.size <= corners.size

// It's none if the ring encloses nothing.
fn Ellipsoid.plan(
  self,
  surface: Surface,
  given: [Point],
  number: Size,
  edit spacing: Spacing,
) -> Plan? fails Problem {
  corners = given.map(date_line.snapped)
  if not rings.has_three_corners(corners) { return none }
  sums = @measure_ring(surface, corners, number)
  if sums.is_empty() { return none }
  legs = @legs_to_divide(corners, number, edit spacing)
  Plan { number, corners, sums, legs }
}

fn Ellipsoid.legs_to_divide(
  self,
  corners: [Point],
  number: Size,
  edit spacing: Spacing,
) -> List<Leg> fails Problem {
  claim if succeeds { result.size <= corners.size }

  if not spacing.max_step.is_finite() { return [] }

  ends = List.filled_by(corners.size, i => rings.leg(corners, i).1)
  var legs = List<Leg>()
  for i, solution in @measure(corners, ends) {
    (from, to) = (corners[i], ends[i])
    :converged(way) = solution else fail :ring_not_converged(number, i)
    max_step = if strands.is_leg_along_frame(from, to) { F64.infinity() } else { spacing.max_step }
    count = points_to_add(way, max_step, spacing.room) else fail :too_many_points
    spacing.room -= count
    leg = strands.leg_to_divide(@shape, from, to, way, count)
      else fail :ring_not_converged(number, i)
    legs.push(leg)
  }

  legs
}

// The points to add to each leg.
fn Ellipsoid.divide_ring(self, plan: Plan) -> List<List<Point>> fails Problem {
  var divider = Divider(@shape, plan.legs, trips => @destinations(trips))
  var added = List<List<Point>>()
  for i in 0..plan.legs.size {
    var points = List<Point>()
    divider.add_next(edit points) catch :leg_not_converged(_) {
      fail :ring_not_converged(plan.number, i)
    }

    (from, to) = rings.leg(plan.corners, i)
    if strands.is_followed_backward(from, to) { points.reverse() }
    added.push(points)
  }

  added
}

// A slit isn't along the map's edge, so its steps have to keep to the spacing too. No search here
// is known to fail. If one did, it would be blamed on the outer ring's first leg.
fn Ellipsoid.divide_slit(self, from: Point, to: Point, spacing: Spacing) -> List<Point>
    fails Problem {
  if not spacing.max_step.is_finite() { return [] }

  (globe, ends) = (@with_full_search(), [from, to])
  slit = globe.add_points(ends, spacing.max_step, spacing.room) catch :leg_not_converged(_) {
    fail :ring_not_converged(0, 0)
  }

  slit.points[1..slit.points.size - 1].map(point => strands.inland_between(from, point, to))
}

// The same globe, for work that doesn't count against `max_search_steps`.
fn Ellipsoid.with_full_search(self) -> Ellipsoid {
  Ellipsoid { ..self, max_search_steps: full_search.max_steps }
}
