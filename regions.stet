// Regions, which are the ground inside one ring of corners and outside any others.

part of ellipsoid

// Finds each region's area in square meters and its perimeter. A ring encloses the smaller of its
// two sides, whichever way it runs. Rings aren't checked for crossing, nor holes for lying inside.
pub fn Ellipsoid.measure_regions(self, regions: [Region]) -> List<Solution<Extent>> {
  claim terminates
  claim result.size == regions.size

  surface = Surface(@shape)
  regions.map(region => match @extent(surface, region) {
    some(extent) => :converged(extent)
    none => :not_converged
  })
}

fn Ellipsoid.extent(self, surface: Surface, region: Region) -> Extent? {
  outer = @measure_ring(surface, region.outer, 0) catch _ { return none }
  var steradians = enclosed(outer, region.outer), length = outer.length()
  for i, corners in region.holes {
    hole = @measure_ring(surface, corners, i + 1) catch _ { return none }
    steradians -= enclosed(hole, corners)
    length += hole.length()
  }

  radius = @shape.equatorial_radius
  Extent {
    area: if steradians > 0.0 { steradians * surface.steradian * radius * radius } else { 0.0 },
    perimeter: length * radius,
  }
}

fn enclosed(ring: Ring, corners: [Point]) -> F64 {
  if rings.has_three_corners(corners) { ring.signed_area().abs() } else { 0.0 }
}

// `number` is only for naming the ring in a failure.
fn Ellipsoid.measure_ring(self, surface: Surface, corners: [Point], number: Size) -> Ring
    fails Problem {
  starts = List.filled_by(corners.size, i => rings.as_measured(rings.leg(corners, i)).0)
  ends = List.filled_by(corners.size, i => rings.as_measured(rings.leg(corners, i)).1)
  var ring = Ring(corners)
  for i, solution in @measure(starts, ends) {
    (from, to) = rings.leg(corners, i)
    :converged(way) = solution else fail :ring_not_converged(number, i)
    if not ring.add(surface, from, to, way) { fail :ring_not_converged(number, i) }
  }

  ring
}
