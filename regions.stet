// Measures regions, which are the ground inside one ring of corners and outside any others.

part of ellipsoid

// Finds each region's area in square meters and its perimeter. A ring encloses the smaller of its
// two sides, whichever way it runs. Rings aren't checked for crossing, nor holes for lying inside.
pub fn Ellipsoid.measure_regions(self, regions: [Region]) -> List<Solution<Extent>> {
  claim terminates
  claim result.size == regions.size
  claim every i in 0..regions.size {
    if result[i] is :converged(_) { @has_ways(regions[i]) }
  }

  surface = Surface(@shape)
  regions.map(region => match @extent(surface, region) {
    some(extent) => :converged(extent)
    none => :not_converged
  })
}

// A way was found for each leg of each ring.
spec fn Ellipsoid.has_ways(self, region: Region) -> Bool {
  @has_ring_ways(region.outer) and every hole in region.holes { @has_ring_ways(hole) }
}

spec fn Ellipsoid.has_ring_ways(self, corners: [Point]) -> Bool {
  every i in 0..corners.size {
    @has_way(corners[i], corners[if i == corners.size - 1 { 0 } else { i + 1 }])
  }
}

// The way is one that `measure` could give for this pair, in one direction or the other.
spec fn Ellipsoid.has_way(self, from: Point, to: Point) -> Bool {
  any way: Geodesic {
    @is_measured(from, to, :converged(way)) or @is_measured(to, from, :converged(way))
  }
}

fn Ellipsoid.extent(self, surface: Surface, region: Region) -> Extent? {
  claim if result is not none { @has_ways(region) }

  outer = @measure_ring(surface, region.outer, 0) catch _ { return none }
  var steradians = enclosed(outer, region.outer), length = outer.length()
  for i, corners in region.holes {
    hole = @measure_ring(surface, corners, i + 1) catch _ { return none }
    steradians -= enclosed(hole, corners)
    length += hole.length()
  }

  radius = @shape.equatorial_radius
  Extent {
    area: if steradians > 0.0 { steradians * surface.steradian * radius * radius } else { 0.0 },
    perimeter: length * radius,
  }
}

fn enclosed(sums: RingSums, corners: [Point]) -> F64 {
  if rings.has_three_corners(corners) { sums.signed_area().abs() } else { 0.0 }
}

// `number` is only for naming the ring in a failure.
fn Ellipsoid.measure_ring(self, surface: Surface, corners: [Point], number: Size) -> RingSums
    fails Problem {
  claim if succeeds { @has_ring_ways(corners) }

  starts = List.filled_by(corners.size, i => rings.as_measured(rings.leg(corners, i)).0)
  ends = List.filled_by(corners.size, i => rings.as_measured(rings.leg(corners, i)).1)
  var sums = RingSums(corners)
  for i, solution in @measure(starts, ends) {
    (from, to) = rings.leg(corners, i)
    :converged(way) = solution else fail :ring_not_converged(number, i)
    if not sums.add(surface, from, to, way) { fail :ring_not_converged(number, i) }
  }

  sums
}
