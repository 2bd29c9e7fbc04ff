// What has to be true of the pieces that a region has with a spacing, checked in plain ways.
import ellipsoid { Ellipsoid, Point, Region }
import ./helpers { millimeter, point_bits }
import ./pieces { is_inland, ring_fault, rings_of }
import ./plain { Globe }

pub fn points_of(pieces: [Region]) -> List<Point> {
  pieces.flat_map(piece => rings_of(piece).flat_map(ring => ring))
}

pub fn spacing_fault(globe: Globe, region: Region, spacing: F64, pieces: [Region]) -> Str? {
  if ring_fault(pieces) is some(reason) { return reason }

  unspaced = points_of(Ellipsoid(globe.a, globe.b).split_region(region))
  points = points_of(pieces)
  kept = Set.of(points.map(point => point_bits(point)))
  if unspaced.any(point => is_inland(point) and not kept.has(point_bits(point))) {
    return "a corner is lost"
  }

  if not (has_cuts(points, unspaced) and has_cuts(unspaced, points)) {
    return "the points on the map's edge aren't the same"
  }

  step_fault(globe, spacing, pieces)
}

// Without a spacing, a sliver can need a second point that's a hair from its cut.
fn has_cuts(points: [Point], others: [Point]) -> Bool {
  others.filter(cut => cut.longitude.abs() == 180.0).all(cut => points.any(point => {
    point.longitude == cut.longitude and (point.latitude - cut.latitude).abs() <= 1e-12
  }))
}

pub fn step_fault(globe: Globe, spacing: F64, pieces: [Region]) -> Str? {
  for ring in pieces.flat_map(piece => rings_of(piece)) {
    for i in 1..ring.size {
      if is_on_edge(ring[i - 1], ring[i]) { continue }
      if not (globe.distance_by_bisection(ring[i - 1], ring[i]) <= spacing + millimeter) {
        return "a step is too long"
      }
    }
  }

  none
}

fn is_on_edge(from: Point, to: Point) -> Bool {
  (from.longitude == to.longitude and to.longitude.abs() == 180.0)
    or (from.latitude == to.latitude and to.latitude.abs() == 90.0)
}
