// Claims about calls as a caller writes them. A function's own claims can't see its defaults.
import ./ellipsoid { Ellipsoid, FilledRoute, Point, Region }

// Unless I raise the limit myself, I never get more than 50,000,000 points. The number is written
// out, so that changing the package's default can't change the claim.
pub fn add_points_by_default(globe: Ellipsoid, route: [Point], max_spacing: F64) -> FilledRoute {
  claim if succeeds { result.points.size <= 50_000_000 }

  globe.add_points(route, max_spacing)
}

// The same goes for a region's pieces, if I give a spacing.
pub fn split_region_by_default(globe: Ellipsoid, region: Region, max_spacing: F64) -> List<Region> {
  claim if succeeds and max_spacing.is_finite() {
    result.sum(piece => piece.outer.size + piece.holes.sum(hole => hole.size)) <= 50_000_000
  }

  globe.split_region(region, max_spacing)
}
