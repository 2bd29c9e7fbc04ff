// Claims about calls as a caller writes them. A function's own claims can't see its defaults.
import ./ellipsoid { Ellipsoid, FilledRoute, Point }

// Unless I raise the limit myself, I never get more than 50,000,000 points. The number is written
// out, so that changing the package's default can't change the claim.
pub fn add_points_by_default(globe: Ellipsoid, route: [Point], max_spacing: F64) -> FilledRoute {
  claim if succeeds { result.points.size <= 50_000_000 }

  globe.add_points(route, max_spacing)
}
