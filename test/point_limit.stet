// Adds points on both sides of the default limit, at full size, and checks the memory taken.
import ellipsoid { Ellipsoid, FilledRoute, Point }
import unix

fn peak_megabytes() -> Int {
  :ok(_, _, bytes) = Process.resource_usage() else panic("the peak memory can't be read")
  bytes / 1_000_000
}

fn check_refused(route: [Point], spacing: F64) {
  filled = Ellipsoid.wgs84().add_points(route, spacing) catch :too_many_points { return }
  panic("a spacing of {spacing} gave {filled.points.size} points")
}

// The route's points have to be at these indexes, and the last of them has to end the list.
fn check_originals(filled: FilledRoute, route: [Point], indexes: [Size]) {
  is_right = filled.original_indexes == indexes
    and indexes.last() == filled.points.size - 1
    and indexes.map(at => filled.points[at]) == route
  if not is_right {
    panic("the originals aren't at {indexes}, in {filled.points.size} points")
  }
}

fn main() -> u8 {
  earth = Ellipsoid.wgs84()
  pacific = [Point(-41.32, 174.81), Point(49.28, -123.12)]
  quarter = [Point(0.0, 0.0), Point(0.0, 90.0)]
  lap = [Point(0.0, 0.0), Point(0.0, 120.0), Point(0.0, -120.0), Point(0.0, 0.0)]

  // The refusals come first, since the peak never goes back down.
  for spacing in [1e-6, 0.001, 0.01] { check_refused(pacific, spacing) }
  check_refused(quarter, 0.200375085)  // This is one point too many.
  check_refused(lap, 0.5)              // Each leg alone would fit.
  refusals_peak = peak_megabytes()

  check_originals(earth.add_points(pacific, 1.0), pacific, [0, 11_728_733])
  check_originals(earth.add_points(lap, 1.0), lap, [0, 13_358_339, 26_716_678, 40_075_017])
  check_originals(earth.add_points(quarter, 0.20037509), quarter, [0, 49_999_999])
  raised = earth.add_points(quarter, 0.200375085, max_points: 60_000_000)
  check_originals(raised, quarter, [0, 50_000_000])
  routes_peak = peak_megabytes()

  Console.print("the refusals peak at {refusals_peak} MB, and the routes at {routes_peak} MB")
  if refusals_peak < 50 and routes_peak < 850 { 0 } else { 1 }
}
