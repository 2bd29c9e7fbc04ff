// Lemmas for `split_at_date_line`, in routes.stet.

part of ellipsoid

proof fn jump_changes_sides(from: Point, to: Point) {
  require (to.longitude - from.longitude).abs() > 180.0
  claim (from.longitude < 0.0) != (to.longitude < 0.0)
}

proof fn keeps_next(points: [Point], route: [Point], point: Point, original: Point) {
  require is_route_with_cuts(points, route), is_kept(point, original)
  claim is_route_with_cuts(points + [point], route + [original])
}

proof fn keeps_run(points: [Point], route: [Point], start: Int, end: Int) {
  require 0 <= start <= end <= route.size, is_route_with_cuts(points, route[..start])
  claim is_route_with_cuts(points + route[start..end], route[..end])
  decreases end - start

  if start < end { keeps_run(points, route, start, end - 1) }
}
