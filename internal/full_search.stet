// Searches that don't count against the caller's `max_search_steps`. They're for a region's work on
// legs that have already converged, such as making a way precise or finding a hole's piece.
import ./date_line
import ./inverse_search
import ./shape { Shape }
import ./values { Geodesic, Point }

// The hardest pairs take about half this many steps.
pub const max_steps = 200

pub fn way(shape: Shape, start: Point, end: Point) -> Geodesic? {
  :converged(found) = inverse_search.solve(shape, start, end, max_steps) else return none
  found
}

// The point that's a fraction of the way from the start to the end.
pub fn point_between(shape: Shape, start: Point, end: Point, fraction: F64) -> Point? {
  date_line.point_along(shape, start, try way(shape, start, end), fraction, max_steps)
}

// Where a leg that crosses the date line meets it.
pub fn crossing(shape: Shape, start: Point, end: Point) -> Point? {
  date_line.crossing(shape, start, end, max_steps)
}
