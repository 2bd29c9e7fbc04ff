// Where a leg meets the date line, which here is the 180th meridian.
import ./bracket
import ./direct_search
import ./integrals
import ./inverse_search
import ./shape { Shape }
import ./trig { Angle, wrap_degrees }
import ./values { Point, Trip }

// This search runs on the answers of two others, so it has to allow for their tolerance.
const tolerance = 10.0 * integrals.tolerance

// The ends have to be on opposite sides, with the date line on the shorter way between them.
// It returns none if a search doesn't converge.
pub fn crossing_latitude(shape: Shape, start: Point, end: Point, max_steps: Size) -> F64? {
  // The lanes' way can miss the end by a fraction of a millimeter, and so might never reach the
  // line.
  :converged(way) = inverse_search.solve(shape, start, end, max_steps) else return none
  trip = Trip.in_range(start, way.start_bearing, way.distance)
  fraction = try bracket.find_zero(0.0, 1.0, tolerance, max_steps, fraction => {
    point = point_along(shape, trip, fraction, max_steps) else return F64.nan()
    past_the_line(shape, start, point)
  })

  point_along(shape, trip, fraction, max_steps)?.latitude
}

fn point_along(shape: Shape, trip: Trip, fraction: F64, max_steps: Size) -> Point? {
  part_way = Trip.in_range(trip.start, trip.bearing, trip.distance * fraction)
  :converged(arrival) = direct_search.solve(shape, part_way, max_steps) else return none
  arrival.point
}

// About how far a point on the leg is past the date line, in equatorial radii. Unlike its
// longitude, this changes smoothly where the leg passes close to a pole, and it's 0 at the pole
// itself.
fn past_the_line(shape: Shape, start: Point, point: Point) -> F64 {
  degrees = wrap_degrees(point.longitude - start.longitude).abs() - (180.0 - start.longitude.abs())

  // From more than a quarter turn away, the nearest part of the line is the pole.
  shape.reduced_latitude(point.latitude).cos * Angle.of_degrees(degrees.clamp(-90.0, 90.0)).sin
}
