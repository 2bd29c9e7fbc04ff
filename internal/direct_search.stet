// The slow, sure way to find where a trip ends. It searches for the arc that has the trip's length.
import math { pi }
import ./bracket
import ./departure { Departure }
import ./integrals { Circle }
import ./shape { Shape }
import ./trig { Angle }
import ./values { Arrival, Solution, Trip }

// Rounding adds up with each lap, and after this many radians (5,000 laps) it's near a tenth of a
// millimeter on the Earth. A longer trip gets no answer, rather than one that's mostly rounding.
pub const max_arc = 10_000.0 * pi

pub fn solve(shape: Shape, trip: Trip, max_steps: Size) -> Solution<Arrival> {
  departure = Departure.of(shape, trip)
  circle = Circle.through(departure.latitude, departure.bearing)

  // Every half lap has the same totals, so only what's left over needs a search.
  half_lap = circle.totals(shape, pi)
  length = trip.distance / shape.equatorial_radius
  if length.abs() / half_lap.length * pi > max_arc { return :not_converged }
  rest = length.floor_mod(half_lap.length)
  half_laps = ((length - rest) / half_lap.length).round()

  arc = bracket.find_zero(0.0, pi, integrals.tolerance, max_steps, radians => {
    circle.totals(shape, radians).length - rest
  }) else return :not_converged

  angle = Angle.of_degrees(180.0 * half_laps).plus(Angle.of_radians(arc))
  shift = half_laps * half_lap.longitude_shift + circle.totals(shape, arc).longitude_shift
  landing = departure.land(shape, trip.start.longitude, angle, shift)
  :converged(landing.arrival() else return :not_converged)
}
