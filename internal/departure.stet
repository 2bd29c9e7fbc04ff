// The start of a trip on the auxiliary sphere, and where an arc from there comes out on the globe.
import math { pi }
import ./shape { Shape, nudge }
import ./trig { Angle, atan2, bearing_of, wrap_degrees }
import ./values { Arrival, Point, Trip }

pub data Departure { latitude: Angle, bearing: Angle }

pub inline fn Departure.of(shape: Shape, trip: Trip) -> Departure {
  latitude = shape.reduced_latitude(trip.start.latitude)
  Departure {
    latitude: Angle {
      sin: latitude.sin,
      cos: if latitude.cos < nudge { nudge } else { latitude.cos },
    },
    bearing: Angle.of_degrees(trip.bearing),
  }
}

pub inline fn Departure.sin_azimuth(self) -> F64 { @latitude.cos * @bearing.sin }

// An Arrival as bare numbers, which a lane can hold whether or not it has settled.
pub data Landing { latitude: F64, longitude: F64, bearing: F64 }

// The shift is the arc's, as in series.stet.
pub inline fn Departure.land(
  self,
  shape: Shape,
  start_longitude: F64,
  arc: Angle,
  shift: F64,
) -> Landing {
  // The end as it's seen from above a pole: out along the start's meridian, and across it. An end
  // that's right on the pole would have no longitude or bearing, so it stays just short.
  exact = @latitude.cos * arc.cos - @latitude.sin * arc.sin * @bearing.cos
  along = if exact == 0.0 { nudge * @latitude.cos } else { exact }
  across = arc.sin * @bearing.sin

  // These are the direction of travel at the end, times the cosine of the latitude there. Next to a
  // pole `along` is mostly rounding, so the bearing has to come from it too, to suit the longitude.
  east = @sin_azimuth()
  north = along * @bearing.cos - @latitude.sin * across * @bearing.sin

  sin_latitude = @latitude.sin * arc.cos + @latitude.cos * arc.sin * @bearing.cos
  cos_latitude = east.mul_add(east, north * north).sqrt()
  on_sphere = atan2(across, along)
  Landing {
    latitude: atan2(sin_latitude, shape.axis_ratio * cos_latitude) * (180.0 / pi),
    longitude: wrap_degrees((on_sphere - shift).mul_add(180.0 / pi, start_longitude)),
    bearing: bearing_of(east, north),
  }
}

pub inline fn Landing.arrival(self) -> Arrival? {
  Arrival { point: try Point.if_on_globe(@latitude, @longitude), bearing: @bearing }
}
