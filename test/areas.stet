// Compares areas with the plain version's, on a grid of globes, latitudes and bearings. The legs
// are on both sides of each length at which an area is worked out in another way.
import ellipsoid { Point, Region }
import math { pi }
import ../internal/rings { max_lane_length }
import ../internal/shape { Shape }
import ../internal/triangles { Surface }
import ../tests/helpers { millimeter }
import ../tests/plain { Globe }
import ../tests/regions { extent_of }
import ../tests/worst { Worst }

const radii = [1e3, 1e6, 6.4e6, 1e8, 1e9]
const flattenings = [0.0, 1e-4, 0.00335, 0.006666, 0.1, 0.5]
const latitudes = [-85.0, -45.0, -0.01, 0.0, 32.0, 58.0]
const bearings = [25.0, 45.0, 90.0, 120.0, 265.0]

fn main() -> u8 {
  var worst = Worst([
    ("short legs", millimeter / 50.0),
    ("other legs", millimeter / 2.0),
    ("legs that end 0.1 degrees short of opposite", millimeter / 2.0),
  ])

  for a in radii {
    for f in flattenings { try_globe(Globe { a, b: a * (1.0 - f) }, edit worst) }
  }

  worst.report()
}

fn try_globe(globe: Globe, edit worst: Worst) {
  shape = Shape(globe.a, globe.b)
  short = Surface(shape).max_short_length
  for latitude in latitudes {
    for bearing in bearings {
      start = Point(latitude, 179.99)
      place = "{globe}, from {latitude} on {bearing}"
      worst.add("short legs", sag(globe, start, bearing, 0.99 * short), () => place)
      for limit in [short, 0.1, shape.series.max_quick_arc, shape.series.max_arc, max_lane_length] {
        for arc in [0.99 * limit, 1.02 * limit].filter(arc => 0.0 < arc < 3.0) {
          worst.add("other legs", strip(globe, start, bearing, arc), () => "{place} for {arc}")
        }
      }

      far = strip(globe, start, bearing, pi - 0.1.to_radians())
      worst.add("legs that end 0.1 degrees short of opposite", far, () => place)
    }
  }
}

// How far off a leg's triangle with the north pole is, as the width of a strip along just that leg.
// The plain version's own rounding, which doesn't shrink with the leg, is left out.
fn strip(globe: Globe, start: Point, bearing: F64, arc: F64) -> F64 {
  known = globe.known_way(start, bearing, arc)
  area = extent_of(globe, Region([Point(90.0, 0.0), known.start, known.end])).area
  error = (area - globe.polar_triangle(known)).abs() - 2e-15 * globe.a * globe.a
  error / known.way.distance
}

// That rounding would hide a short leg's error. But a ring that goes out in one leg, and comes back
// the same way in ten, encloses nothing else.
fn sag(globe: Globe, start: Point, bearing: F64, arc: F64) -> F64 {
  corners = List.filled_by(11, i => globe.known_way(start, bearing, arc * F64(i) / 10.0).end)
  extent = extent_of(globe, Region(corners))
  extent.area / (extent.perimeter / 2.0)
}
