// Each solver is at its worst just before it hands over to the next. This goes to both sides of
// each such limit, on a grid of globes, latitudes and bearings, with ways whose answers are known.
//
// The limits are read from the package and the tolerances aren't, so one that's set too wide fails.
import ellipsoid { Ellipsoid, Point, Trip }
import math { pi }
import ../internal/shape { Shape }
import ../internal/short_steps
import ../internal/trig { wrap_degrees }
import ../tests/helpers { millimeter, solved }
import ../tests/plain { Globe, KnownWay }
import ../tests/worst { Worst }

// The quick lanes stop just short of 5e9, and the millimeter is promised up to 1e10.
const radii = [1e3, 1e5, 1e6, 6.4e6, 2e7, 1e8, 1e9, 4.5e9, 1e10]

// The series stop at 1/150.
const flattenings = [0.0, 1e-6, 1e-4, 1e-3, 0.00335, 0.005, 0.006666, 0.006667, 0.02]

// The series are at their worst at 32 degrees, and a short step's distance at 0 and 90.
const latitudes = [-90.0, -75.0, -45.0, -20.0, -0.01, 0.0, 10.0, 32.0, 58.0, 85.0, 89.9]
const bearings = [0.0, 25.0, 45.0, 80.0, 90.0, 120.0, 180.0, 200.0, 265.0, 315.0]

fn main() -> u8 {
  // Measuring a way and following it each have half of the millimeter.
  var worst = Worst([
    ("distances", millimeter / 2.0),
    ("bearings", millimeter / 2.0),
    ("destinations", millimeter / 2.0),
    ("added points", millimeter / 2.0),
    ("short steps", millimeter / 50.0),
  ])

  for a in radii {
    for f in flattenings {
      globe = Globe { a, b: a * (1.0 - f) }
      ways = ways_at_limits(globe)
      try_trips(globe, ways, edit worst)
      try_pairs(globe, ways.filter(known => known.arc < pi), edit worst)
    }
  }

  worst.report()
}

fn ways_at_limits(globe: Globe) -> List<KnownWay> {
  series = Shape(globe.a, globe.b).series
  var ways = List<KnownWay>()
  for latitude in latitudes {
    for bearing in bearings {
      // A short step ends when either its latitude or its longitude has changed by enough.
      turn = bearing.to_radians()
      pace = max(turn.cos().abs(), turn.sin().abs() / latitude.to_radians().cos())
      short_arc = series.max_short_step.to_radians() / pace

      // The quick lanes also stop at 3 radians for a pair, and at 10 for a trip.
      for limit in [short_arc, series.max_quick_arc, series.max_arc, 3.0, 10.0] {
        if not (0.0 < limit <= 40.0) { continue }
        for share in [0.6, 0.99, 1.02] {
          ways.push(globe.known_way(Point(latitude, 179.99), bearing, share * limit))
        }
      }
    }
  }

  ways
}

fn try_trips(globe: Globe, ways: [KnownWay], edit worst: Worst) {
  trips = ways.map(known => Trip(known.start, known.way.start_bearing, known.way.distance))
  for i, solution in Ellipsoid(globe.a, globe.b).destinations(trips) {
    miss = globe.chord(solved(solution).point, ways[i].end)
    worst.add("destinations", miss, () => describe(globe, ways[i]))
  }
}

fn try_pairs(globe: Globe, ways: [KnownWay], edit worst: Worst) {
  (model, shape) = (Ellipsoid(globe.a, globe.b), Shape(globe.a, globe.b))
  for i, solution in model.measure(ways.map(known => known.start), ways.map(known => known.end)) {
    (known, way) = (ways[i], solved(solution))
    (start, end) = (known.start, known.end)
    error = (way.distance - known.way.distance).abs()
    worst.add("distances", error, () => describe(globe, known))

    // A bearing is judged by where it leads, there and back.
    miss = max(
      globe.chord(globe.known_trip(start, way.start_bearing, way.distance).end, end),
      globe.chord(globe.known_trip(end, way.end_bearing, -way.distance).end, start),
    )

    worst.add("bearings", miss, () => describe(globe, known))
    gap = wrap_degrees(end.longitude - start.longitude)
    if short_steps.is_short(shape, start.latitude, end.latitude, gap) {
      worst.add("short steps", max(error, miss), () => describe(globe, known))
    }

    // This many points are enough for the leg to be traced.
    if way.distance == 0.0 { continue }
    points = model.add_points([start, end], way.distance / 19.5).points
    for n in [1, 10, 19] {
      expected = globe.known_trip(start, way.start_bearing, way.distance * F64(n) / 20.0).end
      worst.add("added points", globe.chord(points[n], expected), () => describe(globe, known))
    }
  }
}

fn describe(globe: Globe, known: KnownWay) -> Text {
  "{known.arc} radians on {known.way.start_bearing} from {known.start.latitude}, on {globe}"
}
