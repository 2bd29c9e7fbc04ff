// Times the package against the plain version, on random pairs of points on the Earth.
import ellipsoid { Ellipsoid, Point, Trip }
import random
import extra/timing
import ../tests/helpers { any_point, earth, saturn }

const batch_size = 4096

data Pairs { starts: List<Point>, ends: List<Point> }

fn main() {
  var rng = random.new(1)
  starts = List.filled_by(batch_size, _ => any_point(edit rng))
  ends = List.filled_by(batch_size, _ => any_point(edit rng))
  anywhere = timing.inputs_with_size([Pairs { starts, ends }], "pairs", pairs => pairs.starts.size)

  opposites = starts.map(start => {
    Point(-start.latitude * (1.0 - 0.002 * rng.float()), start.longitude + 179.5 + rng.float())
  })

  nearly_opposite = timing.inputs_with_size(
    [Pairs { starts, ends: opposites }],
    "pairs",
    pairs => pairs.starts.size,
  )
  trips = starts.map(start => Trip(start, rng.float() * 360.0, rng.float() * 2e7))
  any_trips = timing.inputs_with_size([trips], "trips", list => list.size)

  flat = Ellipsoid(saturn.a, saturn.b)
  wgs84 = Ellipsoid.wgs84()
  report = timing.run((edit bench) => {
    bench.time("plain Vincenty", anywhere, pairs => {
      List.filled_by(pairs.starts.size, i => earth.vincenty(pairs.starts[i], pairs.ends[i]))
    })

    bench.time("measure", anywhere, pairs => wgs84.measure(pairs.starts, pairs.ends))
    bench.time(
      "measure, nearly opposite",
      nearly_opposite,
      pairs => wgs84.measure(pairs.starts, pairs.ends),
    )
    bench.time("measure, on Saturn", anywhere, pairs => flat.measure(pairs.starts, pairs.ends))
    bench.time("destinations", any_trips, list => wgs84.destinations(list))
    bench.time("destinations, on Saturn", any_trips, list => flat.destinations(list))
  })

  Console.print(report.comparison_text("plain Vincenty"))
}
