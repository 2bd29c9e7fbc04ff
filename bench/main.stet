// Times the package against the plain version, on random pairs of points on the Earth.
import ellipsoid { Ellipsoid, Point }
import random { Rng }
import extra/timing
import ../tests/plain { Globe }

const batch_size = 4096

data Pairs { starts: List<Point>, ends: List<Point> }

fn any_point(edit rng: Rng) -> Point {
  Point((rng.float() * 2.0 - 1.0).asin().to_degrees(), rng.float() * 360.0 - 180.0)
}

fn main() {
  var rng = random.new(1)
  starts = List.filled_by(batch_size, _ => any_point(edit rng))
  ends = List.filled_by(batch_size, _ => any_point(edit rng))
  anywhere = timing.inputs_with_size([Pairs { starts, ends }], "pairs", pairs => pairs.starts.size)

  earth = Ellipsoid.wgs84()
  plain_earth = Globe { a: 6_378_137.0, b: 6_356_752.314245179 }
  report = timing.run((edit bench) => {
    bench.time("plain Vincenty", anywhere, pairs => {
      List.filled_by(pairs.starts.size, i => plain_earth.vincenty(pairs.starts[i], pairs.ends[i]))
    })

    bench.time("measure", anywhere, pairs => earth.measure(pairs.starts, pairs.ends))
  })

  Console.print(report.comparison_text("plain Vincenty"))
}
