// Times a mapping team's batch on the Earth, written as an ordinary caller would write it. The
// times leave out drawing the random places. Each part's total shows whether its answers changed.
import ellipsoid { Ellipsoid, Geodesic, Point, Solution, Trip }
import random { Rng }

data Part { time: Duration = 0s, total: F64 = 0.0 }

inline fn Part.add<E>(edit self, work: fn() -> F64 fails E) fails E {
  start = Clock.monotonic()
  @total += work()
  @time += Clock.monotonic() - start
}

fn any_point(edit rng: Rng) -> Point {
  latitude = (rng.float() * 2.0 - 1.0).asin().to_degrees()
  Point(latitude, rng.float() * 360.0 - 180.0)
}

fn sum_of_ways(solutions: [Solution<Geodesic>]) -> F64 {
  var sum = 0.0
  for solution in solutions {
    :converged(way) = solution else panic("a pair didn't converge")
    sum += way.distance + way.start_bearing + way.end_bearing
  }

  sum
}

fn distance_table(earth: Ellipsoid, edit rng: Rng) -> Part {
  places = List.filled_by(5000, _ => any_point(edit rng))
  var part = Part {}
  for place in places {
    part.add(() => sum_of_ways(earth.measure(List.filled(places.size, place), places)))
  }

  part
}

// Each step is up to 212 m north or south, and as much east or west.
fn any_track(edit rng: Rng) -> List<Point> {
  var fix = any_point(edit rng)
  north = 212.0 / 111_000.0
  east = north / fix.latitude.to_radians().cos()
  List.filled_by(2000, _ => {
    latitude = fix.latitude + north * (rng.float() * 2.0 - 1.0)
    fix = Point(latitude.clamp(-90.0, 90.0), fix.longitude + east * (rng.float() * 2.0 - 1.0))
    fix
  })
}

fn track_steps(earth: Ellipsoid, edit rng: Rng) -> Part {
  var part = Part {}
  for _ in 0..10_000 {
    track = any_track(edit rng)
    part.add(() => sum_of_ways(earth.measure(track[..track.size - 1], track[1..])))
  }

  part
}

fn range_rings(earth: Ellipsoid, edit rng: Rng) -> Part {
  var part = Part {}
  for _ in 0..50_000 {
    center = any_point(edit rng)
    radius = 1000.0 * 5000.0.pow(rng.float())
    part.add(() => {
      var sum = 0.0
      for solution in earth.destinations(List.filled_by(360, i => Trip(center, F64(i), radius))) {
        :converged(arrival) = solution else panic("a trip didn't converge")
        sum += arrival.point.latitude + arrival.point.longitude.abs() + arrival.bearing
      }

      sum
    })
  }

  part
}

fn filled_routes(earth: Ellipsoid, edit rng: Rng) -> Part {
  var part = Part {}
  for _ in 0..50_000 {
    route = List.filled_by(2 + rng.below(5), _ => any_point(edit rng))
    part.add(() => {
      pieces = earth.split_at_date_line(earth.add_points(route, 50_000.0).points)
      pieces.sum(piece => F64(piece.size) + piece[0].latitude + piece[piece.size / 2].longitude)
    })
  }

  part
}

fn main() {
  earth = Ellipsoid.wgs84()
  var rng = random.new(1)
  parts = [
    ("table", distance_table(earth, edit rng)),
    ("tracks", track_steps(earth, edit rng)),
    ("rings", range_rings(earth, edit rng)),
    ("routes", filled_routes(earth, edit rng)),
  ]

  for (name, part) in parts {
    Console.print("{name}: {part.time.ms()} ms, total {part.total}")
  }

  Console.print("all: {parts.sum(part => part.1.time.ms())} ms")
}
