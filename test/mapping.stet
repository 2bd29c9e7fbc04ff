// Runs some of each part of a mapping team's batch through a built program, where the lanes are
// real vectors, and compares the answers with the plain versions.
import ellipsoid { Ellipsoid, Point, Trip }
import random { Rng }
import ../tests/helpers { any_point, degrees_apart, earth }
import ../tests/plain { apart }

// The most meters by which a distance is off, or by which a bearing would miss the other end.
fn worst_way(starts: [Point], ends: [Point]) -> F64 {
  var worst = 0.0
  for i, solution in Ellipsoid.wgs84().measure(starts, ends) {
    :converged(way) = solution else panic("pair {i} didn't converge")
    expected = earth.vincenty(starts[i], ends[i]) else continue
    turn = max(
      degrees_apart(way.start_bearing, expected.start_bearing),
      degrees_apart(way.end_bearing, expected.end_bearing),
    )

    miss = turn.to_radians() * earth.a * (way.distance / earth.a).sin().abs()
    worst = max(worst, max(miss, (way.distance - expected.distance).abs()))
  }

  worst
}

fn table_row(edit rng: Rng) -> F64 {
  places = List.filled_by(5000, _ => any_point(edit rng))
  worst_way(List.filled(places.size, places[0]), places)
}

fn track(edit rng: Rng) -> F64 {
  var fix = any_point(edit rng)
  fixes = List.filled_by(2000, _ => {
    latitude = (fix.latitude + 0.004 * (rng.float() - 0.5)).clamp(-90.0, 90.0)
    fix = Point(latitude, fix.longitude + 0.004 * (rng.float() - 0.5))
    fix
  })

  worst_way(fixes[..fixes.size - 1], fixes[1..])
}

fn ring(edit rng: Rng) -> F64 {
  (center, radius) = (any_point(edit rng), 1000.0 * 5000.0.pow(rng.float()))
  trips = List.filled_by(360, i => Trip(center, F64(i), radius))
  var worst = 0.0
  for i, solution in Ellipsoid.wgs84().destinations(trips) {
    :converged(arrival) = solution else panic("trip {i} didn't converge")
    walked = earth.walk(center, F64(i), radius)
    worst = max(worst, apart(earth.position(arrival.point), walked.position))
  }

  worst
}

// Each added point and each cut is held against the plain version's way from the leg's start.
fn route(edit rng: Rng) -> F64 {
  (start, end) = (any_point(edit rng), any_point(edit rng))
  way = earth.vincenty(start, end) else return 0.0
  wgs84 = Ellipsoid.wgs84()
  points = wgs84.add_points([start, end], 50_000.0).points
  var worst = 0.0
  for n in 1..points.size {
    walked = earth.walk(start, way.start_bearing, way.distance * F64(n) / F64(points.size - 1))
    worst = max(worst, apart(earth.position(points[n]), walked.position))
  }

  for piece in wgs84.split_at_date_line(points)[1..] {
    to_cut = earth.vincenty(start, piece[0]) else continue
    walked = earth.walk(start, way.start_bearing, to_cut.distance)
    worst = max(worst, apart(earth.position(piece[0]), walked.position))
  }

  worst
}

fn main() -> u8 {
  var rng = random.new(7), worst = [0.0; 4]
  for _ in 0..40 {
    for i, meters in [table_row(edit rng), track(edit rng), ring(edit rng), route(edit rng)] {
      worst[i] = max(worst[i], meters)
    }
  }

  Console.print("the table, the tracks, the rings and the routes are off by up to {worst} m")
  if worst.all(meters => meters <= 0.001) { 0 } else { 1 }
}
