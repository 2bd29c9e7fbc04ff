// Runs the hard cases through a built program, where the lanes are real vectors: poles, the
// equator, the date line, nearly opposite points and pairs that don't converge, on every globe.
// They're mixed in long batches, so that each block has lanes that go different ways.
import ellipsoid { Ellipsoid, Geodesic, Point, Solution, Trip }
import random { Rng }
import ../tests/helpers {
  any_point, arrival_bits, awkward_end, awkward_point, awkward_route, awkward_trip, flattest,
  globes, millimeter, near, solved, way_bits,
}
import ../tests/plain { Globe, apart }
import ../tests/worst { Worst }

// This isn't a multiple of the number of lanes.
const batch_size = 701

fn main() -> u8 {
  var rng = random.new(7)
  var worst = Worst([
    ("distances", millimeter),
    ("bearings", millimeter),
    ("destinations", millimeter),
    ("added points", millimeter),
    ("cuts", millimeter),
  ])

  for globe in globes.list() + [flattest] {
    (starts, ends) = mixed_pairs(edit rng)
    try_pairs(globe, starts, ends, edit worst)
    try_hurried(globe, starts, ends)
    try_trips(globe, edit rng, edit worst)
    for _ in 0..30 { try_route(globe, awkward_route(edit rng), edit worst) }
  }

  worst.report()
}

fn mixed_pairs(edit rng: Rng) -> (List<Point>, List<Point>) {
  starts = List.filled_by(batch_size, _ => awkward_point(edit rng))
  ends = starts.map(start => match rng.below(6) {
    0 => any_point(edit rng)
    1 => near(edit rng, start, 0.06)
    2 => near(edit rng, Point(-start.latitude, start.longitude + 180.0), 10.0)
    else => awkward_end(edit rng, start)
  })

  (starts, ends)
}

fn try_pairs(globe: Globe, starts: [Point], ends: [Point], edit worst: Worst) {
  model = Ellipsoid(globe.a, globe.b)
  for i, solution in model.measure(starts, ends) {
    (start, end, way) = (starts[i], ends[i], solved(solution))
    place = "{show(start)} to {show(end)} on {globe}"
    alone = solved(model.measure([start], [end])[0])
    if way_bits(alone) != way_bits(way) { panic("{place} differs when alone") }
    if not is_in_range(way) { panic("{place} is {way}") }

    error = (way.distance - globe.distance_by_bisection(start, end)).abs()
    worst.add("distances", error, () => place)
    miss = max(
      apart(globe.walk(start, way.start_bearing, way.distance).position, globe.position(end)),
      apart(globe.walk(end, way.end_bearing, -way.distance).position, globe.position(start)),
    )

    worst.add("bearings", miss, () => place)
  }
}

fn is_in_range(way: Geodesic) -> Bool {
  way.distance >= 0.0 and 0.0 <= way.start_bearing < 360.0 and 0.0 <= way.end_bearing < 360.0
}

// With its search cut short, a pair gets either no answer or the one that it would have had.
fn try_hurried(globe: Globe, starts: [Point], ends: [Point]) {
  unhurried = Ellipsoid(globe.a, globe.b).measure(starts, ends)
  hurried = Ellipsoid(globe.a, globe.b, max_search_steps: 0).measure(starts, ends)
  expect_none_made_up(globe, hurried, unhurried)
}

fn expect_none_made_up<T: Equal>(globe: Globe, hurried: [Solution<T>], unhurried: [Solution<T>]) {
  if hurried.all(solution => solution is :converged(_)) { panic("all converged on {globe}") }
  for i, solution in hurried {
    if solution is :converged(_) and solution != unhurried[i] {
      panic("answer {i} on {globe} is made up")
    }
  }
}

fn try_trips(globe: Globe, edit rng: Rng, edit worst: Worst) {
  model = Ellipsoid(globe.a, globe.b)
  var trips = List.filled_by(batch_size, _ => awkward_trip(edit rng, globe))

  // These are too long to be placed, and each is in another lane.
  for i in 0..batch_size by 33 { trips[i] = Trip(trips[i].start, trips[i].bearing, 1e300) }

  solutions = model.destinations(trips)
  for i, trip in trips {
    place = "{trip.distance} m on {trip.bearing} from {show(trip.start)} on {globe}"
    if (solutions[i] is :not_converged) != (i % 33 == 0) { panic("{place} is misreported") }
    :converged(arrival) = solutions[i] else continue
    alone = solved(model.destinations([trip])[0])
    if arrival_bits(alone) != arrival_bits(arrival) { panic("{place} differs when alone") }

    // A heading that's off by 1e-9 counts as a millimeter.
    found = globe.walker(arrival.point, arrival.bearing)
    walked = globe.walk(trip.start, trip.bearing, trip.distance)
    miss = max(apart(found.position, walked.position), apart(found.heading, walked.heading) * 1e6)
    worst.add("destinations", miss, () => place)
  }

  hurried = Ellipsoid(globe.a, globe.b, max_search_steps: 0).destinations(trips)
  expect_none_made_up(globe, hurried, solutions)
}

// The longest legs get enough points to be traced, and the shorter ones don't.
fn try_route(globe: Globe, route: [Point], edit worst: Worst) {
  model = Ellipsoid(globe.a, globe.b)
  filled = model.add_points(route, globe.a / 15.0)
  for i, solution in model.measure(route[..route.size - 1], route[1..]) {
    (start, end, way) = (route[i], route[i + 1], solved(solution))
    place = "{show(start)} to {show(end)} on {globe}"
    leg = filled.points[filled.original_indexes[i]..=filled.original_indexes[i + 1]]
    for n in 1..leg.size by 7 {
      walked = globe.walk(start, way.start_bearing, way.distance * F64(n) / F64(leg.size - 1))
      worst.add("added points", apart(globe.position(leg[n]), walked.position), () => place)
    }

    // A cut that's on the shortest way adds nothing to it.
    for piece in model.split_at_date_line([start, end])[1..] {
      by_cut =
        globe.distance_by_bisection(start, piece[0]) + globe.distance_by_bisection(piece[0], end)
      worst.add("cuts", (by_cut - globe.distance_by_bisection(start, end)).abs(), () => place)
      walked = globe.walk(start, way.start_bearing, globe.distance_by_bisection(start, piece[0]))
      worst.add("cuts", apart(globe.position(piece[0]), walked.position), () => place)
    }
  }
}

fn show(point: Point) -> Text { "({point.latitude}, {point.longitude})" }
