import ellipsoid { Ellipsoid, Point }
import random
import ../internal/date_line
import ../internal/shape { Shape }
import ./helpers {
  awkward_point, awkward_route, earth, flattest, globes, mars, measured, millimeter, sphere,
}
import ./plain { apart }

// Splits a route along the equator, and writes out its pieces' longitudes.
fn split(longitudes: [F64]) -> Text {
  pieces = Ellipsoid.wgs84().split_at_date_line(longitudes.map(longitude => Point(0.0, longitude)))
  pieces.map(piece => piece.map(point => "{point.longitude}").join(" ")).join(" | ")
}

test "a route is cut at each crossing, and nowhere else" {
  expect split([170.0, -170.0]) == "170 180 | -180 -170"
  expect split([-100.0, 100.0, 170.0, -175.0]) == "-100 -180 | 180 100 170 180 | -180 -175"
  expect split([-80.0, 80.0, 179.0]) == "-80 80 179"
  expect split([5.0]) == "5"
  expect Ellipsoid.wgs84().split_at_date_line([]).is_empty()
}

test "a point on the line joins its own piece's edge, however it's written" {
  line = each(180.0, -180.0)
  expect split([170.0, line, -170.0]) == "170 180 | -180 -170"
  expect split([170.0, line, 160.0]) == "170 180 160"
  expect split([170.0, line]) == "170 180"
  expect split([line, -line, -170.0]) == "-180 -180 -170"
  expect split([-170.0, line, -line, 170.0]) == "-170 -180 -180 | 180 170"
}

test "a route's point that's a last digit across the line is taken as it's given" {
  expect split([170.0, 180.00000000000006]) == "170 180 | -180 -179.99999999999994"
}

test "a leg that runs straight over a pole isn't cut" {
  expect split([90.0, -90.0]) == "90 -90"
  expect split([0.0, 180.0]) == "0 180"
}

test "the cut is on the shortest way, and not on the map's straight line" {
  // By symmetry, the way is at its most northerly halfway along.
  (west, east) = (Point(50.0, 140.0), Point(50.0, -140.0))
  way = measured(earth, west, east)
  halfway = earth.walk(west, way.start_bearing, way.distance / 2.0)
  pieces = Ellipsoid.wgs84().split_at_date_line([west, east])
  expect pieces[0][1].latitude > 57.0
  expect apart(earth.position(pieces[0][1]), halfway.position) <= millimeter
}

test "a leg to or from a pole is cut at the pole" {
  (pole, other) = (Point(90.0, 170.0), Point(60.0, -170.0))
  route = each([pole, other], [other, pole])
  expect (Ellipsoid.wgs84().split_at_date_line(route)[1][0].latitude - 90.0).abs() <= 1e-11
}

test "a crossing that doesn't converge is named, and gets no made-up point" {
  route = [Point(0.0, 100.0), Point(10.0, 170.0), Point(30.0, -170.0)]
  hurried = Ellipsoid(earth.a, earth.b, max_search_steps: 1)
  expect hurried.split_at_date_line(route) fails :leg_not_converged(1)
}

fn is_same_place(a: Point, b: Point) -> Bool {
  a == b or (a.latitude == b.latitude and a.longitude.abs() == 180.0 and b.longitude.abs() == 180.0)
}

test "the pieces join up, keep the route's points, and add nothing to its length" (seed: u32) {
  var rng = random.new(seed)
  for globe in globes {
    route = awkward_route(edit rng)
    pieces = Ellipsoid(globe.a, globe.b).split_at_date_line(route)
    var kept = 0, extra_length = 0.0
    for i in 1..route.size {
      extra_length -= measured(globe, route[i - 1], route[i]).distance
    }

    for n, piece in pieces {
      expect piece.size >= min(2, route.size)
      if n > 0 {
        cut = pieces[n - 1][pieces[n - 1].size - 1]
        expect cut.longitude.abs() == 180.0 and piece[0] == Point(cut.latitude, -cut.longitude)
      }

      for i, point in piece {
        if kept < route.size and is_same_place(point, route[kept]) {
          kept += 1
        } else {
          expect point.longitude.abs() == 180.0
        }

        if i > 0 {
          extra_length += measured(globe, piece[i - 1], point).distance
        }
      }
    }

    expect kept == route.size
    expect extra_length.abs() <= millimeter * F64(route.size)
  }
}

test "a cut is where the slow search puts it, on a short leg or a long one" (seed: u32) {
  var rng = random.new(seed)
  for globe in [earth, sphere, mars, flattest] {
    reach = [0.01, 0.5, 20.0, 89.0][rng.below(4)]
    side = if rng.chance(0.5) { 1.0 } else { -1.0 }
    latitude = awkward_point(edit rng).latitude
    start = Point(latitude, side * (180.0 - reach * (0.001 + rng.float())))
    end = Point(
      (latitude + reach * (2.0 * rng.float() - 1.0)).clamp(-90.0, 90.0),
      -side * (180.0 - reach * (0.001 + rng.float())),
    )

    cut = Ellipsoid(globe.a, globe.b).split_at_date_line([start, end])[0][1]
    expected = date_line.search(Shape(globe.a, globe.b), start, end, 200) else panic("no crossing")
    expect apart(globe.position(cut), globe.position(Point(expected, 180.0))) <= millimeter
  }
}

// Otherwise a fault in the iteration would only show as slowness, since the search would step in.
test "an ordinary crossing takes too few steps to have needed the search" {
  route =
    each([Point(51.0, 179.8), Point(51.2, -179.6)], [Point(49.28, -123.12), Point(-41.32, 174.81)])

  expect date_line.search(Shape(earth.a, earth.b), route[0], route[1], 4) is none
  expect Ellipsoid(earth.a, earth.b, max_search_steps: 4).split_at_date_line(route).size == 2
}

// The plain version of splitting a route along the equator, one point at a time.
fn plain_split(longitudes: [F64]) -> Text {
  var last = longitudes.first_where(longitude => longitude.abs() != 180.0) else longitudes[0]
  var text = ""
  for i, longitude in longitudes {
    edge = if last < 0.0 { -180.0 } else { 180.0 }
    next = if longitude.abs() == 180.0 and last != 0.0 { edge } else { longitude }
    if i > 0 and (next - last).abs() > 180.0 {
      text.add(if last == edge { " | {-edge}" } else { " {edge} | {-edge}" })
    }

    text.add(if i == 0 { "{next}" } else { " {next}" })
    last = next
  }

  text
}

test "long runs between the line's points and crossings are copied whole" (seed: u32) {
  var rng = random.new(seed)
  rarity = [0.02, 0.1, 0.6][rng.below(3)]
  var longitude = 170.0
  longitudes = List.filled_by(1 + rng.below(150), _ => {
    if rng.chance(rarity) {
      longitude = [170.0, -170.0, 180.0, -180.0, 0.0][rng.below(5)]
    }

    if longitude.abs() == 170.0 { longitude + F64(rng.below(9)) } else { longitude }
  })

  expect split(longitudes) == plain_split(longitudes)
}
