import ellipsoid { Ellipsoid, Point, Region }
import ./helpers { earth }
import ./pieces { area_fault, covers, fills, runs_through }
import ./regions { around_date_line, cap, extent_of, ring }
import ./splits { no_spacing, split }

// The ring in either direction, and begun at any corner.
fn rewritten(corners: [(F64, F64)]) -> List<Point> {
  start = each(0..corners.size)
  points = ring(corners[start..] + corners[..start])
  each(points, points.reversed())
}

fn square_kilometers(pieces: [Region]) -> F64 {
  pieces.sum(piece => extent_of(earth, piece).area) / 1e6
}

fn times_covered(pieces: [Region], latitude: F64, longitude: F64) -> Size {
  pieces.count(piece => covers(earth, piece, Point(latitude, longitude)))
}

test "a hole that lies along part of the outer ring's side is left out" {
  outer = rewritten([(0.0, 170.0), (0.0, -170.0), (-10.0, -170.0), (-10.0, 170.0)])
  hole = rewritten([(0.0, 172.0), (0.0, 175.0), (-3.0, 174.0)])
  pieces = split(outer, [hole], each(no_spacing, 300_000.0, 100_000.0, 10_000.0))
  expect square_kilometers(pieces).round() == 2_418_832.0
  expect times_covered(pieces, -1.0, 174.0) == 0 and times_covered(pieces, -4.0, 174.0) == 1
}

test "a hole that shares a whole side with the outer ring is left out" {
  outer = rewritten([
    (-20.0, 177.0),
    (-20.0, 179.0),
    (-20.0, -178.0),
    (-16.0, -178.0),
    (-16.0, 179.0),
    (-16.0, 177.0),
  ])

  (side, tip, middle, area) =
    each((-20.0, -19.0, -19.7, 222_798.0), (-16.0, -17.0, -16.3, 222_597.0))
  hole = rewritten([(side, 177.0), (side, 179.0), (tip, 178.0)])
  pieces = split(outer, [hole], each(no_spacing, 300_000.0, 100_000.0, 10_000.0))
  expect square_kilometers(pieces).round() == area
  expect times_covered(pieces, middle, 178.0) == 0
}

test "a hole that shares a side with one that crosses the date line is left out" {
  set_time_limit(120s)
  outer = rewritten([(0.0, 170.0), (0.0, -170.0), (10.0, -170.0), (10.0, 170.0)])
  crossing = rewritten([(5.0, 175.0), (5.0, 179.0), (5.0, -178.0), (8.0, 179.0)])
  inland = rewritten([(5.0, 175.0), (5.0, 179.0), (2.0, 177.0)])
  region = Region(outer, each([crossing, inland].list(), [inland, crossing].list()))
  pieces = Ellipsoid.wgs84().split_region(region, each(no_spacing, 300_000.0, 100_000.0, 10_000.0))
  expect square_kilometers(pieces).round() == 2_271_719.0
  expect times_covered(pieces, 4.0, 177.0) == 0 and times_covered(pieces, 6.0, 179.0) == 0
}

test "a hole from pole to pole, whose sides are all meridians, can share one" {
  (east, west) = each((-170.0, -171.0), (170.0, 171.0))
  outer = ring([(90.0, 0.0), (0.0, 170.0), (-90.0, 0.0), (0.0, -170.0)])
  hole = rewritten([(90.0, 0.0), (0.0, east), (-90.0, 0.0), (0.0, west)])
  expect split(outer, [hole]).sum(piece => piece.holes.size) == 1
}

test "a shared side may run over a pole, even if rounding has its rings pass on different sides" {
  (north, hairs) = (each(1.0, -1.0), [each(0.0, 1e-13, -1e-13), each(0.0, 1e-13, -1e-13)])
  side = each(-100.0, 80.0)
  outer = ring([(60.0 * north, -10.0), (60.0 * north, 170.0 + hairs[0]), (50.0 * north, side)])
  hole = ring([(70.0 * north, -10.0), (70.0 * north, 170.0 + hairs[1]), (65.0 * north, side)])
  pieces = Ellipsoid.wgs84().split_region(Region(outer, [hole]), each(no_spacing, 500_000.0))
  expect area_fault(earth, Region(outer, [hole]), pieces) is none
  expect times_covered(pieces, 60.0 * north, side) == 1
  expect times_covered(pieces, 80.0 * north, side) == 0 and times_covered(pieces, 0.0, 1.0) == 0
}

test "a shared side may run over both poles, if the hole has all of the date line" {
  (north, south) = (each(0.0, 1e-13, -1e-13), each(0.0, 1e-13, -1e-13))
  (east, west) = ([(13.0, 7.0), (18.0, 97.0), (79.0, 97.0), (72.0, 7.0)], -173.0)
  outer = ring(east.list() + [(66.0, west), (-32.0, west), (-23.0, -83.0), (-90.0, 0.0)].list())
  hole = ring(east.list() + [(36.0, west + north), (-77.0, west + south)].list())
  pieces = Ellipsoid.wgs84().split_region(Region(outer, [hole]))
  expect area_fault(earth, Region(outer, [hole]), pieces) is none
  expect times_covered(pieces, -60.0, -100.0) == 1 and times_covered(pieces, 0.0, -50.0) == 0
}

test "a hole whose widest side grazes a pole can share it with sides that reach the pole" {
  west = (70.0, -83.0)
  east = (each(65.0, 75.0), 97.0 + each(1e-13, -1e-13))
  outer = ring([(50.0, 7.0), (50.0, 97.0), (50.0, -173.0), (50.0, -83.0)])
  across = ring([west, (90.0, 0.0), east, (50.0, 97.0), (50.0, -173.0), (50.0, -83.0)])
  region = Region(outer, [across, ring([west, (60.0, 7.0), east])])
  expect area_fault(earth, region, Ellipsoid.wgs84().split_region(region)) is none
}

test "holes that meet at a pole are all left out, whether they stay holes or become notches" {
  outer = ring([(60.0, 0.0), (60.0, 90.0), (60.0, 180.0), (60.0, -90.0)])
  holes = [(10.0, 50.0), (50.0, 100.0), (150.0, -150.0)].map(((west, east)) => {
    ring([(90.0, 0.0), (80.0, west), (80.0, east)])
  })

  pieces = split(outer, holes, each(no_spacing, 200_000.0))
  expect pieces.size == 1 and pieces[0].holes.size == 2
  expect square_kilometers(pieces).round() == 22_022_437.0
  for longitude in [120.0, -60.0] { expect times_covered(pieces, 85.0, longitude) == 1 }
  for longitude in [30.0, 70.0, 170.0, -170.0] {
    expect times_covered(pieces, 85.0, longitude) == 0
  }
}

fn antarctica(west: F64, east: F64) -> List<(F64, F64)> {
  coast = [(-84.71338, west), (-70.0, -90.0), (-70.0, 0.0), (-70.0, 90.0), (-84.71338, east)]
  coast.list() + [(-90.0, east), (-90.0, west)].list()
}

test "Antarctica keeps its middle if its edges are a hair off the date line" {
  corners = rewritten(antarctica(each(-180.0, -179.99999999999994), 180.00000000000014))
  exact = corners.map(corner => Point(corner.latitude, corner.longitude.round()))
  (globe, spacing) = (Ellipsoid.wgs84(), each(no_spacing, 100_000.0))
  pieces = globe.split_region(Region(corners), spacing)
  expect pieces == globe.split_region(Region(exact), spacing)
  expect pieces.size == 1 and square_kilometers(pieces).round() == 6_420_560.0
  expect pieces[0].outer.has(Point(-90.0, 0.0)) and fills(pieces[0], Point(-88.0, 10.0))
}

test "a corner within 1e-12 degrees of the date line is on it, and one that's farther is kept" {
  (x, count) = each(
    (180.00000000000006, 1),
    (179.99999999999994, 1),
    (180.000000000001, 1),
    (179.999999999999, 1),
    (180.00000000000102, 2),
    (180.000000001, 2),
  )

  corners = rewritten([(0.0, 170.0), (0.0, x), (10.0, x), (10.0, 170.0)])
  pieces = Ellipsoid.wgs84().split_region(Region(corners))
  expect pieces.size == count
  if count == 1 {
    expect runs_through(pieces[0].outer, [(0.0, 170.0), (0.0, 180.0), (10.0, 180.0), (10.0, 170.0)])
  }
}

test "a loop that a ring leaves out, where it touches the date line, doesn't become a piece" {
  lake = [(60.0, 180.0), (60.5, 170.0), (61.5, 170.0), (60.0, 180.0)].list()
  corners = rewritten([(50.0, 120.0), (50.0, 180.0)].list() + lake + [(60.0, 120.0)].list())
  pieces = split(corners, spacing: each(no_spacing, 1_000_000.0))
  expect pieces.size == 1 and square_kilometers(pieces).round() == 3_820_833.0
  expect times_covered(pieces, 61.0, 171.0) == 0 and times_covered(pieces, 60.0, 171.0) == 1
}

test "a left-out loop of short legs at the date line adds no ground" {
  corners = rewritten([
    (59.0, 178.0),
    (59.0, 180.0),
    (60.0, 180.0),
    (60.002, 179.5),
    (60.004, 179.5),
    (60.0, 180.0),
    (60.0, 178.0),
  ])

  expect square_kilometers(split(corners)).to_fixed(1) == "12614.9"
}

test "parts that meet on the date line are separate, even if their straight lines overlap" {
  south = [(60.0, 180.0), (61.5, 170.0), (60.5, 170.0)].list()
  north = [(60.0, 180.0), (70.0, 170.0), (60.0, 120.0)].list()
  expect split(rewritten(south + north)).size == 2
}

test "a piece whose slit runs along a hole's side splits the same way again" {
  outer = rewritten(around_date_line(20.0, 70.0).map(point => (point.latitude, point.longitude)))
  hole = rewritten([(90.0, 0.0), (85.0, -20.0), (85.0, -150.0), (85.0, 150.0)])
  pieces = split(outer, [hole])
  expect pieces.size == 1 and square_kilometers(pieces).round() == 69_920_613.0

  again = Ellipsoid.wgs84().split_region(pieces[0], each(no_spacing, 1_000_000.0))
  expect square_kilometers(again).round() == 69_920_613.0
  expect times_covered(again, 0.0, 175.0) == 1 and times_covered(again, 0.0, 0.0) == 0
}

test "a hole may touch a leg where it's cut, whichever way the cut is rounded" {
  leg = ring([(10.0, 170.0), (20.0, -170.0)])
  cut = Ellipsoid.wgs84().split_at_date_line(leg)[0][1].latitude + each(0.0, 1e-12, -1e-12)
  lake = [(cut, 180.0), (5.0, 174.0), (5.0, 177.0)].list()
  shore = [(10.0, 170.0), (20.0, -170.0), (0.0, -170.0), (0.0, 170.0)].list()
  crossing = [(cut, 180.0), (5.0, 178.0), (5.0, -178.0)].list()
  region = Region(rewritten(shore), [ring(crossing + lake)])
  expect area_fault(earth, region, Ellipsoid.wgs84().split_region(region)) is none
}

test "a side that's shared over a pole may run along the date line" {
  (north, hair) = (each(1.0, -1.0), each(0.0, 6e-14, -6e-14))
  west = [(80.0, 0.0), (80.0, 180.0), (78.0, 170.0), (76.0, -170.0), (80.0, -90.0)].list()
  east = [(85.0, hair), (85.0, 180.0), (85.0, 90.0)].list()
  holes = [west, east].map(hole => hole.map(corner => Point(corner.0 * north, corner.1)))
  region = Region(cap(70.0 * north, 5), holes)
  pieces = Ellipsoid.wgs84().split_region(region, each(no_spacing, 300_000.0))
  expect area_fault(earth, region, pieces) is none
  expect times_covered(pieces, 88.0 * north, 90.0) == 0
  expect times_covered(pieces, 83.0 * north, 90.0) == 1
}

// It holds both poles and the whole date line, and its farthest corners north and south are also
// its farthest east and west.
fn slanted(latitude: F64, longitude: F64) -> List<(F64, F64)> {
  half = [
    (80.0, 170.0),
    (latitude, 90.0),
    (latitude, 0.0),
    (latitude, -90.0),
    (latitude, -longitude),
  ]
  half.list() + half.map(corner => (-corner.0, -corner.1))
}

test "a ring around both poles gets its slit, even if a hole shares the corners that it starts at" {
  region = Region(rewritten(slanted(70.0, 160.0)), [ring(slanted(75.0, 165.0))])
  pieces = Ellipsoid.wgs84().split_region(region, each(no_spacing, 3e6))
  expect area_fault(earth, region, pieces) is none
  expect times_covered(pieces, 72.0, 1.0) == 1 and times_covered(pieces, 0.0, 1.0) == 0
}

test "a ring keeps its ground if a tail of no width passes a pole on both sides" {
  hair = each(1e-13, -1e-13)
  tail = [(70.0, 7.0), (70.0, hair - 173.0), (65.0, -173.0), (70.0, -hair - 173.0)].list()
  region = Region(rewritten(tail + [(70.0, 7.0), (60.0, 0.0), (60.0, 14.0)].list()))
  expect area_fault(earth, region, Ellipsoid.wgs84().split_region(region)) is none
}

test "parts that meet on the date line stay separate if a hole shares a side that ends there" {
  outer = ring([
    (0.0, 170.0),
    (0.0, -170.0),
    (10.0, -170.0),
    (10.0, 170.0),
    (6.0, 170.0),
    (5.0, 180.0),
    (4.0, 170.0),
  ])
  hole = ring([(5.0, 180.0), (6.0, 170.0), (8.0, 175.0), (8.0, -175.0)])
  expect split(outer, [hole]).size == 3
}
