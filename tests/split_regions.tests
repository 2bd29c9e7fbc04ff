import ellipsoid { Ellipsoid, Point, Region }
import ./helpers { earth, lens, sun }
import ./pieces { map_area, runs_through }
import ./regions {
  around_date_line, cap, equator, fiji, fiji_holes, hard_ring, has_area, horseshoe, parcel, ring,
  sector,
}
import ./splits { checked_split, split }

fn have_areas(pieces: [Region], areas: [F64]) -> Bool {
  pieces.size == areas.size
    and List.filled_by(areas.size, i => has_area(earth, pieces[i], areas[i])).all(is_so => is_so)
}

fn cut_latitudes(piece: Region) -> List<Text> {
  cuts = piece.outer[1..].filter(point => point.longitude.abs() == 180.0)
  cuts.sorted_by(point => point.latitude).map(point => point.latitude.to_fixed(8))
}

test "an inland ring is closed and turned counterclockwise, and loses its repeats" {
  corners = each(parcel(), parcel().reversed(), parcel().flat_map(corner => [corner, corner]))
  pieces = split(each(corners, corners + [corners[0]]))
  expect pieces.size == 1 and pieces[0].holes.is_empty()
  expect runs_through(pieces[0].outer, parcel().map(point => (point.latitude, point.longitude)))
}

test "a ring that encloses nothing is left out" {
  nothing = each(
    ring([]),
    ring([(0.0, 0.0), (0.0, 1.0)]),
    ring([(-18.0, 179.0), (-18.0, -179.0), (-18.0, 179.0)]),
    ring([(0.0, 179.0), (0.0, -179.0), (0.0, -170.0)]),
    ring([(-19.0, 180.0), (-18.0, 180.0), (-17.0, -180.0)]),
    ring([(-19.0, 178.0), (-18.0, -179.0), (-17.0, 179.0), (-18.0, -179.0)]),
    ring([(-90.0, -180.0), (-90.0, 180.0), (90.0, 180.0), (90.0, -180.0)]),
  )

  expect split(nothing).is_empty()
  expect Ellipsoid.wgs84().split_region(Region(fiji(), [nothing]))
    == Ellipsoid.wgs84().split_region(Region(fiji()))
}

test "the equator's piece is the half of the map on its left" {
  (corners, pole) = each((equator(), 90.0), (equator().reversed(), -90.0))
  pieces = split(corners)
  expect have_areas(pieces, [255_032_810_862_044.0])
  expect pieces[0].outer.all(point => point.latitude.abs() <= 1e-12 or point.latitude == pole)
  expect map_area(pieces[0].outer).is_near(360.0 * 90.0, 1e-9)
}

test "a ring that's a centimeter off the equator encloses its smaller side" {
  corners = cap(-1e-7, 12)
  expect split(each(corners, corners.reversed()))[0].outer.all(point => point.latitude < 0.0)
}

test "the box around Fiji has two pieces" {
  pieces = split(each(fiji(), fiji().reversed()))
  expect have_areas(pieces, [140_700_426_033.0, 93_791_735_123.0])
  (south, north) = (-20.01693986, -16.01396973)
  expect runs_through(pieces[0].outer, [
    (-20.0, 177.0),
    (south, 180.0),
    (north, 180.0),
    (-16.0, 177.0),
  ])
  expect runs_through(pieces[1].outer, [
    (south, -180.0),
    (-20.0, -178.0),
    (-16.0, -178.0),
    (north, -180.0),
  ])
  expect pieces[0].outer.has(Ellipsoid.wgs84().split_at_date_line(fiji())[0][1])
    or pieces[0].outer.has(Ellipsoid.wgs84().split_at_date_line(fiji().reversed())[0][1])
}

test "a hole across the date line becomes two notches, and another goes with its piece" {
  pieces = split(fiji(), each(fiji_holes(), fiji_holes().map(hole => hole.reversed())))
  expect have_areas(pieces, [123_130_618_744.0, 82_102_310_811.0])
  for piece in pieces {
    expect cut_latitudes(piece) == ["-20.01693986", "-19.00270282", "-18.00258062", "-16.01396973"]
  }

  expect pieces[0].holes.size == 1 and pieces[1].holes.is_empty()
  expect runs_through(pieces[0].holes[0], [(-16.5, 178.0), (-17.5, 178.5), (-17.5, 177.5)])
}

test "a hole that only touches the date line stays a hole" {
  line = each(180.0, -180.0)
  hole = each(
    ring([(-18.0, line), (-19.0, -179.0), (-17.0, -179.0)]),
    ring([(-18.0, line), (-19.0, line), (-17.0, -179.0)]),
  )

  expect split(fiji(), [hole]).map(piece => piece.holes.size) == [0, 1]
}

test "a hole goes by the shortest ways, even if the map's straight lines leave it outside" {
  outer = ring([(50.0, 100.0), (50.0, -170.0), (60.0, -170.0), (60.0, 100.0)])
  hole = ring([(66.0, 140.0), (66.0, 141.0), (66.5, 140.0)])
  expect split(outer, [hole]).map(piece => piece.holes.size) == [1, 0]
}

test "a ring runs counterclockwise on the map, even if its shortest ways run clockwise" {
  pieces = split(ring([(60.0, 0.0), (65.0, 50.0), (60.0, 100.0)]))
  expect runs_through(pieces[0].outer, [(60.0, 0.0), (60.0, 100.0), (65.0, 50.0)])
}

test "parts that don't join on the map are separate pieces" {
  pieces = split(horseshoe())
  expect have_areas(pieces, [2_961_122_702_374.0, 1_232_473_005_473.0, 1_130_438_015_144.0])
  expect cut_latitudes(pieces[0]) == ["0.00000000", "10.07561857", "20.14193720", "30.38318949"]

  // This one's bay just reaches the line.
  expect split(ring([
    (0.0, 170.0),
    (0.0, -170.0),
    (5.0, 180.0),
    (10.0, -170.0),
    (10.0, 170.0),
  ])).size == 3
}

test "a region that only touches the date line stays one piece" {
  (line, inland) = (each(180.0, -180.0), each(170.0, -170.0))
  corners = each(
    ring([(0.0, inland), (5.0, line), (10.0, inland)]),
    ring([(0.0, line), (10.0, -line), (5.0, inland)]),
    ring([(0.0, line), (5.0, inland * 1.03), (10.0, line), (5.0, inland)]),
  )

  pieces = split(each(corners, corners.reversed()))
  expect pieces.size == 1 and pieces[0].outer.size == corners.size + 1
  expect pieces[0].outer.all(point => point.longitude * inland > 0.0)
}

test "a corner that's more than 1e-12 degrees across the date line is kept" {
  tip = Point(each(0.0, 5.0), each(-179.99999999999898, -179.9999999999, -179.9999999))
  expect split([Point(-1.0, 170.0), tip, Point(6.0, 170.0)]).size == 2
}

test "a corner that's a last digit across the date line is moved onto it" {
  pieces = split(ring([(0.0, 170.0), (0.0, 180.00000000000006), (10.0, 170.0)]))
  expect pieces.size == 1
  expect runs_through(pieces[0].outer, [(0.0, 170.0), (0.0, 180.0), (10.0, 170.0)])
}

test "a ring around a pole is closed along the bottom, and splits the same way again" {
  cut = -75.57008148
  published =
    [Point(cut, -180.0)] + cap(-70.0, 4) + ring([(cut, 180.0), (-90.0, 180.0), (-90.0, -180.0)])
  pieces = split(each(cap(-70.0, 4), published))
  expect have_areas(pieces, [10_175_187_229_322.0])
  expect runs_through(pieces[0].outer, [
    (cut, 180.0),
    (-70.0, 135.0),
    (-70.0, 45.0),
    (-70.0, -45.0),
    (-70.0, -135.0),
    (cut, -180.0),
    (-90.0, -180.0),
    (-90.0, 0.0),
    (-90.0, 180.0),
  ])

  expect have_areas(split(pieces[0].outer), [10_175_187_229_322.0])
}

test "a hole around a pole leaves a band" {
  pieces = split(cap(60.0, 8), [cap(80.0, 5)])
  expect pieces.size == 1 and pieces[0].holes.is_empty()
  expect pieces[0].outer.all(point => point.latitude < 90.0)
}

test "a region with both poles and the whole date line is one piece, with a slit to a pole" {
  corners = around_date_line(20.0, 70.0)
  lake = ring([(0.0, 170.0), (0.0, 175.0), (5.0, 170.0)])
  pieces = split(each(corners, corners.reversed()), [lake])
  expect pieces.size == 1 and pieces[0].holes.size == 1
  expect pieces[0].outer.count(point => point.latitude.abs() < 90.0) == corners.size + 1
  expect split(pieces[0].outer, pieces[0].holes).size == 1
}

test "a region with both poles and a hole around one has its slit to the other" {
  latitude = each(85.0, -85.0)
  pieces = split(around_date_line(20.0, 70.0), [cap(latitude, 4), fiji()])
  expect pieces.size == 1 and pieces[0].holes.is_empty()
  expect pieces[0].outer.count(
    point => point.latitude.abs() == 90.0 and point.longitude.abs() == 20.0
  ) == 2
}

test "a region around the whole date line keeps its ground if holes hide both poles" {
  holes = each([cap(85.0, 4), cap(-85.0, 4)].list(), [around_date_line(10.0, 80.0)].list())
  pieces = split(around_date_line(20.0, 70.0), holes)
  expect pieces.size == 1 and pieces[0].holes.is_empty()
}

test "a ring that touches a pole runs along it between two meridians" {
  pieces = split(sector())
  expect have_areas(pieces, [2_554_900_792_790.0, 1_739_950_336_482.0])
  cut = -62.29256626
  expect runs_through(pieces[0].outer, [
    (-90.0, -180.0),
    (-90.0, -150.0),
    (-60.0, -150.0),
    (cut, -180.0),
  ])
  expect runs_through(pieces[1].outer, [
    (-90.0, 160.0),
    (-90.0, 180.0),
    (cut, 180.0),
    (-60.0, 160.0),
  ])

  over = split(ring([(60.0, 90.0), (70.0, -90.0), (50.0, 0.0)]))
  expect over.size == 1
  expect runs_through(over[0].outer, [
    (60.0, 90.0),
    (90.0, 90.0),
    (90.0, -90.0),
    (70.0, -90.0),
    (50.0, 0.0),
  ])
}

test "a leg with two equally short ways loses no ground when its ring is turned" {
  (west, east) = each((0.0, 179.8), (100.0, -80.2), (100.0, -80.0))
  corners = ring([(30.0, west), (-30.0, east), (10.0, west + 100.0)])
  expect not split(each(corners, corners.reversed())).is_empty()
}

test "a tied leg loses no ground if it ends a hair across the date line, or is moved onto it" {
  (across, count) = each((-179.99999999999898, 2), (-179.99999999999997, 1))
  (globe, corners) = each(
    (earth, ring([(30.0, 0.2), (-30.0, across), (10.0, 100.0)])),
    (earth, ring([(0.0, 0.2), (-1e-15, across), (10.0, 100.0)])),
    (lens, ring([(-3.65e-15, across), (18.67, -180.0), (0.0, 137.046)])),
  )

  expect checked_split(globe, Region(each(corners, corners.reversed()))).size == count
}

test "a tied leg beside the equator of a flat globe loses no ground when it's cut" {
  latitude = 5.564728720438049e-9
  corners = ring([(latitude, 107.9), (-latitude, -179.9999999999982), (9.7, 180.0)])
  expect checked_split(lens, Region(each(corners, corners.reversed()))).size == 2
}

test "even a sliver runs counterclockwise" {
  corners = ring([
    (-89.99545293978883, -179.77626044521958),
    (-8.832982651555381e-16, -180.0),
    (0.0, 179.99999999999756),
  ])
  expect checked_split(sun, Region(corners)).all(piece => map_area(piece.outer) > 0.0)
}

test "a leg that doesn't converge is named, with its ring" {
  hurried = Ellipsoid(earth.a, earth.b, max_search_steps: 0)
  expect hurried.split_region(Region(hard_ring())) fails :ring_not_converged(0, 1)
  expect hurried.split_region(Region(parcel(), [[], hard_ring()])) fails :ring_not_converged(2, 1)

  // Finding a cut takes steps too, and a ring with two corners isn't needed.
  expect hurried.split_region(Region(horseshoe()[1..].list())) fails :ring_not_converged(0, 1)
  expect hurried.split_region(Region(parcel(), [hard_ring()[1..].list()])).size == 1

  // The first ring that fails is named, even if it only fails at a cut.
  expect hurried.split_region(Region(horseshoe(), [hard_ring()])) fails :ring_not_converged(0, _)
}

test "a split needs no hole's legs if the outer ring encloses nothing, but measuring does" {
  hurried = Ellipsoid(earth.a, earth.b, max_search_steps: 0)
  region = Region(ring([(0.0, 0.0), (0.0, 1.0)]), [hard_ring()])
  expect hurried.split_region(region).is_empty()
  expect hurried.measure_regions([region]) == [:not_converged]
}
