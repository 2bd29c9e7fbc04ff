import ellipsoid { Ellipsoid, Point, Region }
import ./helpers { earth, measured, millimeter, solved }
import ./pieces { runs_near }
import ./regions { around_date_line, cap, fiji, fiji_holes, hard_ring, parcel, ring, sector }
import ./spaced { points_of }
import ./splits { split }

test "the box around Fiji has its legs divided, and then cut" {
  pieces = split(each(fiji(), fiji().reversed()), spacing: 300_000.0)
  expect pieces.size == 2
  expect runs_near(pieces[0].outer, [
    (-20.0, 177.0),
    (-20.01764572, 179.5),
    (-20.01693986, 180.0),
    (-16.01396973, 180.0),
    (-16.01455185, 179.5),
    (-16.0, 177.0),
    (-18.00020608, 177.0),
  ])
  expect runs_near(pieces[1].outer, [
    (-20.01693986, -180.0),
    (-20.0, -178.0),
    (-18.00020608, -178.0),
    (-16.0, -178.0),
    (-16.01396973, -180.0),
  ])
}

test "a spacing that's no shorter than any leg adds nothing" {
  longest = measured(earth, fiji()[2], fiji()[3]).distance
  globe = Ellipsoid.wgs84()
  pieces = globe.split_region(Region(fiji()), each(longest, 600_000.0, F64.infinity()))
  expect pieces == globe.split_region(Region(fiji())) and points_of(pieces).size == 10
  expect points_of(globe.split_region(Region(fiji()), longest.nextafter(0.0))).size == 11
}

test "a spacing adds points to holes and notches" {
  pieces = split(fiji(), fiji_holes(), 100_000.0)
  expect pieces.map(piece => (piece.outer.size - 1, piece.holes.size)) == [(21, 1), (19, 0)]
  expect runs_near(pieces[0].holes[0], [
    (-17.5, 177.5),
    (-17.00016569, 177.75066294),
    (-16.5, 178.0),
    (-17.00016569, 178.24933706),
    (-17.5, 178.5),
    (-17.50062953, 178.0),
  ])
}

test "with a spacing, a ring runs counterclockwise by its added points too" {
  corners = [(60.0, 0.0), (60.0, 90.0), (62.0, 45.0)]
  pieces = split(ring(corners), spacing: 2_500_000.0)
  expect pieces.size == 1
  expect runs_near(pieces[0].outer, [(60.0, 0.0), (62.0, 45.0), (60.0, 90.0), (67.80156866, 45.0)])
  expect runs_near(Ellipsoid.wgs84().split_region(Region(ring(corners)))[0].outer, corners)
}

test "a ring around a pole gets no points where it's closed" {
  pieces = split(cap(-70.0, 4), spacing: 1_100_000.0)
  (cut, added) = (-75.57008148, -74.84989356)
  east = [
    (cut, 180.0),
    (added, 161.87140878),
    (-70.0, 135.0),
    (added, 108.12859122),
    (added, 71.87140878),
    (-70.0, 45.0),
    (added, 18.12859122),
  ].list()

  west = east.reversed().map(((latitude, longitude)) => (latitude, -longitude))
  expect pieces.size == 1
  expect runs_near(pieces[0].outer, east + west + [(-90.0, -180.0), (-90.0, 0.0), (-90.0, 180.0)])
}

test "a leg to or from a pole has its points on the other end's meridian" {
  pieces = split(each(sector(), sector().reversed()), spacing: 2_000_000.0)
  expect pieces.size == 2
  expect runs_near(pieces[0].outer, [
    (-90.0, -180.0),
    (-90.0, -150.0),
    (-75.00969094, -150.0),
    (-60.0, -150.0),
    (-62.38251980, -175.0),
    (-62.29256626, -180.0),
  ])
  expect runs_near(pieces[1].outer, [
    (-90.0, 160.0),
    (-90.0, 180.0),
    (-62.29256626, 180.0),
    (-60.0, 160.0),
    (-75.00969094, 160.0),
  ])
}

test "a leg along the date line gets no points" {
  pieces = split(
    ring([(0.0, 170.0), (0.0, 180.0), (10.0, each(180.0, -180.0)), (10.0, 170.0)]),
    spacing: 600_000.0,
  )
  expect pieces.size == 1
  expect runs_near(pieces[0].outer, [
    (0.0, 170.0),
    (0.0, 175.0),
    (0.0, 180.0),
    (10.0, 180.0),
    (10.03766837, 175.0),
    (10.0, 170.0),
    (5.00037949, 170.0),
  ])
}

test "a leg over a pole has its points on both meridians, but not on the date line" {
  corners = ring([(60.0, 90.0), (70.0, -90.0), (50.0, 0.0)])
  points = points_of(split(each(corners, corners.reversed()), spacing: 1_000_000.0))
  over = Ellipsoid.wgs84().add_points(corners[..2], 1_000_000.0).points
  expect over.size == 7
    and over.all(added => points.any(point => earth.chord(point, added) <= 1e-4))

  edge = points_of(split(ring([(60.0, 0.0), (60.0, 180.0), (50.0, 90.0)]), spacing: 1_200_000.0))
  expect edge.count(point => point.longitude == 0.0 and 60.0 < point.latitude < 90.0) == 2
}

test "a leg with two equally short ways has its points on the one that's measured" {
  (west, east) = each((0.0, 179.8), (100.0, -80.2), (100.0, -80.0))
  corners = ring([(30.0, west), (-30.0, east), (10.0, west + 100.0)])
  expect not split(each(corners, corners.reversed()), spacing: each(500_000.0, 3e6)).is_empty()
}

test "a very long leg has its points on the precise way, where a route's can be millimeters off" {
  known = earth.known_way(Point(each(0.0, 10.0, -20.0), -100.0), each(45.0, 60.0, 120.0), 3.0)
  corners = [known.start, known.end, Point(known.start.latitude + 1.0, -100.0)]
  points = points_of(split(corners, spacing: known.way.distance / 1.9))
  middle = earth.known_trip(known.start, known.way.start_bearing, known.way.distance / 2.0).end
  expect points.any(point => earth.chord(point, middle) <= millimeter / 5.0)
}

test "a leg that hugs the date line, or just misses a pole, keeps to the spacing" {
  hair = each(3e-14, 1e-12, 2e-12, 1e-9)
  corners = each(
    ring([(-40.0, 180.0 - hair), (40.0, hair - 180.0), (0.0, 150.0)]),
    ring([(60.0, hair), (60.0, 180.0), (30.0, 90.0)]),
    ring([(60.0, 90.0), (60.0, -90.0 - hair), (30.0, 10.0)]),
  )

  expect not split(each(corners, corners.reversed()), spacing: 700_000.0).is_empty()
}

test "a slit keeps to the spacing, and still has no width" {
  corners = around_date_line(20.0, 70.0)
  holes = each(List<List<Point>>(), [cap(85.0, 4)].list(), [cap(85.0, 4), cap(-85.0, 4)].list())
  pieces = split(each(corners, corners.reversed()), holes, 300_000.0)
  expect pieces.size == 1 and pieces[0].holes.is_empty()

  // The ring meets each of the slit's points twice, and in the opposite order on its way back.
  // The shortest slit here has its two ends and one added point.
  points = pieces[0].outer[1..]
  slit = points.filter(point => points.count(other => other == point) == 2)
  expect slit.size >= 6 and slit == slit.reversed()
}

test "a spacing that makes no sense is refused, even if the region encloses nothing" {
  region = Region(each(fiji(), ring([(0.0, 0.0), (0.0, 1.0)]), ring([])))
  expect Ellipsoid.wgs84().split_region(region, each(0.0, -1.0, F64.nan())) fails :bad_spacing
}

test "a leg that doesn't converge is named by the corners that were given" {
  hurried = Ellipsoid(earth.a, earth.b, max_search_steps: 0)
  expect hurried.split_region(Region(hard_ring()), 100_000.0) fails :ring_not_converged(0, 1)
  expect hurried.split_region(Region(parcel(), [[], hard_ring()]), 10.0) fails :ring_not_converged(
    2,
    1,
  )

  // On a flat globe, the equator and meridians are measured with no steps, but the points on a
  // meridian can't be placed.
  flat = Ellipsoid(1000.0, 500.0, max_search_steps: 0)
  octant = Region(ring([(0.0, 0.0), (0.0, 0.0), (0.0, 5.0), (90.0, 5.0), (90.0, 0.0)]))
  expect flat.split_region(octant).size == 1
  expect flat.split_region(octant, 100.0) fails :ring_not_converged(0, 2)
}

test "a ring that crosses itself is refused, if a step would cut across the map" {
  crossed = Region(ring([(80.0, -1.0), (-90.0, -71.0), (90.0, -72.0), (0.0, 180.0)]))
  expect not Ellipsoid.wgs84().split_region(crossed).is_empty()
  expect Ellipsoid.wgs84().split_region(crossed, 1e6) fails :step_too_long
}

test "a step that rounding makes too long is refused" {
  huge = Ellipsoid(1e18, 1e18)
  corners = ring([(10.0, 20.0), (30.0, 70.0), (40.0, 30.0)])
  length = solved(huge.measure([corners[0]], [corners[1]])[0]).distance
  expect huge.split_region(Region(corners), length / 63.5).size == 1
  expect huge.split_region(Region(corners), length / 64.0) fails :step_too_long
}

test "a tiny spacing is refused before it takes the memory" {
  expect Ellipsoid.wgs84()
    .split_region(Region(fiji()), each(0.03, 1e-6, 5e-324)) fails :too_many_points
}

test "too many points are refused before a cut that doesn't converge is found" {
  hurried = Ellipsoid(earth.a, earth.b, max_search_steps: 0)
  expect hurried.split_region(Region(fiji()), 100_000.0) fails :ring_not_converged(0, 0)
  expect hurried.split_region(Region(fiji()), 0.000_001) fails :too_many_points
}

test "max_points counts every point of every piece, and only applies with a spacing" {
  (globe, region) = (Ellipsoid.wgs84(), Region(fiji(), fiji_holes()))
  expect points_of(globe.split_region(region, 100_000.0, max_points: 49)).size == 49
  expect globe.split_region(region, 100_000.0, max_points: each(0, 20, 48)) fails :too_many_points
  expect globe.split_region(region, max_points: 0) == globe.split_region(region)
}

test "a leg along the map's edge doesn't count against max_points" {
  top = each(Point(89.0, 180.0), Point(90.0, 10.0))
  sliver = Region([Point(0.0, 180.0), top, Point(45.0, 179.0)])
  pieces = Ellipsoid.wgs84().split_region(sliver, 100_000.0)
  expect Ellipsoid.wgs84().split_region(sliver, 100_000.0, points_of(pieces).size) == pieces
}

test "a refusal for too many points doesn't call the region a route" {
  _ = Ellipsoid.wgs84().split_region(Region(fiji()), 1e-6) catch problem {
    expect "{problem}" == "there would be more points than max_points allows"
    return
  }

  panic("it wasn't refused")
}
