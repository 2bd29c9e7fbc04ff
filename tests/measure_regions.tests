import ellipsoid { Ellipsoid, Extent, Point, Region, max_radius }
import random
import ./helpers { awkward_point, earth, globes, millimeter, saturn, solved, sun }
import ./plain { Globe }
import ./regions {
  cap, equator, extent_of, fiji, fiji_holes, hard_ring, has_area, horseshoe, parcel, ring, sector,
}

test "known regions have the right areas and perimeters, whichever way they run" {
  octant = ring([(90.0, 0.0), (0.0, 0.0), (0.0, 90.0)])
  (globe, region, area, perimeter) = each(
    (earth, Region(parcel()), 463.547, 86.167),
    (saturn, Region(parcel()), 42_847.884, 828.017),
    (earth, Region(octant), 63_758_202_715_511.0, 30_022_685.630),
    (earth, Region(equator()), 255_032_810_862_044.0, 40_075_016.686),
    (earth, Region(fiji()), 234_492_161_156.0, 1_943_821.055),
    (earth, Region(fiji(), fiji_holes()), 205_232_929_555.0, 2_939_405.439),
    (earth, Region(cap(-70.0, 4)), 10_175_187_229_322.0, 12_500_710.728),
    (earth, Region(sector()), 4_294_851_129_273.0, 9_418_618.973),
  )

  tried = each(region, Region(region.outer.reversed(), region.holes))
  expect has_area(globe, tried, area)
  expect (extent_of(globe, tried).perimeter - perimeter).abs() <= millimeter
}

expect has_area(earth, Region(horseshoe()), 5_324_033_722_991.0)

test "a garden has a flat one's area, even at a pole or on the date line" (seed: u32) {
  var rng = random.new(seed)
  for globe in globes {
    middle = awkward_point(edit rng)
    arc = 10.0.pow(-4.0 - 7.0 * rng.float())
    corners = List.filled_by(3 + rng.below(4), i => {
      globe.known_way(middle, 60.0 * (F64(i) + rng.float()), arc * (0.1 + rng.float())).end
    })

    expect has_area(globe, Region(corners), globe.flat_area(corners))
  }
}

// Its middle corner is 11 cm above the chord between the others, and only 1.2 m to the side.
test "a thin triangle on the Sun has the area that's seen from above" {
  corners = ring([
    (-89.99823474787776, 102.65456633010328),
    (-89.99941408330841, 132.38499676815667),
    (-89.99944185282764, -135.836734474903),
  ])

  expect has_area(sun, Region(corners), sun.flat_area(corners))
}

test "repeating a corner changes nothing" {
  corners = each(parcel(), sector(), equator())
  repeated = each(corners + [corners[0]], corners.flat_map(corner => [corner, corner]))
  expect extent_of(earth, Region(repeated)) == extent_of(earth, Region(corners))
}

test "a ring with fewer than three corners has no area, but its legs still count" {
  line = extent_of(earth, Region(ring([(0.0, 0.0), (0.0, 1.0)])))
  expect line.area == 0.0 and (line.perimeter - 222_638.982).abs() <= millimeter
  expect extent_of(earth, Region([])) == Extent { area: 0.0, perimeter: 0.0 }
  expect extent_of(earth, Region([Point(1.0, 2.0)], [[]])) == Extent { area: 0.0, perimeter: 0.0 }

  // These legs go over different poles, and so all the way around.
  opposite = ring([(30.0, 0.0), (-30.0, 180.0), (-30.0, -180.0), (30.0, 0.0)])
  expect extent_of(earth, Region(opposite)).area == 0.0
}

test "an area is never negative" {
  expect extent_of(earth, Region(parcel(), [fiji()])).area.bits() == 0
}

test "a ring may follow the date line to a pole and back" {
  cut = -75.57008148
  outline =
    [Point(cut, -180.0)] + cap(-70.0, 4) + ring([(cut, 180.0), (-90.0, 180.0), (-90.0, -180.0)])
  expect has_area(earth, Region(outline), 10_175_187_229_322.0)
}

test "a leg from pole to pole follows the meridian between its corners' longitudes" {
  (corners, degrees) = each(
    (ring([(90.0, 0.0), (-90.0, 0.0), (0.0, 90.0)]), 90.0),
    (ring([(90.0, 0.0), (-90.0, 40.0), (0.0, 90.0)]), 70.0),
    (ring([(90.0, 0.0), (-90.0, 180.0), (0.0, 150.0)]), 30.0),
    (ring([(90.0, 10.0), (-90.0, 10.0), (-90.0, 30.0), (90.0, 30.0)]), 20.0),
  )

  expect has_area(earth, Region(corners), 510_065_621_724_088.0 * degrees / 360.0)
}

test "of two equally short ways, a ring takes the northern one in both directions" {
  (north, south, side) = (Point(30.0, 0.0), Point(-30.0, 179.8), Point(10.0, 100.0))
  filled = Ellipsoid.wgs84().add_points([north, south], 5_000_000.0).points
  expected = extent_of(earth, Region(filled + [side])).area
  expect has_area(earth, Region(each([north, south, side], [south, north, side])), expected)
}

test "a region with a leg that doesn't converge is reported, and the others are still measured" {
  hurried = Ellipsoid(earth.a, earth.b, max_search_steps: 0)
  hard =
    each(Region(hard_ring()), Region(fiji(), [[], hard_ring()]), Region(hard_ring()[1..].list()))
  expected = Ellipsoid.wgs84().measure_regions([Region(parcel())])[0]
  expect expected is :converged(_)
  expect hurried.measure_regions([Region(parcel()), hard, Region(parcel())])
    == [expected, :not_converged, expected]
}

test "a long leg that the lanes settle needs no search steps" {
  region = Region(ring([(10.0, 0.0), (5.0, 160.0), (50.0, 80.0)]))
  hurried = Ellipsoid(earth.a, earth.b, max_search_steps: 0)
  expect solved(hurried.measure_regions([region])[0]) == extent_of(earth, region)
}

test "a region has the same numbers in any batch" {
  globe = each(earth, saturn)
  batch = [Region(sector()), Region([]), Region(fiji(), fiji_holes()), Region(cap(80.0, 40))]
  for i, solution in Ellipsoid(globe.a, globe.b).measure_regions(batch) {
    expect solved(solution) == extent_of(globe, batch[i])
  }
}

test "only an area that's too large for a float is infinity" {
  huge = Globe { a: max_radius, b: max_radius }
  expect extent_of(huge, Region(fiji())).area == F64.infinity()
  expect extent_of(huge, Region(fiji()[..2].list())).area == 0.0
  expect extent_of(Globe { a: 1e153, b: 1e153 }, Region(equator())).area.is_finite()
}
