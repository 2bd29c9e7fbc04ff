// Regions to try, for both the tests and the scripts in test/.
import ellipsoid { Ellipsoid, Extent, Point, Region }
import random { Rng }
import ./helpers { awkward_point, awkward_route, millimeter, solved }
import ./plain { Globe }

pub fn ring(corners: [(F64, F64)]) -> List<Point> {
  corners.map(corner => Point(corner.0, corner.1))
}

pub fn parcel() -> List<Point> {
  ring([(51.5, -0.1), (51.5, -0.0997), (51.5002, -0.0997), (51.5002, -0.1)])
}

pub fn equator() -> List<Point> { ring([(0.0, 0.0), (0.0, 120.0), (0.0, -120.0)]) }

pub fn fiji() -> List<Point> {
  ring([(-20.0, 177.0), (-20.0, -178.0), (-16.0, -178.0), (-16.0, 177.0)])
}

pub fn fiji_holes() -> List<List<Point>> {
  [
    ring([(-19.0, 179.0), (-19.0, -179.0), (-18.0, -179.0), (-18.0, 179.0)]),
    ring([(-17.5, 177.5), (-17.5, 178.5), (-16.5, 178.0)]),
  ]
}

// It crosses the date line four times.
pub fn horseshoe() -> List<Point> {
  ring([
    (0.0, 170.0),
    (0.0, -170.0),
    (10.0, -170.0),
    (10.0, 175.0),
    (20.0, 175.0),
    (20.0, -170.0),
    (30.0, -170.0),
    (30.0, 170.0),
  ])
}

// Corners that are evenly spaced around a parallel, heading east.
pub fn cap(latitude: F64, count: Size) -> List<Point> {
  List.filled_by(count, i => Point(latitude, (F64(i) + 0.5) * 360.0 / F64(count) - 180.0))
}

pub fn sector() -> List<Point> { ring([(-90.0, 0.0), (-60.0, 160.0), (-60.0, -150.0)]) }

// A band along the date line and past both poles, which ends at this latitude on the other side.
pub fn around_date_line(width: F64, end: F64) -> List<Point> {
  half = ring([(end, width), (60.0, 180.0 - width), (-60.0, 180.0 - width), (-end, width)])
  half + half.reversed().map(point => Point(point.latitude, -point.longitude))
}

// Its second leg doesn't converge if `max_search_steps` is 0.
pub fn hard_ring() -> List<Point> { ring([(40.0, 90.0), (0.0, 0.0), (0.1, 179.8)]) }

// Corners all around a point, from 0.6 to 1 times this many radians from it.
fn star(edit rng: Rng, globe: Globe, middle: Point, arc: F64) -> List<Point> {
  count = 8 + rng.below(5)
  is_even = rng.chance(0.3)
  corners = List.filled_by(count, i => {
    bearing = 360.0 * (F64(i) + if is_even { 0.0 } else { 0.5 * rng.float() }) / F64(count)
    globe.known_way(middle, bearing, arc * (0.6 + 0.4 * rng.float())).end
  })

  if rng.chance(0.5) { corners } else { corners.reversed() }
}

// It's of any size, around an awkward point.
pub fn star_with_hole(edit rng: Rng, globe: Globe) -> Region {
  middle = awkward_point(edit rng)
  arc = 1.2 * globe.b / globe.a * 10.0.pow(-9.0 * rng.float().powi(3))
  hole_middle = globe.known_way(middle, 360.0 * rng.float(), 0.2 * arc * globe.b / globe.a).end
  hole = star(edit rng, globe, hole_middle, 0.2 * arc * globe.b / globe.a * rng.float().sqrt())
  Region(star(edit rng, globe, middle, arc), [hole])
}

pub fn awkward_triangle(edit rng: Rng) -> List<Point> {
  (awkward_route(edit rng) + [awkward_point(edit rng), awkward_point(edit rng)])[..3].list()
}

// Whether any leg's ends are within a degree of opposite.
pub fn has_opposite_corners(globe: Globe, corners: [Point]) -> Bool {
  ends = corners[1..] + corners[..1]
  List.filled_by(corners.size, i => (corners[i], ends[i])).any(((from, to)) => {
    globe.chord(from, Point(-to.latitude, to.longitude + 180.0)) < globe.a * 1.0.to_radians()
  })
}

pub fn extent_of(globe: Globe, region: Region) -> Extent {
  solved(Ellipsoid(globe.a, globe.b).measure_regions([region])[0])
}

// To within a strip of a millimeter along the perimeter.
pub fn has_area(globe: Globe, region: Region, area: F64) -> Bool {
  extent = extent_of(globe, region)
  (extent.area - area).abs() <= millimeter * extent.perimeter
}
