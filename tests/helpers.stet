// Globes, places and trips to try, for both the tests and the scripts in test/.
import ellipsoid { Arrival, Ellipsoid, Geodesic, Point, Solution, Trip }
import random { Rng }
import ./plain { Globe }

pub const millimeter = 0.001

pub const earth = Globe { a: 6_378_137.0, b: 6_356_752.314245179 }
pub const sphere = Globe { a: 6_371_000.0, b: 6_371_000.0 }
pub const sun = Globe { a: 696_342_000.0, b: 696_336_000.0 }

// On these, only shorter ways fit the lanes.
pub const mars = Globe { a: 3_396_190.0, b: 3_376_200.0 }
pub const giant = Globe { a: 100_000_000.0, b: 99_340_000.0 }

// On these, no ways do.
pub const saturn = Globe { a: 60_268_000.0, b: 54_364_000.0 }
pub const lens = Globe { a: 1_000_000.0, b: 200_000.0 }

pub const globes = [earth, sphere, mars, sun, giant, saturn, lens]

// As flat as the series allow, and small enough for them to reach all the way around.
pub const flattest = Globe { a: 100_000.0, b: 99_334.0 }

pub fn any_globe(edit rng: Rng) -> Globe { globes[rng.below(globes.size)] }

pub fn earth_or_saturn(edit rng: Rng) -> Globe {
  if rng.chance(0.8) { earth } else { saturn }
}

pub fn solved<T: Copy>(solution: Solution<T>) -> T {
  :converged(answer) = solution else panic("it didn't converge")
  answer
}

pub fn measured(globe: Globe, start: Point, end: Point) -> Geodesic {
  solved(Ellipsoid(globe.a, globe.b).measure([start], [end])[0])
}

pub type PointBits = (u64, u64)

// Unlike `==`, these tell 0 from -0.
pub fn point_bits(point: Point) -> PointBits { (point.latitude.bits(), point.longitude.bits()) }

pub fn way_bits(way: Geodesic) -> [u64; 3] {
  [way.distance.bits(), way.start_bearing.bits(), way.end_bearing.bits()]
}

pub fn arrival_bits(arrival: Arrival) -> [u64; 3] {
  [arrival.point.latitude.bits(), arrival.point.longitude.bits(), arrival.bearing.bits()]
}

// The degrees between two bearings or longitudes, the short way around.
pub fn degrees_apart(a: F64, b: F64) -> F64 { ((a - b + 180.0).floor_mod(360.0) - 180.0).abs() }

// Every part of the globe is as likely as any other.
pub fn any_point(edit rng: Rng) -> Point {
  Point((rng.float() * 2.0 - 1.0).asin().to_degrees(), rng.float() * 360.0 - 180.0)
}

// Up to `reach` degrees away in each direction.
pub fn near(edit rng: Rng, start: Point, reach: F64) -> Point {
  latitude = start.latitude + reach * (2.0 * rng.float() - 1.0)
  Point(latitude.clamp(-90.0, 90.0), start.longitude + reach * (2.0 * rng.float() - 1.0))
}

// A size from 1 down to the last digits of a float, of either sign, or exactly 0.
fn any_offset(edit rng: Rng) -> F64 {
  if rng.chance(0.2) { return 0.0 }
  (rng.float() * 2.0 - 1.0) * 10.0.pow(-16.0 * rng.float().powi(2))
}

// Moves a point a little, or not at all. A move past a pole stops there.
fn jittered(edit rng: Rng, latitude: F64, longitude: F64) -> Point {
  Point((latitude + any_offset(edit rng)).clamp(-90.0, 90.0), longitude + any_offset(edit rng))
}

// Often at or near a pole, the equator, the date line or the prime meridian.
pub fn awkward_point(edit rng: Rng) -> Point {
  point = any_point(edit rng)
  latitude = [point.latitude, point.latitude, 0.0, 0.0, 90.0, -90.0][rng.below(6)]
  longitude = [point.longitude, point.longitude, 0.0, 180.0, -180.0][rng.below(5)]
  jittered(edit rng, latitude, longitude)
}

// Often at or near the start, its opposite, its meridian or its parallel.
pub fn awkward_end(edit rng: Rng, start: Point) -> Point {
  other = awkward_point(edit rng)
  latitude = [start.latitude, -start.latitude, -start.latitude, other.latitude][rng.below(4)]
  opposite = start.longitude + 180.0
  longitude = [start.longitude, opposite, opposite, other.longitude][rng.below(4)]
  jittered(edit rng, latitude, longitude)
}

pub fn awkward_route(edit rng: Rng) -> List<Point> {
  var route: List<Point> = [awkward_point(edit rng)]
  for i in 0..rng.below(6) {
    next = if rng.chance(0.5) { awkward_point(edit rng) } else { awkward_end(edit rng, route[i]) }
    route.push(next)
  }

  route
}

// Up to three quarters of a lap, forward or backward, and often along a meridian or due east.
pub fn awkward_trip(edit rng: Rng, globe: Globe) -> Trip {
  bearing = if rng.chance(0.3) { 90.0 * F64(rng.below(4)) } else { rng.float() * 360.0 }
  scale = [0.0, 1e-9, 1e-3, 1.0, 4.5, 4.5][rng.below(6)]
  Trip(awkward_point(edit rng), bearing, (rng.float() * 2.0 - 1.0) * scale * globe.a)
}
