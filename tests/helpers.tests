import ellipsoid { Ellipsoid, Geodesic, Point, Solution }
import random { Rng }
import ./plain { Globe }

pub const millimeter = 0.001

pub const earth = Globe { a: 6_378_137.0, b: 6_356_752.314245179 }

pub fn solved<T: Copy>(solution: Solution<T>) -> T {
  :converged(answer) = solution else panic("it didn't converge")
  answer
}

pub fn measured(globe: Globe, start: Point, end: Point) -> Geodesic {
  solved(Ellipsoid(globe.a, globe.b).measure([start], [end])[0])
}

// The degrees between two bearings or longitudes, the short way around.
pub fn degrees_apart(a: F64, b: F64) -> F64 { ((a - b + 180.0).floor_mod(360.0) - 180.0).abs() }

// Every part of the globe is as likely as any other.
pub fn any_point(edit rng: Rng) -> Point {
  Point((rng.float() * 2.0 - 1.0).asin().to_degrees(), rng.float() * 360.0 - 180.0)
}
