// Distances, bearings and destinations on a flattened globe, for many pairs of points at once.
//
// Lengths are in meters, and angles are in degrees.

pub module

import ./internal/inverse_lanes
import ./internal/lanes { lane_count }
import ./internal/shape { Shape }
import ./internal/values

pub type Point = values.Point
pub type Geodesic = values.Geodesic
pub type Solution<T> = values.Solution<T>
pub type Problem = values.Problem

// A globe that's flattened at the poles, or a sphere.
pub type Ellipsoid { shape: Shape }

// A polar radius that's the larger is refused, since it usually means that the two were swapped.
pub fn Ellipsoid.new(equatorial_radius: F64, polar_radius: F64) -> Ellipsoid fails Problem {
  claim succeeds == (0.0 < polar_radius <= equatorial_radius and equatorial_radius.is_finite())

  if not (0.0 < polar_radius <= equatorial_radius and equatorial_radius.is_finite()) {
    fail :bad_radii
  }

  Ellipsoid { shape: Shape(equatorial_radius, polar_radius) }
}

// The Earth, as GPS has it.
pub fn Ellipsoid.wgs84() -> Ellipsoid {
  Ellipsoid { shape: Shape(6_378_137.0, 6_356_752.314245179) }
}

// Finds the shortest way from each start to the end that has the same index.
pub fn Ellipsoid.measure(self, starts: [Point], ends: [Point]) -> List<Solution<Geodesic>>
    fails Problem {
  claim fails == (starts.size != ends.size)
  claim if succeeds { result.size == starts.size }

  if starts.size != ends.size { fail :different_sizes }

  var solutions = List<Solution<Geodesic>>()
  solutions.reserve(starts.size)
  for first in 0..starts.size by lane_count {
    last = min(first + lane_count, starts.size)
    block = inverse_lanes.solve(@shape, starts[first..last], ends[first..last])
    for i in first..last { solutions.push(block.solution(i - first)) }
  }

  solutions
}
