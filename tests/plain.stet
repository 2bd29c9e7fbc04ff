// The plain versions that the package is compared with. They take one pair at a time, use the
// standard library's trigonometry, and call nothing of the package's solvers.
import ellipsoid { Geodesic, Point }
import math { exact_sum, pi }

pub data Globe { a: F64, b: F64 }

fn Globe.reduced_latitude(self, point: Point) -> F64 {
  latitude = point.latitude.to_radians()
  (@b * latitude.sin()).atan2(@a * latitude.cos())
}

// From -pi to pi.
fn longitude_between(start: Point, end: Point) -> F64 {
  ((end.longitude - start.longitude + 180.0).floor_mod(360.0) - 180.0).to_radians()
}

// Vincenty's inverse formula, as his paper has it. It returns none if it doesn't settle.
pub fn Globe.vincenty(self, start: Point, end: Point) -> Geodesic? {
  f = (@a - @b) / @a
  (u1, u2) = (@reduced_latitude(start), @reduced_latitude(end))
  (sin_u1, cos_u1, sin_u2, cos_u2) = (u1.sin(), u1.cos(), u2.sin(), u2.cos())
  longitude = longitude_between(start, end)
  var lambda = longitude
  for _ in 0..200 {
    (sin_lambda, cos_lambda) = (lambda.sin(), lambda.cos())
    north = cos_u1 * sin_u2 - sin_u1 * cos_u2 * cos_lambda
    sin_sigma = ((cos_u2 * sin_lambda).powi(2) + north.powi(2)).sqrt()
    cos_sigma = sin_u1 * sin_u2 + cos_u1 * cos_u2 * cos_lambda
    if sin_sigma == 0.0 { return none }

    sigma = sin_sigma.atan2(cos_sigma)
    sin_alpha = cos_u1 * cos_u2 * sin_lambda / sin_sigma
    cos2_alpha = 1.0 - sin_alpha * sin_alpha
    cos_m = if cos2_alpha == 0.0 { 0.0 } else { cos_sigma - 2.0 * sin_u1 * sin_u2 / cos2_alpha }
    c = f / 16.0 * cos2_alpha * (4.0 + f * (4.0 - 3.0 * cos2_alpha))
    second = cos_sigma * (2.0 * cos_m * cos_m - 1.0)
    next = longitude + (1.0 - c) * f * sin_alpha * (sigma + c * sin_sigma * (cos_m + c * second))
    if next.abs() > pi { return none }
    if (next - lambda).abs() > 1e-12 {
      lambda = next
      continue
    }

    uu = cos2_alpha * (@a * @a - @b * @b) / (@b * @b)
    big_a = 1.0 + uu / 16384.0 * (4096.0 + uu * (-768.0 + uu * (320.0 - 175.0 * uu)))
    big_b = uu / 1024.0 * (256.0 + uu * (-128.0 + uu * (74.0 - 47.0 * uu)))
    third = cos_m * (4.0 * sin_sigma * sin_sigma - 3.0) * (4.0 * cos_m * cos_m - 3.0)
    delta_sigma = big_b * sin_sigma * (cos_m + big_b / 4.0 * (second - big_b / 6.0 * third))
    return Geodesic {
      distance: @b * big_a * (sigma - delta_sigma),
      start_bearing: bearing(cos_u2 * sin_lambda, north),
      end_bearing: bearing(cos_u1 * sin_lambda, cos_u1 * sin_u2 * cos_lambda - sin_u1 * cos_u2),
    }
  }

  none
}

fn bearing(east: F64, north: F64) -> F64 { east.atan2(north).to_degrees().floor_mod(360.0) }

// The shortest distance on any globe, by halving the range of starting bearings.
pub fn Globe.distance_by_bisection(self, start: Point, end: Point) -> F64 {
  (u1, u2) = (@reduced_latitude(start), @reduced_latitude(end))
  (far, near) = if u1.abs() >= u2.abs() { (u1, u2) } else { (u2, u1) }

  // Start south of the equator, if only just.
  from = -max(far.abs(), 1e-18)
  to = if far > 0.0 { -near } else { near }
  target = longitude_between(start, end).abs()
  var low = -pi / 2.0, high = pi / 2.0
  for _ in 0..120 {
    middle = (low + high) / 2.0
    if middle == low or middle == high { break }
    if @follow(from, to, middle).0 < target { low = middle } else { high = middle }
  }

  @follow(from, to, high).1
}

// The longitude and the distance from one reduced latitude to another, on a bearing that's in
// radians south of east. These are equations 7 and 8 of Karney's "Algorithms for geodesics".
fn Globe.follow(self, from: F64, to: F64, south_of_east: F64) -> (F64, F64) {
  sin_alpha = south_of_east.cos() * from.cos()
  north1 = -south_of_east.sin() * from.cos()
  north2 = (north1 * north1 + max((from + to).sin() * (from - to).sin(), 0.0)).sqrt()
  (sigma1, sigma2) = (from.sin().atan2(north1), to.sin().atan2(north2))
  omega = (sin_alpha * to.sin()).atan2(north2) - (sin_alpha * from.sin()).atan2(north1)

  (length, shift) = @integrals(sin_alpha, sigma1, sigma2 - sigma1)
  (omega - shift, length)
}

// The meters in an arc that starts `sigma` radians past the equator, and the radians by which its
// longitude falls behind the auxiliary sphere's. Boole's rule gives them to about 15 digits.
fn Globe.integrals(self, sin_alpha: F64, sigma: F64, arc: F64) -> (F64, F64) {
  f = (@a - @b) / @a
  kk = (@a * @a - @b * @b) / (@b * @b) * (1.0 - sin_alpha * sin_alpha)
  panels = (arc.abs() * 24.0 * (@a / @b).pow(1.5)).ceil().to_int() else panic("too long an arc")
  step = arc / F64(4 * max(panels, 1))

  // These are summed as differences from a sphere's, which keeps their rounding small.
  var extra_length = 0.0, extra_lag = 0.0
  for panel in 0..max(panels, 1) {
    for i, weight in [7.0, 32.0, 12.0, 32.0, 7.0] {
      root = (1.0 + kk * (sigma + step * F64(4 * panel + i)).sin().powi(2)).sqrt()
      extra_length += weight * (root - 1.0)
      extra_lag += weight * ((2.0 - f) / (1.0 + (1.0 - f) * root) - 1.0)
    }
  }

  scale = step * 2.0 / 45.0
  (@b * (arc + scale * extra_length), f * sin_alpha * (arc + scale * extra_lag))
}

// A pair whose answer is known, because it was made from that answer.
pub data KnownWay { start: Point, end: Point, arc: F64, way: Geodesic }

// Follows a bearing for some radians of the auxiliary sphere, with no series and no iteration.
// Under pi radians, that's the one shortest way to its end. At pi, its mirror image is as short.
pub fn Globe.known_way(self, start: Point, start_bearing: F64, arc: F64) -> KnownWay {
  (u, alpha) = (@reduced_latitude(start), start_bearing.to_radians())
  (east, north) = (u.cos() * alpha.sin(), u.cos() * alpha.cos())
  height = u.sin() * arc.cos() + north * arc.sin()
  end_north = north * arc.cos() - u.sin() * arc.sin()
  omega = (arc.sin() * alpha.sin()).atan2(u.cos() * arc.cos() - u.sin() * arc.sin() * alpha.cos())
  (distance, shift) = @integrals(east, u.sin().atan2(north), arc)
  latitude = (@a * height).atan2(@b * east.hypot(end_north)).to_degrees()
  KnownWay {
    start,
    end: Point(latitude, start.longitude + (omega - shift).to_degrees()),
    arc,
    way: Geodesic { distance, start_bearing, end_bearing: bearing(east, end_north) },
  }
}

// The same for a distance in meters, on a globe that's nearly round.
pub fn Globe.known_trip(self, start: Point, start_bearing: F64, distance: F64) -> KnownWay {
  var arc = distance / @a
  for _ in 0..20 {
    known = @known_way(start, start_bearing, arc)
    if (distance - known.way.distance).abs() <= 1e-15 * distance.abs() { return known }
    arc += (distance - known.way.distance) / @a
  }

  panic("the globe is too flat for this")
}

// The square meters from the equator to a latitude, for each radian of longitude.
fn Globe.zone(self, latitude: F64) -> F64 {
  (e, sine) = ((@a * @a - @b * @b).sqrt() / @a, latitude.to_radians().sin())
  stretched = if e == 0.0 { sine } else { (e * sine).atanh() / e }
  @b * @b / 2.0 * (sine / (1.0 - e * e * sine * sine) + stretched)
}

// The square meters between a way and the equator, as a sum of trapezoids on the sphere that keeps
// the globe's areas. They're positive for a way that heads east in the north.
fn Globe.trapezoids(self, known: KnownWay, count: Size) -> F64 {
  points = List.filled_by(count + 1, i => {
    @known_way(known.start, known.way.start_bearing, known.arc * F64(i) / F64(count)).end
  })

  tangents = points.map(point => ((@zone(point.latitude) / @zone(90.0)).asin() / 2.0).tan())
  @zone(90.0) * exact_sum(List.filled_by(count, i => {
    half_gap = longitude_between(points[i], points[i + 1]) / 2.0
    mean = (tangents[i] + tangents[i + 1]) / (1.0 + tangents[i] * tangents[i + 1])
    2.0 * (half_gap.tan() * mean).atan()
  }))
}

// The square meters in the triangle that a way makes with the north pole. Halving the trapezoids
// quarters their error, which tells how much is left.
pub fn Globe.polar_triangle(self, known: KnownWay) -> F64 {
  count = 2 + ((known.arc * 220.0 * @a / @b).to_int() else panic("too long an arc"))
  under = (4.0 * @trapezoids(known, 2 * count) - @trapezoids(known, count)) / 3.0
  (@zone(90.0) * longitude_between(known.start, known.end) - under).abs()
}

// The square meters in a ring that's small enough to be flat, as it's seen from above.
pub fn Globe.flat_area(self, corners: [Point]) -> F64 {
  spokes = corners.map(corner => plus(@position(corner), @position(corners[0]), -1.0))
  var normal = [0.0; 3]
  for i in 1..spokes.size {
    (v, w) = (spokes[i - 1], spokes[i])
    across = [v[1] * w[2] - v[2] * w[1], v[2] * w[0] - v[0] * w[2], v[0] * w[1] - v[1] * w[0]]
    normal = plus(normal, across, 0.5)
  }

  up = @gradient(@position(corners[0]))
  dot(normal, up).abs() / dot(up, up).sqrt()
}

pub type Vector = [F64; 3]

fn plus(v: Vector, w: Vector, times: F64) -> Vector {
  [v[0] + w[0] * times, v[1] + w[1] * times, v[2] + w[2] * times]
}

fn dot(v: Vector, w: Vector) -> F64 { v[0] * w[0] + v[1] * w[1] + v[2] * w[2] }

pub fn apart(v: Vector, w: Vector) -> F64 { dot(plus(v, w, -1.0), plus(v, w, -1.0)).sqrt() }

// A place in space, in meters from the globe's center, and a direction there.
pub data Walker { position: Vector, heading: Vector }

pub fn Globe.position(self, point: Point) -> Vector {
  (u, lon) = (@reduced_latitude(point), point.longitude.to_radians())
  [@a * u.cos() * lon.cos(), @a * u.cos() * lon.sin(), @b * u.sin()]
}

// The meters in a straight line between two points.
pub fn Globe.chord(self, start: Point, end: Point) -> F64 {
  apart(@position(start), @position(end))
}

pub fn Globe.walker(self, point: Point, bearing_degrees: F64) -> Walker {
  (lat, lon) = (point.latitude.to_radians(), point.longitude.to_radians())
  north = [-lat.sin() * lon.cos(), -lat.sin() * lon.sin(), lat.cos()]
  east = [-lon.sin(), lon.cos(), 0.0]
  turn = bearing_degrees.to_radians()
  Walker {
    position: @position(point),
    heading: plus(plus([0.0; 3], north, turn.cos()), east, turn.sin()),
  }
}

// Walks straight ahead in small Runge-Kutta steps. This knows nothing of auxiliary spheres: it only
// bends the path as much as it takes to stay on the surface.
pub fn Globe.walk(self, start: Point, bearing_degrees: F64, distance: F64) -> Walker {
  var now = @walker(start, bearing_degrees)
  tightest_radius = @b * @b / @a
  steps = (distance.abs() / tightest_radius * 500.0).ceil().to_int() else panic("too far to walk")
  h = distance / F64(steps)
  for _ in 0..steps {
    k1 = @rates(now)
    k2 = @rates(now.moved(k1, h / 2.0))
    k3 = @rates(now.moved(k2, h / 2.0))
    k4 = @rates(now.moved(k3, h))
    now = now.moved(k1, h / 6.0).moved(k2, h / 3.0).moved(k3, h / 3.0).moved(k4, h / 6.0)
  }

  now
}

fn Globe.rates(self, walker: Walker) -> Walker {
  normal = @gradient(walker.position)
  bend = -dot(walker.heading, @gradient(walker.heading)) / dot(normal, normal)
  Walker { position: walker.heading, heading: plus([0.0; 3], normal, bend) }
}

fn Globe.gradient(self, v: Vector) -> Vector {
  [v[0] / (@a * @a), v[1] / (@a * @a), v[2] / (@b * @b)]
}

fn Walker.moved(self, rates: Walker, h: F64) -> Walker {
  Walker { position: plus(@position, rates.position, h), heading: plus(@heading, rates.heading, h) }
}
