// What has to be true of any region's pieces, checked in plain ways.
import ellipsoid { Point, Region }
import math { exact_dot }
import ./helpers { PointBits, degrees_apart, earth, measured, millimeter, point_bits }
import ./plain { Globe }
import ./regions { extent_of }

pub fn is_inland(point: Point) -> Bool {
  point.latitude.abs() < 90.0 and point.longitude.abs() < 180.0
}

pub fn rings_of(region: Region) -> List<List<Point>> { [region.outer] + region.holes }

pub fn area_fault(globe: Globe, region: Region, pieces: [Region]) -> Str? {
  whole = extent_of(globe, region)
  extents = pieces.map(piece => extent_of(globe, piece))
  strips = millimeter * max(whole.perimeter, extents.sum(extent => extent.perimeter))
  if not ((extents.sum(extent => extent.area) - whole.area).abs() <= strips) {
    return "the areas don't add up"
  }

  none
}

// What has to hold of the pieces' rings, with or without added points.
pub fn ring_fault(pieces: [Region]) -> Str? {
  for piece in pieces {
    if map_area(piece.outer) < 0.0 { return "an outer ring is clockwise" }
    if piece.holes.any(hole => map_area(hole) > 0.0) { return "a hole is counterclockwise" }
  }

  for ring in pieces.flat_map(piece => rings_of(piece)) {
    if ring.size < 4 or ring.first() != ring.last() { return "a ring isn't closed" }
    for i in 1..ring.size {
      if (ring[i].longitude - ring[i - 1].longitude).abs() > 180.0 { return "a ring jumps" }
      if ring[i] == ring[i - 1] { return "a point is repeated" }
    }
  }

  none
}

pub fn map_fault(region: Region, pieces: [Region]) -> Str? {
  if ring_fault(pieces) is some(reason) { return reason }
  drawn = pieces.flat_map(piece => rings_of(piece))
  given = rings_of(region).map(ring => ring.map(corner => as_split(corner)))

  // Each step between inland points has to be one of the legs, and each inland corner has to be
  // used.
  corners = Set.of(inland_bits(given))
  if not pieces.is_empty() and Set.of(inland_bits(drawn)) != corners {
    return "the corners aren't the same"
  }

  // The exception is a slit, which goes there and back. It's only inland if holes hide the poles.
  legs = Set.of(given.flat_map(ring => inland_steps(ring)))
  others = drawn.flat_map(ring => inland_steps(ring)).filter(step => not legs.has(step))
  is_slit = others.size == 2 and others[0] == others[1] and not region.holes.is_empty()
  if not (others.is_empty() or is_slit) { return "the corners are out of order" }

  none
}

// A split takes a corner that's within 1e-12 degrees of the date line to be on it.
fn as_split(corner: Point) -> Point {
  if corner.longitude.abs() < 179.999999999999 { corner } else { Point(corner.latitude, 180.0) }
}

fn inland_bits(rings: [List<Point>]) -> List<PointBits> {
  rings.flat_map(ring => ring.filter(point => is_inland(point)).map(point => point_bits(point)))
}

// Whichever way they run.
fn inland_steps(ring: [Point]) -> List<(PointBits, PointBits)> {
  steps = List.filled_by(ring.size, i => (ring[i], ring[(i + 1) % ring.size]))
  steps
    .filter(((from, to)) => from != to and is_inland(from) and is_inland(to))
    .map(((from, to)) => if point_bits(from) < point_bits(to) {
      (point_bits(from), point_bits(to))
    } else {
      (point_bits(to), point_bits(from))
    })
}

// The square degrees in a closed ring, which are positive if it's counterclockwise on the map.
pub fn map_area(ring: [Point]) -> F64 {
  (xs, ys) = (ring.map(point => point.longitude), ring.map(point => point.latitude))
  last = ring.size - 1
  exact_dot(xs[..last] + xs[1..], ys[1..] + ys[..last].map(y => -y)) / 2.0
}

// Whether a closed ring has these points, with their latitudes to 8 places and their longitudes
// exactly.
pub fn runs_through(ring: [Point], expected: [(F64, F64)]) -> Bool {
  matches_in_order(ring, expected, (point, (latitude, longitude)) => {
    (point.latitude - latitude).abs() <= 1e-8 and point.longitude == longitude
  })
}

// Whether a closed ring has these points, to a millimeter on the Earth and on the same side of the
// map. That suits added points, whose longitudes are worked out too.
pub fn runs_near(ring: [Point], expected: [(F64, F64)]) -> Bool {
  places = expected.map(((latitude, longitude)) => Point(latitude, longitude))
  matches_in_order(ring, places, (point, place) => {
    earth.chord(point, place) <= millimeter and (point.longitude - place.longitude).abs() <= 1e-6
  })
}

// The ring may begin at any of the expected points.
fn matches_in_order<T>(ring: [Point], expected: [T], matches: fn(Point, T) -> Bool) -> Bool {
  indexes = List.filled_by(expected.size, i => i)
  ring.size == expected.size + 1 and indexes.any(shift => {
    indexes.all(i => matches(ring[(i + shift) % expected.size], expected[i]))
  })
}

// Whether a map that draws straight lines would fill this point.
pub fn fills(piece: Region, point: Point) -> Bool {
  surrounds(piece.outer, point) and not piece.holes.any(hole => surrounds(hole, point))
}

fn surrounds(ring: [Point], point: Point) -> Bool {
  var is_inside = false
  for i in 1..ring.size {
    (from, to) = (ring[i - 1], ring[i])
    if (from.latitude < point.latitude) == (to.latitude < point.latitude) { continue }
    share = (point.latitude - from.latitude) / (to.latitude - from.latitude)
    if from.longitude + share * (to.longitude - from.longitude) < point.longitude {
      is_inside = not is_inside
    }
  }

  is_inside
}

// Whether a piece has this point, if its steps are taken as shortest ways.
pub fn covers(globe: Globe, piece: Region, point: Point) -> Bool {
  var is_inside = false
  for ring in rings_of(piece) {
    for i in 1..ring.size {
      if passes_north(globe, ring[i - 1], ring[i], point) { is_inside = not is_inside }
    }
  }

  is_inside
}

fn passes_north(globe: Globe, from: Point, to: Point, point: Point) -> Bool {
  (west, east) = if from.longitude < to.longitude { (from, to) } else { (to, from) }
  if not (west.longitude <= point.longitude < east.longitude) { return false }
  if west.latitude.abs() == 90.0 { return west.latitude > 0.0 }
  degrees_apart(measured(globe, west, east).start_bearing, 0.0)
    < degrees_apart(measured(globe, west, point).start_bearing, 0.0)
}
