// Finds a point that's well inside an outline on the map, whose steps are shortest ways.
import ./frame { is_along_frame }
import ./full_search
import ./lines { Line }
import ./rings
import ./shape { Shape }
import ./tolerances { blur, safe_depth }
import ./values { Point }

// Each pass tries up to this many times as many meridians as the last, and walks the whole outline.
// So the first is cheap, and even a million corners take only seven.
const growth_per_pass = 8

// A few meridians nearly always give a safe depth. If the outline is pinched on all of those, more
// and more are tried.
pub fn point_in(shape: Shape, outline: Line) -> Point? {
  meridians = meridians_between(shape, outline.points)
  var spot = Spot { point: outline.first(), depth: 0.0 }, stride = meridians.size + 1
  while spot.depth < safe_depth(shape) and stride > 1 {
    decreases stride

    stride = stride.ceil_div(growth_per_pass)
    var few = List<F64>()
    for i in 0..meridians.size by stride { few.push(meridians[i]) }
    spot = try deepest(shape, outline, few)
  }

  spot.point
}

// There's one halfway from each point's longitude to the next, unless only rounding parts those.
fn meridians_between(shape: Shape, points: [Point]) -> List<F64> {
  longitudes = points.map(point => point.longitude).sorted()
  [west, .., east] = longitudes else return []
  min_gap = min(blur(shape), (east - west) / F64(longitudes.size))
  var meridians = List<F64>()
  for i in 1..longitudes.size {
    gap = longitudes[i] - longitudes[i - 1]
    if gap > min_gap { meridians.push(longitudes[i] - gap / 2.0) }
  }

  meridians
}

// `depth` is roughly the degrees from the point to the steps that are north and south of it.
data Spot { point: Point, depth: F64 }

// Where a step passes a meridian. `level` is 1 if it runs east or west, and near 0 if it's steep.
data Passing { longitude: F64, latitude: F64, level: F64 }

// The point that's farthest inside the outline, on any of some meridians, which go from west to
// east.
fn deepest(shape: Shape, outline: Line, meridians: [F64]) -> Spot? {
  var passings = List<Passing>()
  for i in 1..outline.points.size {
    (from, to) = (outline.points[i - 1], outline.points[i])
    (west, east) = (min(from.longitude, to.longitude), max(from.longitude, to.longitude))
    for longitude in meridians[meridians.partition_point(each => each < west)..] {
      if longitude >= east { break }
      latitude = try latitude_at(shape, from, to, longitude)
      level = (east - west) / (east - west).hypot(to.latitude - from.latitude)
      passings.push(Passing { longitude, latitude, level })
    }
  }

  // Going north along a meridian, the steps lead in and out by turns.
  passings.sort_by(passing => (passing.longitude, passing.latitude))
  var best = Spot { point: outline.first(), depth: 0.0 }
  for i in 1..passings.size by 2 {
    (south, north) = (passings[i - 1], passings[i])
    half = (north.latitude - south.latitude) / 2.0
    depth = half * min(south.level, north.level)
    if depth > best.depth {
      best = Spot { point: try Point.if_on_globe(south.latitude + half, south.longitude), depth }
    }
  }

  best
}

// The step has to span the longitude. It's turned with the globe until that's the date line.
fn latitude_at(shape: Shape, from: Point, to: Point, longitude: F64) -> F64? {
  if is_along_frame(from, to) { return from.latitude }

  (start, end) = rings.as_measured((from, to))
  (turned_start, turned_end) = (try turned(start, longitude), try turned(end, longitude))
  full_search.crossing(shape, turned_start, turned_end)?.latitude
}

fn turned(point: Point, longitude: F64) -> Point? {
  east = point.longitude - longitude
  Point.if_on_globe(point.latitude, if east > 0.0 { east - 180.0 } else { east + 180.0 })
}
