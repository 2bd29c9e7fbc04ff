// Routes, which are lists of points that are joined by the shortest ways between them.

part of ellipsoid

// That's enough to go once round the Earth with a point every meter, and takes 800 MB.
pub const default_max_points = 50_000_000

// `original_indexes` says where each of the given points went, so that a caller can carry over what
// it knows about them, such as their names or times.
pub data FilledRoute { points: List<Point>, original_indexes: List<Size> }

// Divides each leg into as few equal steps as it takes for none to be longer than `max_spacing`.
// It fails with `too_many_points` if the whole route, with the given points, would have more than
// `max_points`. If you raise that, make sure that there's memory for them.
pub fn Ellipsoid.add_points(
  self,
  route: [Point],
  max_spacing: F64,
  max_points: Size = default_max_points,
) -> FilledRoute fails Problem {
  claim terminates
  claim if succeeds { keeps_route(result.points, result.original_indexes, route) }
  claim if succeeds { result.points.size <= max_points }

  // A route that's too long is refused before any of its points are made.
  claim if fails :too_many_points {
    Divider.new never called and Ellipsoid.interleave never called
  }

  if not (max_spacing > 0.0) { fail :bad_spacing }
  if route.size > max_points { fail :too_many_points }
  if route.is_empty() { return FilledRoute { points: [], original_indexes: [] } }

  // Count first, so that too many points are refused before they take any memory.
  var legs = List<Leg>(), total: Size = route.size
  for i, solution in @measure(route[..route.size - 1], route[1..]) {
    invariant total == route.size + legs.sum(leg => leg.added_count) and total <= max_points

    :converged(way) = solution else fail :leg_not_converged(i)
    count = points_to_add(way, max_spacing, max_points - total) else fail :too_many_points
    legs.push(Leg(route[i], route[i + 1], way, count))
    total += count
  }

  @interleave(route, legs, total)
}

// The fewest points that leave no step longer than the spacing, or none if there's no room for
// them.
fn points_to_add(way: Geodesic, max_spacing: F64, room: Size) -> Size? {
  claim if result is some(count) { count <= room }

  steps = max((way.distance / max_spacing).ceil(), 1.0)
  (steps - 1.0).to_int(0, room)
}

// Every point of the route is in `points`, to the last bit and in the same order, and nothing comes
// before its first point or after its last.
pub spec fn keeps_route(points: [Point], indexes: [Size], route: [Point]) -> Bool {
  indexes.size == route.size
    and (every i in 0..route.size {
      indexes[i] < points.size and identical(points[indexes[i]], route[i])
    })
    and (every i in 1..route.size { indexes[i - 1] < indexes[i] })
    and if route.size == 0 {
      points.size == 0
    } else {
      indexes[0] == 0 and indexes[route.size - 1] == points.size - 1
    }
}

fn Ellipsoid.interleave(self, route: [Point], legs: [Leg], total: Size) -> FilledRoute
    fails Problem {
  require route.size == legs.size + 1
  claim if succeeds { keeps_route(result.points, result.original_indexes, route) }
  claim if succeeds {
    result.points.size == route.size + legs.sum(leg => leg.added_count)
  }

  var divider = Divider(@shape, legs, trips => @destinations(trips))
  var points = List<Point>(), original_indexes = List<Size>()
  points.reserve_exact(total)
  original_indexes.reserve_exact(route.size)
  points.push(route[0])
  original_indexes.push(0)
  for i in 0..legs.size {
    divider.add_next(edit points)
    original_indexes.push(points.size)
    points.push(route[i + 1])
  }

  FilledRoute { points, original_indexes }
}

// Cuts a route wherever it crosses the 180th meridian, so that each piece can be drawn on a flat
// map. A piece ends at the crossing, and the next begins there, on the map's other edge. A point
// that's on the line itself is given the longitude of its own piece's edge, 180 or -180.
pub fn Ellipsoid.split_at_date_line(self, route: [Point]) -> List<List<Point>> fails Problem {
  claim terminates
  claim if succeeds {
    every piece in result { piece.size > 0 and never_jumps(piece) }
  }

  claim if succeeds { is_route_with_cuts(joined(result), route) }

  // Each cut adds at most its two points.
  claim if succeeds and route.size > 0 { joined(result).size <= route.size + 2 * (result.size - 1) }
  claim if succeeds {
    every i in 1..result.size { is_cut(result[i - 1], result[i]) }
  }

  // A route that stays away from the line is never refused or changed.
  claim if route.size > 0 and stays_inland(route) {
    succeeds and result.size == 1 and identical(result[0][..], route)
  }

  first = route.first() else return []
  first_inland = route.first_where(point => not is_on_date_line(point)) else first
  var pieces = List<List<Point>>(), i = run_end(route, 0)
  var piece = new_piece(on_side_of(first, first_inland), i - 1)
  proof keeps_next([], [], piece[0], route[0])
  proof keeps_run(piece, route, 1, i)
  piece.extend(route[1..i])
  while i < route.size {
    invariant 0 < i <= route.size
    invariant not stays_inland(route)
      or (i == route.size and pieces.size == 0 and identical(piece[..], route))
    invariant piece.size > 0 and never_jumps(piece)
    invariant every done in pieces { done.size > 0 and never_jumps(done) }
    invariant is_route_with_cuts(joined(pieces) + piece, route[..i])
    invariant joined(pieces).size + piece.size <= i + 2 * pieces.size
    invariant every n in 1..pieces.size { is_cut(pieces[n - 1], pieces[n]) }
    invariant pieces.size == 0 or is_cut(pieces[pieces.size - 1], piece)

    last = piece[piece.size - 1]
    next = on_side_of(route[i], last)
    end = run_end(route, i)
    if (next.longitude - last.longitude).abs() > 180.0 {
      proof jump_changes_sides(last, next)
      var cut = last
      if not is_on_date_line(last) {
        cut = date_line.crossing(@shape, last, next, @max_search_steps)
          else fail :leg_not_converged(i - 1)
        piece.push(edge_beside(last, cut))
        prove is_route_with_cuts(joined(pieces) + piece, route[..i])
      }

      pieces.push(replace(edit piece, new_piece(edge_beside(next, cut), end - i)))
      prove is_route_with_cuts(joined(pieces) + piece, route[..i])
    }

    piece.push(next)
    prove is_route_with_cuts(joined(pieces) + piece, route[..i + 1])
    proof keeps_run(joined(pieces) + piece, route, i + 1, end)
    piece.extend(route[i + 1..end])
    i = end
  }

  pieces.push(piece)
  pieces
}

pub spec fn stays_inland(route: [Point]) -> Bool {
  never_jumps(route) and every point in route { point.longitude.abs() < 180.0 }
}

// All of the pieces' points, in order.
pub spec fn joined(pieces: [List<Point>]) -> [Point] {
  last = pieces.last() else return []
  joined(pieces[..pieces.size - 1]) + last
}

// The points are all of the route's, in order, with nothing among them but some on the date line.
pub spec fn is_route_with_cuts(points: [Point], route: [Point]) -> Bool {
  last = points.last() else return route.size == 0
  earlier = points[..points.size - 1]
  (route.last() is some(original)
      and is_kept(last, original)
      and is_route_with_cuts(earlier, route[..route.size - 1]))
    or (last.longitude.abs() == 180.0 and route.size > 0 and is_route_with_cuts(earlier, route))
}

// The point is the original to the last bit, except that 180 and -180 may be swapped.
pub spec fn is_kept(point: Point, original: Point) -> Bool {
  identical(point, original)
    or (identical(point.latitude, original.latitude)
      and point.longitude.abs() == 180.0
      and original.longitude.abs() == 180.0)
}

// One piece ends on an edge of the map, and the next begins straight across from there.
pub spec fn is_cut(before: [Point], after: [Point]) -> Bool {
  before.last() is some(leaving)
    and after.first() is some(entering)
    and identical(leaving.latitude, entering.latitude)
    and leaving.longitude.abs() == 180.0
    and entering.longitude == -leaving.longitude
}

// A piece with room for some more of the route, and for a cut after that.
fn new_piece(first: Point, more: Size) -> List<Point> {
  claim result.size == 1 and identical(result[0], first)

  var piece = List<Point>()
  piece.reserve_exact(more + 2)
  piece.push(first)
  piece
}

// Where the run of points from `start` ends. After its first point, a run neither touches the date
// line nor crosses it, so it can be copied as it is.
simd fn run_end(route: [Point], start: Size) -> Size {
  require start < route.size
  claim start < result <= route.size
  claim result == start + 1 or not is_on_date_line(route[start])
  claim result == route.size
    or is_on_date_line(route[start])
    or meets_date_line(route[result - 1], route[result])
  claim every i in start + 1..result { not meets_date_line(route[i - 1], route[i]) }

  if is_on_date_line(route[start]) { return start + 1 }
  var end: Size = start + 1
  while end + 16 <= route.size {
    (before, after) = (route[end - 1..end + 15], route[end..end + 16])
    if masks.bitmask_x16(k => meets_date_line(before[k], after[k])) != 0 { break }
    end += 16
  }

  while end < route.size and not meets_date_line(route[end - 1], route[end]) { end += 1 }
  end
}

inline fn meets_date_line(from: Point, to: Point) -> Bool {
  is_on_date_line(to) | ((to.longitude - from.longitude).abs() > 180.0)
}

// No step spans more than half of the map.
pub spec fn never_jumps(piece: [Point]) -> Bool {
  every i in 1..piece.size { (piece[i].longitude - piece[i - 1].longitude).abs() <= 180.0 }
}
