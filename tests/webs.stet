// Random regions whose rings touch and share sides. They're made of the cells of a web, whose
// spokes are shortest ways from a hub, so their ground is known.
import ellipsoid { Point, Region }
import random { Rng }
import ./helpers { measured }
import ./plain { Globe }
import ./regions { extent_of }

// A level, counted outward from the hub, and a spoke. It also names the cell that's beyond that
// level and clockwise from that spoke.
pub type Knot = (Int, Int)

// `points` has each spoke's knots, beginning with the hub. If `is_whole`, the spokes run from pole
// to pole. If `is_blurred`, their knots are off by a last digit, as worked-out points are, so that
// legs which go straight over a pole can pass on either side of it.
pub data Web { globe: Globe, points: List<List<Point>>, is_whole: Bool, is_blurred: Bool = false }

// It's from a few meters to over a radius across.
pub fn web_around(edit rng: Rng, globe: Globe, hub: Point) -> Web {
  (levels, reach) = (2 + rng.below(3), 10.0.pow(-6.0 * rng.float().powi(3)) * globe.b / globe.a)
  points = any_directions(edit rng).map(bearing => {
    arcs = any_shares(edit rng, levels).map(share => share * reach)
    [hub] + arcs.map(arc => globe.known_way(hub, bearing, arc).end)
  })

  Web { globe, points, is_whole: false }
}

// Its spokes are meridians.
pub fn whole_web(edit rng: Rng, globe: Globe) -> Web {
  (levels, hair) = (3 + rng.below(3), [0.0, 1e-13][rng.below(2)])
  points = any_directions(edit rng).map(degrees => {
    between = List.filled_by(levels, i => 180.0 * (F64(i) + 0.1 + 0.8 * rng.float()) / F64(levels))
    ([0.0] + between + [180.0]).map(colatitude => {
      Point(90.0 - colatitude, 7.0 - degrees + hair * (rng.float() - 0.5))
    })
  })

  Web { globe, points, is_whole: true, is_blurred: hair > 0.0 }
}

// In degrees. Each has an opposite, and some are close together.
fn any_directions(edit rng: Rng) -> List<F64> {
  var half: List<F64> = [0.0, 90.0]
  for _ in 0..rng.below(4) {
    _ = half.push_unique((half[rng.below(half.size)] + [1.0, 3.0, 40.0][rng.below(3)]) % 180.0)
  }

  turn = if rng.chance(0.5) { 0.0 } else { F64(rng.below(90)) + 0.5 }
  (half.sorted() + half.sorted().map(degrees => degrees + 180.0)).map(degrees => degrees + turn)
}

// They rise by uneven steps, to at most 1.
fn any_shares(edit rng: Rng, count: Size) -> List<F64> {
  var share = 0.0
  List.filled_by(count, _ => {
    share += (0.05 + 0.95 * rng.float().powi(2)) / F64(count)
    share
  })
}

fn Web.levels(self) -> Size { @points[0].size - 1 }

fn Web.point(self, knot: Knot) -> Point { @points[knot.1][knot.0] }

pub fn Web.cells(self) -> List<Knot> {
  List.filled_by(@levels() * @points.size, i => (i / @points.size, i % @points.size))
}

// Where the spokes meet, they have one knot between them.
fn Web.corners(self, cell: Knot) -> List<Knot> {
  (level, spoke) = cell
  next = (spoke + 1) % @points.size
  if level == 0 { return [(0, 0), (1, next), (1, spoke)] }
  if @is_whole and level + 1 == @levels() { return [(level, spoke), (level, next), (level + 1, 0)] }
  [(level, spoke), (level, next), (level + 1, next), (level + 1, spoke)]
}

// A point that's well inside a cell.
pub fn Web.middle(self, cell: Knot) -> Point {
  corners = @corners(cell).map(knot => @point(knot))
  @between(@between(corners[0], corners[1]), @between(corners[2], corners[corners.size - 1]))
}

fn Web.between(self, from: Point, to: Point) -> Point {
  way = measured(@globe, from, to)
  @globe.known_way(from, way.start_bearing, 0.47 * way.distance / @globe.a).end
}

pub fn Web.area(self, cell: Knot) -> F64 {
  extent_of(@globe, Region(@corners(cell).map(knot => @point(knot)))).area
}

// Some cells, and the ring of knots around them.
data Patch { cells: List<Knot>, ring: List<Knot> }

pub data Patchwork { region: Region, ground: List<Knot> }

// It has under half of the globe. On a whole web, it often has both poles and the whole date line.
pub fn Web.any_patchwork(self, edit rng: Rng) -> Patchwork {
  is_framed = @is_whole and rng.chance(0.5)
  allowed = @cells().filter(cell => not is_framed or @is_by_frame(cell) or rng.chance(0.2))
  outer = @grown(edit rng, allowed, [], rng.below(if is_framed { 600 } else { 150 }))
  var ground = copy outer.cells, fences = sides(outer.ring), holes = List<List<Point>>()

  // At a pole, a blurred web's rings cross by rounding. Only two rings are sure to come out right.
  for _ in 0..if @is_blurred { 1 } else { rng.below(6) } {
    if ground.size < 2 { break }
    hole = @grown(edit rng, ground, fences, rng.below([10, 10, 200][rng.below(3)]))
    ground.retain(cell => not hole.cells.has(cell))
    fences += sides(hole.ring)
    holes.push(@written(edit rng, hole.ring))
  }

  Patchwork { region: Region(@written(edit rng, outer.ring), holes), ground }
}

fn Web.is_by_frame(self, cell: Knot) -> Bool {
  (east, west) = (@point((1, cell.1)), @point((1, (cell.1 + 1) % @points.size)))
  cell.0 == 0 or cell.0 + 1 == @levels() or east.longitude < west.longitude
}

// Takes in neighbors at random, but never across a fence. Where the patch comes round to meet
// itself, its ring touches itself at a knot, or runs along itself as a slit does.
fn Web.grown(self, edit rng: Rng, allowed: [Knot], fences: [(Knot, Knot)], tries: Size) -> Patch {
  (first, may_slit) = (allowed[rng.below(allowed.size)], rng.chance(0.5))
  var patch = Patch { cells: [first], ring: @corners(first) }, area = @area(first)
  for _ in 0..tries {
    ring = begun_at(patch.ring, rng.below(patch.ring.size))
    cell = allowed.first_where(cell => sides(@corners(cell)).has((ring[1], ring[0]))) else continue
    if patch.cells.has(cell) or fences.has((ring[0], ring[1])) { continue }
    if area + @area(cell) > 6.0 * @globe.a * @globe.b { continue }

    corners = @corners(cell)
    detour = begun_at(corners, corners.find(ring[0]) else panic("it has that side"))
    wider = without_spikes(detour + ring[2..])
    if not may_slit and sides(wider).any(((from, to)) => sides(wider).has((to, from))) { continue }
    if @is_blurred and Set.of(wider).size < wider.size { continue }
    patch = Patch { cells: patch.cells + [cell], ring: wider }
    area += @area(cell)
  }

  patch
}

fn begun_at<T: Copy>(ring: [T], start: Size) -> List<T> { ring[start..] + ring[..start] }

fn sides(ring: [Knot]) -> List<(Knot, Knot)> {
  List.filled_by(ring.size, i => (ring[i], ring[(i + 1) % ring.size]))
}

// A spike is a step there and straight back.
fn without_spikes(take ring: List<Knot>) -> List<Knot> {
  while List.filled_by(ring.size, i => ring[i] == ring[(i + 2) % ring.size]).find(true) is some(i) {
    ring = begun_at(ring, i)[2..].list()
  }

  ring
}

// Some knots that the ring passes straight through are left out, so that a neighbor shares only
// part of that leg, or touches it in the middle.
fn Web.written(self, edit rng: Rng, knots: [Knot]) -> List<Point> {
  var ring: List<Knot> = begun_at(knots, rng.below(knots.size))
  for i in reverse 0..ring.size {
    (before, after) = (ring[(i + ring.size - 1) % ring.size], ring[(i + 1) % ring.size])
    if @is_straight(before, ring[i], after) and rng.chance(0.5) { _ = ring.remove(i) }
  }

  if rng.chance(0.5) { ring.reverse() }
  ring.map(knot => @point(knot))
}

// Whether the shortest way between two knots passes through another.
fn Web.is_straight(self, from: Knot, through: Knot, to: Knot) -> Bool {
  length = measured(@globe, @point(from), @point(to)).distance
  legs = [from, to].sum(end => measured(@globe, @point(end), @point(through)).distance)
  spokes = [from, through, to].filter(knot => not @is_hub(knot)).map(knot => knot.1)
  spokes.all(spoke => (spoke - spokes[0]) % (@points.size / 2) == 0)
    and legs < 1.001 * length
    and length < 2.5 * @globe.b
}

fn Web.is_hub(self, knot: Knot) -> Bool { knot.0 == 0 or (@is_whole and knot.0 == @levels()) }
