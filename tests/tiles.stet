// Random regions that are made of a grid's tiles, so that their ground is known. Their rings often
// run along the date line, touch a pole or go around one.
import ellipsoid { Point, Region }
import random { Rng }
import ./helpers { earth_or_saturn }
import ./pieces { fills }
import ./plain { Globe }

pub const rows = 12
const columns = 24
const degrees = 15.0

// A row from the south, and a column from the west. It also names the tile's southwest corner.
pub type Tile = (Int, Int)

pub data Tiling { outer: List<Tile>, holes: List<List<Tile>> }

pub fn Tiling.is_ground(self, tile: Tile) -> Bool {
  @outer.has(tile) and not @holes.any(hole => hole.has(tile))
}

// A tiling's region, on a grid that's been moved east by `shift` degrees.
pub data TiledRegion { globe: Globe, shift: F64, tiling: Tiling, region: Region }

// Its corners are often on the date line, or a hair from it.
pub fn any_tiled_region(edit rng: Rng) -> TiledRegion {
  globe = earth_or_saturn(edit rng)
  shift = [0.0, 0.0, degrees / 2.0, 3e-14, -1e-12, 2e-12, 1e-8][rng.below(7)]
  tiling = any_tiling(edit rng)
  TiledRegion { globe, shift, tiling, region: tiling.region(edit rng, shift) }
}

// The pieces have to fill each tile of the ground once, and no others.
pub fn TiledRegion.misfilled_tile(self, pieces: [Region]) -> Tile? {
  all_tiles().first_where(((row, column)) => {
    count = if @tiling.is_ground((row, column)) { 1 } else { 0 }
    [0.25, 0.75].any(across => {
      longitude = (F64(column) + across) * degrees - 180.0 + @shift
      point = Point((F64(row) + 0.5) * degrees - 90.0, longitude)
      pieces.count(piece => fills(piece, point)) != count
    })
  })
}

pub fn all_tiles() -> List<Tile> {
  List.filled_by(rows * columns, i => (i / columns, i % columns))
}

// It has under half of the globe.
pub fn any_tiling(edit rng: Rng) -> Tiling {
  everywhere = all_tiles()
  (width, height) = (1 + rng.below(columns), 1 + rng.below(rows))
  allowed = match rng.below(4) {
    0 => everywhere.filter(((row, column)) => row < 3 or row > 8 or column < 2 or column > 21)
    1 => everywhere.filter(((row, column)) => row < height and (column + 5) % columns < width)
    else => everywhere
  }

  outer = grown(edit rng, allowed, rng.below(900))
  var holes = List<List<Tile>>(), taken = outline(outer) else panic("it has no outline")
  for _ in 0..rng.below(4) {
    free = outer
      .filter(tile => not corners(tile).any(corner => taken.has(corner)))
      .filter(tile => not holes.any(hole => hole.has(tile)))
    if free.is_empty() { break }
    hole = grown(edit rng, free, rng.below(60))
    taken += outline(hole) else panic("it has no outline")
    holes.push(hole)
  }

  Tiling { outer, holes }
}

// Adds neighbors at random, so long as the tiles keep one simple outline.
fn grown(edit rng: Rng, allowed: [Tile], tries: Size) -> List<Tile> {
  var tiles: List<Tile> = [allowed[rng.below(allowed.size)]], share = 0.0
  for _ in 0..tries {
    (row, column) = tiles[rng.below(tiles.size)]
    (up, right) = [(0, 1), (0, -1), (1, 0), (-1, 0)][rng.below(4)]
    tile = (row + up, (column + right).floor_mod(columns))
    if tiles.has(tile) or not allowed.has(tile) { continue }

    tiles.push(tile)
    if outline(tiles) is none {
      _ = tiles.pop()
      continue
    }

    // The sines of the rows' middles add up to 7.66.
    share += ((F64(tile.0) + 0.5) * degrees).to_radians().sin() / F64(columns) / 7.66
    if share > 0.45 { break }
  }

  tiles
}

// Counterclockwise. Each pole is one corner.
fn corners(tile: Tile) -> [Tile; 4] {
  (row, column) = tile
  next = (column + 1) % columns
  (south, north) = (if row == 0 { 0 } else { 1 }, if row + 1 == rows { 0 } else { 1 })
  [(row, column * south), (row, next * south), (row + 1, next * north), (row + 1, column * north)]
}

// It's none unless the tiles have just one, which doesn't touch itself.
fn outline(tiles: [Tile]) -> List<Tile>? {
  var sides = Set<(Tile, Tile)>()
  for tile in tiles {
    around = corners(tile)
    for i in 0..4 { _ = sides.add((around[i], around[(i + 1) % 4])) }
  }

  var next = Map<Tile, Tile>()
  for (from, to) in sides {
    if sides.has((to, from)) { continue }
    if next.has(from) { return none }
    next[from] = to
  }

  var ring: List<Tile> = [next.keys()[0]]
  while next.get(ring[ring.size - 1]) is some(to) and to != ring[0] { ring.push(to) }
  if ring.size == next.size { ring } else { none }
}

// The grid is moved east by `shift` degrees. Each ring is written in one of the ways that it could
// be.
pub fn Tiling.region(self, edit rng: Rng, shift: F64) -> Region {
  Region(written(edit rng, @outer, shift), @holes.map(hole => written(edit rng, hole, shift)))
}

fn written(edit rng: Rng, tiles: [Tile], shift: F64) -> List<Point> {
  around = outline(tiles) else panic("it has no outline")
  start = rng.below(around.size)
  var ring = List<Point>()
  for (row, column) in around[start..] + around[..start] {
    longitude = if row == 0 or row == rows {
      [0.0, 180.0, 77.7][rng.below(3)]
    } else {
      (if column == 0 and rng.chance(0.5) { 180.0 } else { F64(column) * degrees - 180.0 }) + shift
    }

    ring.grow_by(if rng.chance(0.1) { 2 } else { 1 }, Point(F64(row) * degrees - 90.0, longitude))
  }

  if rng.chance(0.5) { ring.reverse() }
  ring
}
