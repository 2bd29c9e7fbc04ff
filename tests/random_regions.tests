import ellipsoid { Ellipsoid, Point, Region }
import random { Rng }
import ./helpers { any_globe, awkward_route, globes }
import ./pieces { area_fault, map_fault, rings_of }
import ./regions { awkward_triangle, extent_of, has_area, has_opposite_corners, star_with_hole }
import ./splits { checked_split, no_spacing }
import ./tiles { Tile, Tiling, all_tiles, any_tiled_region, any_tiling, rows }

test "tiled regions have their tiles' area, and their pieces fill just those tiles" (seed: u32) {
  var rng = random.new(seed)
  tiled = any_tiled_region(edit rng)
  (globe, tiling) = (tiled.globe, tiled.tiling)
  pieces = checked_split(globe, tiled.region)
  expect tiled.misfilled_tile(pieces) is none
  expect tiled.misfilled_tile(pieces.flat_map(piece => checked_split(globe, piece))) is none

  areas_by_row = List.filled_by(rows, row => {
    extent_of(globe, Tiling { outer: [(row, 0)], holes: [] }.region(edit rng, 0.0)).area
  })

  ground = all_tiles().filter(tile => tiling.is_ground(tile))
  expect has_area(globe, tiled.region, ground.sum(((row, _)) => areas_by_row[row]))
  if tiled.shift == 0.0 and tiling.holes.is_empty() {
    expect pieces.size == parts_on_map(tiling.outer)
  }
}

test "moving each corner on the date line by up to 1e-12 degrees changes no piece" (seed: u32) {
  var rng = random.new(seed)
  region = any_tiling(edit rng).region(edit rng, 0.0)
  moved = rings_of(region).map(ring => ring.map(corner => {
    hair = if corner.longitude.abs() == 180.0 { 2e-12 * (rng.float() - 0.5) } else { 0.0 }
    Point(corner.latitude, corner.longitude + hair)
  }))

  // A corner that moved across is at -180 rather than 180, which can change an added point's last
  // digits.
  exact = moved.map(ring => ring.map(corner => {
    if corner.longitude.abs() < 179.0 {
      corner
    } else {
      Point(corner.latitude, corner.longitude.round())
    }
  }))

  (globe, spacing) = (Ellipsoid.wgs84(), [no_spacing, 700_000.0][rng.below(2)])
  pieces = globe.split_region(Region(moved[0], moved[1..]), spacing)
  expect pieces == globe.split_region(Region(exact[0], exact[1..]), spacing)
}

// The groups of tiles that join without crossing the date line.
fn parts_on_map(tiles: [Tile]) -> Size {
  var left = Set.of(tiles), count: Size = 0
  while left.keys().first() is some(first) {
    count += 1
    var waiting: List<Tile> = [first]
    while waiting.pop() is some((row, column)) {
      if not left.has((row, column)) { continue }
      _ = left.swap_remove((row, column))
      waiting.extend([(row + 1, column), (row - 1, column), (row, column + 1), (row, column - 1)])
    }
  }

  count
}

test "a star of any size keeps its ground, with a hole, around an awkward point" (seed: u32) {
  var rng = random.new(seed)
  globe = any_globe(edit rng)
  expect not checked_split(globe, star_with_hole(edit rng, globe)).is_empty()
}

test "any three awkward corners keep their ground" (seed: u32) {
  var rng = random.new(seed)
  for globe in globes {
    corners = awkward_triangle(edit rng)
    pieces = Ellipsoid(globe.a, globe.b).split_region(Region(corners))
    expect map_fault(Region(corners), pieces) is none

    // Between nearly opposite points, the last digit of a cut can move the way by meters.
    if not has_opposite_corners(globe, corners) {
      expect area_fault(globe, Region(corners), pieces) is none
    }
  }
}

test "rings that cross still get an area that isn't negative, and closed pieces" (seed: u32) {
  var rng = random.new(seed)
  globe = any_globe(edit rng)
  region =
    Region(awkward_route(edit rng), List.filled_by(rng.below(3), _ => awkward_route(edit rng)))
  expect extent_of(globe, region).area >= 0.0
  for piece in Ellipsoid(globe.a, globe.b).split_region(region) {
    for ring in rings_of(piece) { expect ring.size >= 4 and ring.first() == ring.last() }
  }
}
