import ellipsoid { Ellipsoid, Point, Region }
import random { Rng }
import ./helpers { earth_or_saturn }
import ./pieces { area_fault, covers, ring_fault }
import ./splits { any_spacing, checked_split, no_spacing }
import ./webs { Web, web_around, whole_web }

// The pieces have to cover the cells of its ground once, cover no others, and add up. So do the
// pieces of those pieces.
fn check_patchwork(edit rng: Rng, web: Web) {
  (globe, patchwork) = (web.globe, web.any_patchwork(edit rng))
  var pieces: List<Region> = [patchwork.region]
  for _ in 0..2 {
    spacing = if rng.chance(0.5) {
      no_spacing
    } else {
      any_spacing(edit rng, globe, patchwork.region, min_steps: 5.0)
    }

    pieces = pieces.flat_map(piece => Ellipsoid(globe.a, globe.b).split_region(piece, spacing))
    expect (area_fault(globe, patchwork.region, pieces) else ring_fault(pieces)) is none
    for cell in web.cells() {
      middle = web.middle(cell)
      count = if patchwork.ground.has(cell) { 1 } else { 0 }
      expect pieces.count(piece => covers(globe, piece, middle)) == count
    }
  }
}

test "rings that touch near the date line keep just their ground" (seed: u32) {
  var rng = random.new(seed)
  globe = earth_or_saturn(edit rng)
  offset = (rng.float() - 0.5) * 10.0.pow(2.0 - 8.0 * rng.float())
  hub = Point(178.0 * rng.float() - 89.0, 180.0 + offset)
  check_patchwork(edit rng, web_around(edit rng, globe, hub))
}

test "rings that touch anywhere from pole to pole keep just their ground" (seed: u32) {
  var rng = random.new(seed)
  globe = earth_or_saturn(edit rng)
  check_patchwork(edit rng, whole_web(edit rng, globe))
}

test "rings that touch on the date line keep just their ground" (seed: u32) {
  var rng = random.new(seed)
  globe = earth_or_saturn(edit rng)
  hub = Point([0.0, 60.0, -75.0, 178.0 * rng.float() - 89.0][rng.below(4)], 180.0)
  check_patchwork(edit rng, web_around(edit rng, globe, hub))
}

// The loops are thin, and their legs differ widely in length, so the map's straight lines often
// leave the hub in another order than the shortest ways do.
test "a ring's loops at one point of the date line are left out, or are separate parts" (
  seed: u32,
) {
  var rng = random.new(seed)
  globe = earth_or_saturn(edit rng)
  hub = Point(160.0 * rng.float() - 80.0, 180.0)
  first = 20.0 + 100.0 * rng.float() + [0.0, 180.0][rng.below(2)]
  reach = 10.0.pow(-3.0 * rng.float())
  tips = List.filled_by(8, i => {
    arc = if i is 0 | 7 { 0.8 } else { 0.02 + 0.4 * rng.float() }
    globe.known_way(hub, first + 3.0 * F64(i) * reach, arc * reach).end
  })

  loops = List.filled_by(1 + rng.below(3), i => [tips[2 * i + 1], tips[2 * i + 2], hub].list())
  are_left_out = rng.chance(0.5)
  shore = if are_left_out { [tips[7], tips[0], hub].list() } else { [] }
  corners = shore + loops.flat_map(part => part)
  pieces = checked_split(globe, Region(if rng.chance(0.5) { corners } else { corners.reversed() }))
  expect pieces.size == if are_left_out { 1 } else { loops.size }
}
