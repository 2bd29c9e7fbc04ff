import ellipsoid { Ellipsoid, Point, Region }
import random { Rng }
import ./helpers { earth }
import ./pieces { area_fault, covers, ring_fault }
import ./plain { Globe }
import ./regions { extent_of, saturn }
import ./webs { Web, web_around, whole_web }

fn any_globe(edit rng: Rng) -> Globe {
  if rng.chance(0.8) { earth } else { saturn }
}

// It's none, or else divides the region's rings into about 5 to 150 steps in all.
fn any_spacing(edit rng: Rng, globe: Globe, region: Region) -> F64 {
  if rng.chance(0.5) { return F64.infinity() }
  extent_of(globe, region).perimeter / (5.0 * 30.0.pow(rng.float()))
}

// The pieces have to cover the cells of its ground once, cover no others, and add up.
fn check_patchwork(edit rng: Rng, web: Web) {
  (globe, patchwork) = (web.globe, web.any_patchwork(edit rng))
  spacing = any_spacing(edit rng, globe, patchwork.region)
  pieces = Ellipsoid(globe.a, globe.b).split_region(patchwork.region, spacing)
  expect (area_fault(globe, patchwork.region, pieces) else ring_fault(pieces)) is none
  for cell in web.cells() {
    middle = web.middle(cell)
    count = if patchwork.ground.has(cell) { 1 } else { 0 }
    expect pieces.count(piece => covers(globe, piece, middle)) == count
  }
}

test "rings that touch near the date line keep just their ground" (seed: u32) {
  var rng = random.new(seed)
  globe = any_globe(edit rng)
  offset = (rng.float() - 0.5) * 10.0.pow(2.0 - 8.0 * rng.float())
  hub = Point(178.0 * rng.float() - 89.0, 180.0 + offset)
  check_patchwork(edit rng, web_around(edit rng, globe, hub))
}

test "so do rings that touch anywhere from pole to pole" (seed: u32) {
  var rng = random.new(seed)
  globe = any_globe(edit rng)
  check_patchwork(edit rng, whole_web(edit rng, globe))
}
