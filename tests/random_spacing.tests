import ellipsoid { Ellipsoid, Point, Region }
import random { Rng }
import ./helpers { any_globe, any_point, awkward_route, flattest, globes, near }
import ./pieces { area_fault, is_inland }
import ./regions { awkward_triangle, has_opposite_corners, star_with_hole }
import ./spaced { points_of, spacing_fault, step_fault }
import ./splits { any_spacing, checked_split }
import ./tiles { any_tiled_region }

test "with a spacing, tiled regions' pieces still fill just their tiles" (seed: u32) {
  var rng = random.new(seed)
  tiled = any_tiled_region(edit rng)
  (globe, region) = (tiled.globe, tiled.region)
  pieces = checked_split(globe, region, globe.a * (0.06 + 0.2 * rng.float()))
  expect pieces.size == Ellipsoid(globe.a, globe.b).split_region(region).size
  expect tiled.misfilled_tile(pieces) is none
}

test "with a spacing, a star of any size keeps its ground and its hole" (seed: u32) {
  var rng = random.new(seed)
  globe = any_globe(edit rng)
  region = star_with_hole(edit rng, globe)
  expect not checked_split(globe, region, any_spacing(edit rng, globe, region)).is_empty()
}

test "with a spacing, any three awkward corners keep their ground" (seed: u32) {
  var rng = random.new(seed)
  globe = (globes.list() + [flattest])[rng.below(globes.size + 1)]
  region = Region(awkward_triangle(edit rng))
  spacing = any_spacing(edit rng, globe, region)
  pieces = Ellipsoid(globe.a, globe.b).split_region(region, spacing)
  expect spacing_fault(globe, region, spacing, pieces) is none
  if not has_opposite_corners(globe, region.outer) {
    expect area_fault(globe, region, pieces) is none
  }
}

test "a ring's inland points are the ones that it gets as a route" (seed: u32) {
  var rng = random.new(seed)
  globe = any_globe(edit rng)
  model = Ellipsoid(globe.a, globe.b)
  middle = any_point(edit rng)
  corners =
    List.filled_by(3, _ => near(edit rng, Point(middle.latitude / 2.0, middle.longitude), 40.0))
  spacing = any_spacing(edit rng, globe, Region(corners))
  route = model.add_points(corners + [corners[0]], spacing).points
  inland = points_of(model.split_region(Region(corners), spacing)).filter(point => is_inland(point))
  expect inland.all(point => route.has(point)) and route.all(point => inland.has(point))
}

test "rings that cross get pieces that keep to the spacing, or a refusal" (seed: u32) {
  var rng = random.new(seed)
  globe = any_globe(edit rng)
  region =
    Region(awkward_route(edit rng), List.filled_by(rng.below(3), _ => awkward_route(edit rng)))
  spacing = any_spacing(edit rng, globe, region)
  pieces = Ellipsoid(globe.a, globe.b).split_region(region, spacing) catch :step_too_long { return }
  expect step_fault(globe, spacing, pieces) is none
}
