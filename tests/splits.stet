// Splits regions for the tests, and holds the pieces to the rules in pieces.stet and spaced.stet.
import ellipsoid { Ellipsoid, Point, Region }
import random { Rng }
import ./helpers { earth }
import ./pieces { area_fault, map_fault, rings_of }
import ./plain { Globe }
import ./regions { extent_of }
import ./spaced { spacing_fault }

pub const no_spacing = F64.infinity()

// It panics if the pieces break a rule.
pub fn checked_split(globe: Globe, region: Region, spacing: F64 = no_spacing) -> List<Region> {
  pieces = Ellipsoid(globe.a, globe.b).split_region(region, spacing)
  fault = area_fault(globe, region, pieces)
    else if spacing == no_spacing {
      map_fault(region, pieces)
    } else {
      spacing_fault(globe, region, spacing, pieces)
    }

  if fault is some(reason) {
    became = pieces.map(piece => text_of(piece))
    panic("{reason}, on {globe} with a spacing of {spacing}: {text_of(region)} became {became}")
  }

  pieces
}

// A checked split on the Earth. The largest piece comes first.
pub fn split(outer: [Point], holes: [List<Point>] = [], spacing: F64 = no_spacing) -> List<Region> {
  pieces = checked_split(earth, Region(outer, holes), spacing)
  pieces.sorted_by(piece => -extent_of(earth, piece).area)
}

// It divides the region's rings into about `min_steps` steps in all, or up to 30 times as many.
pub fn any_spacing(edit rng: Rng, globe: Globe, region: Region, min_steps: F64 = 2.0) -> F64 {
  max(extent_of(globe, region).perimeter, 1e-9) / (min_steps * 30.0.pow(rng.float()))
}

fn text_of(region: Region) -> Text {
  "{rings_of(region).map(ring => ring.map(point => (point.latitude, point.longitude)))}"
}
