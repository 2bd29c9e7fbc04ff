// Sorts a region's borders into outlines and cutouts, and puts those together as pieces.
import ./borders { Border }
import ./cutouts { Cutout, holders }
import ./lines { Line }
import ./shape { Shape }
import ./values { Point, Problem }

// Each of the outlines is around a piece. Which of them holds each cutout isn't known yet.
pub type Layout { outlines: List<Line> = [], cutouts: List<Cutout> = [] }

pub data Piece { outline: Line, holes: List<Line> = [] }

// Each hole comes with its ring's number.
pub fn Layout.new(shape: Shape, take outer: Border, take holes: List<(Size, Border)>) -> Layout {
  var layout = Layout {}
  if outer.take_ring_around_frame() is some(outline) { layout.add_inside_out(outline) }
  notches = layout.sort_holes(shape, holes)
  for outline in take outer.close(shape, notches) {
    if borders.only_runs_backward(outline) {
      layout.add_inside_out(outline)
    } else {
      layout.outlines.push(outline)
    }
  }

  layout
}

fn Layout.add_inside_out(edit self, take outline: Line) {
  @cutouts.push(Cutout { kind: :inside_out, outline })
}

// Returns the holes that cross the date line, which become notches. The others become cutouts.
fn Layout.sort_holes(edit self, shape: Shape, take holes: List<(Size, Border)>) -> List<Border> {
  var notches = List<Border>()
  for (number, hole) in take holes {
    var outlines = (copy hole).close(shape)
    if borders.reach_both_edges(outlines) {
      notches.push(hole)
    } else {
      for edit outline in outlines { outline.turn() }
      for outline in take outlines { @cutouts.push(Cutout { kind: :hole(number), outline }) }
    }
  }

  notches
}

// Gives each cutout to the piece that holds it. `divide_slit` gives the points to add on the way
// from one end of a slit to the other.
pub fn Layout.assemble(
  take self,
  shape: Shape,
  divide_slit: fn(Point, Point) -> List<Point> fails Problem,
) -> List<Piece> fails Problem {
  found = holders(shape, @outlines, @cutouts)
  var pieces = List<Piece>()
  for outline in take @outlines { pieces.push(Piece { outline }) }
  for i, cutout in take @cutouts {
    match (cutout.kind, found[i]) {
      (:hole(_), some(n)) => pieces[n].holes.push(cutout.outline)

      // It's outside the region, so it takes no ground away.
      (:hole(_), none) => {}

      // With this for a hole, a piece could have an outer ring around more than half of the globe,
      // and would be measured by its other side.
      (:inside_out, some(n)) => pieces[n].outline.slit_to(cutout.outline, divide_slit)

      // It only looked inside out, because it crosses itself by rounding.
      (:inside_out, none) => pieces.push(Piece { outline: cutout.outline })
    }
  }

  pieces
}
