// A line on a flat map. One that's closed is an outline, and becomes a ring of a region's piece.
import math { ExactSum }
import ./values { Point }

pub type Line { pub readonly points: List<Point> } where points.size > 0
  claim every i in 1..@points.size { is_step(@points[i - 1], @points[i]) }

// The step spans at most half of the map. The two differences have the same size, but the prover
// doesn't know that of floats, and a line has to stay one when it's turned.
pub spec fn is_step(from: Point, to: Point) -> Bool {
  (to.longitude - from.longitude).abs() <= 180.0 or (from.longitude - to.longitude).abs() <= 180.0
}

pub fn Line.new(start: Point) -> Line { Line { points: [start] } }

pub fn Line.first(self) -> Point { @points[0] }
pub fn Line.last(self) -> Point { @points[@points.size - 1] }

// A repeat of the last point is left out.
pub fn Line.add(edit self, point: Point) {
  proved require is_step(@last(), point)
  claim @last() == point and identical(@first(), (old self).first())

  if point != @last() { @points.push(point) }
}

// For a step along the map's top or bottom, which may be too long to take at once.
pub fn Line.run_to(edit self, point: Point) {
  claim @last() == point and identical(@first(), (old self).first())

  if (point.longitude - @last().longitude).abs() > 180.0 {
    @add(Point.in_range(point.latitude, 0.0))
  }

  @add(point)
}

pub fn Line.join(edit self, next: Line) {
  @run_to(next.first())
  for i in 1..next.points.size {
    invariant @last() == next.points[i - 1]

    @add(next.points[i])
  }
}

pub fn Line.turn(edit self) {
  claim identical(@first(), (old self).last()) and identical(@last(), (old self).first())

  @points.reverse()
}

// Makes an outline that's inside this one part of it, by a slit of no width. That follows a
// meridian to the map's top or bottom if it can, and otherwise goes to a nearby point. `divide`
// gives the points to add on the way from one end to the other.
pub fn Line.slit_to<E>(edit self, inner: Line, divide: fn(Point, Point) -> List<Point> fails E)
    fails E {
  slits = [90.0, -90.0].filter_map(pole => @slit_toward(pole, inner))
  slit = slits.max_by(each => each.mouth.latitude.abs()) else @slit_beside(inner)
  added = divide(slit.mouth, inner.points[slit.corner])
  var whole = Line(@first())
  for point in @points[..slit.step] { whole.run_to(point) }
  whole.run_to(slit.mouth)
  for point in added { whole.run_to(point) }
  for point in inner.points[slit.corner..] + inner.points[..slit.corner + 1] { whole.run_to(point) }
  for point in reverse added { whole.run_to(point) }
  whole.run_to(slit.mouth)
  for point in @points[slit.step..] { whole.run_to(point) }
  self = whole
}

// It leads from one of the inner outline's points to the outer one's step that ends at `step`.
data Slit { corner: Size, step: Size, mouth: Point }

fn Line.slit_toward(self, pole: F64, inner: Line) -> Slit? {
  corner = try inner.points.find_max_by(point => point.latitude * pole)
  tip = inner.points[corner]

  // A counterclockwise outline heads west where it passes to the north, and east to the south.
  passing = List.filled_by(@points.size - 1, i => i + 1).filter(i => {
    @points[i].longitude * pole <= tip.longitude * pole < @points[i - 1].longitude * pole
  })

  step = try passing.min_by(i => (@points[i].latitude - tip.latitude).abs())
  (from, to) = (@points[step - 1], @points[step])
  mouth = if from.latitude == pole and to.latitude == pole {
    Point.in_range(from.latitude, tip.longitude)
  } else {
    try [from, to].min_by(point => (point.longitude - tip.longitude).abs())
  }

  Slit { corner, step, mouth }
}

// If the outlines touch at the inner one's tips, there may be no step beyond them. The slit
// then goes to the point that's nearest in longitude.
fn Line.slit_beside(self, inner: Line) -> Slit {
  tip = inner.first()
  var step: Size = 0
  for i, point in @points {
    if (point.longitude - tip.longitude).abs() < (@points[step].longitude - tip.longitude).abs() {
      step = i
    }
  }

  Slit { corner: 0, step, mouth: @points[step] }
}

// The points of the line, closed if it isn't yet, and running the given way on the map. A ring with
// long legs can run one way on the globe, and the other when they're drawn straight.
pub fn Line.into_ring(take self, is_counterclockwise: Bool) -> List<Point> {
  claim result.size > 0 and result[0] == result[result.size - 1]
  claim every i in 1..result.size { is_step(result[i - 1], result[i]) }

  @run_to(@first())

  // The sum is exact, so that even a sliver gets the right sign.
  var sum = ExactSum.new()
  for i in 1..@points.size {
    sum.add_product(@points[i - 1].longitude, @points[i].latitude)
    sum.add_product(-@points[i].longitude, @points[i - 1].latitude)
  }

  area = sum.value()
  if area != 0.0 and (area > 0.0) != is_counterclockwise { @turn() }
  take @points
}
