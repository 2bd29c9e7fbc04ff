// A line on a flat map, from which the rings of a region's pieces are made.
import ./values { Point }

pub type Line { pub readonly points: List<Point> } where points.size > 0

pub fn Line.new(start: Point) -> Line { Line { points: [start] } }

pub fn Line.first(self) -> Point { @points[0] }
pub fn Line.last(self) -> Point { @points[@points.size - 1] }

// A repeat of the last point is left out.
pub fn Line.add(edit self, point: Point) {
  if point != @last() { @points.push(point) }
}

// For a step along the map's top or bottom, which may be too long to take at once.
pub fn Line.run_to(edit self, point: Point) {
  if (point.longitude - @last().longitude).abs() > 180.0 {
    @add(Point.in_range(point.latitude, 0.0))
  }

  @add(point)
}

pub fn Line.join(edit self, next: Line) {
  @run_to(next.first())
  for point in next.points[1..] { @add(point) }
}

pub fn Line.turn(edit self) { @points.reverse() }

// The points of a line that's come back to its start, running the given way on the map. A ring with
// long legs can run one way on the globe, and the other when they're drawn straight.
pub fn Line.into_ring(take self, is_counterclockwise: Bool) -> List<Point> {
  first = @first()
  var area = 0.0
  for i in 1..@points.size {
    (from, to) = (@points[i - 1], @points[i])
    height = (from.latitude - first.latitude) + (to.latitude - first.latitude)
    area += (from.longitude - to.longitude) * height
  }

  if area != 0.0 and (area > 0.0) != is_counterclockwise { @turn() }
  take @points
}
