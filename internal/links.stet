// Finds which strand follows which, around the map's frame.
//
// The ground is on a strand's left. So from where one strand ends, the ring follows the frame
// counterclockwise to where the next begins. Ends and beginnings take turns around the frame, but
// rounding can swap two that are a hair apart, and the next beginning is then a whole lap away. So
// they're paired off by rank, and the area says where the pairing starts.
import ./date_line { is_on_date_line }
import ./inverse_search
import ./lines { Line }
import ./rings { degrees_from_north, patient_steps }
import ./shape { Shape }
import ./values { Point }

// The strand that follows another, and how often the way there passes the bottom left corner.
pub data Link { next: Size, laps: Laps }

pub type Laps = Int where -1 <= it <= 2

// One end of a strand, and its next point inland.
data Mark { strand: Size, is_end: Bool, point: Point, inland: Point }

// The frame's sides are the bottom, the right, the top and the left.
pub fn side_of(point: Point) -> Int {
  if is_on_date_line(point) {
    if point.longitude > 0.0 { 1 } else { 3 }
  } else {
    if point.latitude < 0.0 { 0 } else { 2 }
  }
}

// How far around the frame a point is.
fn place(point: Point) -> (Int, F64) {
  side = side_of(point)
  (side, [point.longitude, point.latitude, -point.longitude, -point.latitude][side])
}

// Each strand has to begin and end on the frame. `cover` is its border's.
pub fn link(shape: Shape, strands: [Line], cover: F64) -> List<Link> {
  claim result.size == strands.size and result.all(link => link.next < strands.size)

  var ends = List<Size>(), starts = List<Size>()
  for meeting in marks_of(strands).chunks_by(mark => place(mark.point)) {
    marks = if meeting.size < 3 { meeting } else { meeting.sorted_by(mark => heading(shape, mark)) }
    for mark in marks {
      if mark.is_end { ends.push(mark.strand) } else { starts.push(mark.strand) }
    }
  }

  var links = List.filled(strands.size, Link { next: 0, laps: 0 })
  for rank, i in ends {
    next = rank + cover.to_int_clamped(-starts.size, starts.size + 1)
    links[i] = Link { next: starts[next.floor_mod(starts.size)], laps: next.floor_div(starts.size) }
  }

  links
}

// In order around the frame.
fn marks_of(strands: [Line]) -> List<Mark> {
  var marks = List<Mark>()
  for i, strand in strands {
    last = strand.points.size - 1
    (second, next_to_last) = (strand.points[min(last, 1)], strand.points[max(last - 1, 0)])
    marks.push(Mark { strand: i, is_end: false, point: strand.first(), inland: second })
    marks.push(Mark { strand: i, is_end: true, point: strand.last(), inland: next_to_last })
  }

  marks.sorted_by(mark => place(mark.point))
}

// Strands that meet the date line at the same point go by the bearings of their shortest ways,
// which may be in another order than the map's straight lines. This grows around the frame.
fn heading(shape: Shape, mark: Mark) -> F64 {
  if not is_on_date_line(mark.point) { return 0.0 }

  (start, end) = rings.as_measured((mark.point, mark.inland))
  :converged(way) = inverse_search.solve(shape, start, end, patient_steps) else return 0.0
  from_north = if start == mark.point {
    degrees_from_north(way.start_bearing)
  } else {
    180.0 - degrees_from_north(way.end_bearing)
  }

  if mark.point.longitude > 0.0 { -from_north } else { from_north }
}
