// Finds which strand follows which, around the map's frame.
//
// The ground is on a strand's left. So from where one strand ends, the outline follows the frame
// counterclockwise to where the next begins. Ends and beginnings take turns around the frame, but
// rounding can swap two that are a hair apart, and the next beginning is then a whole lap away. So
// they're paired off by rank, and the area says where the pairing starts.
//
// Where several strands meet the frame at one point, a wrong order could close an outline around
// ground that's left out, and make it a piece. If they set out along the same way, or only rounding
// parts them, their order can't be told. So their outlines are joined into one, which has the right
// ground whatever the order.
import ./date_line { is_on_date_line }
import ./groups { Groups }
import ./frame { Laps, place }
import ./full_search
import ./lines { Line }
import ./rings { degrees_from_north }
import ./shape { Shape }
import ./tolerances { blur }
import ./values { Point }

// The strand that follows another, and how often the way there passes the frame's origin.
pub data Link { next: Size, laps: Laps }

// One end of a strand, and its next point inland.
data Mark {
  strand: Size,
  point: Point,
  inland: Point,
  is_slit: Bool,
  // The shortest way inland, which is only worked out where strands meet. Its heading grows around
  // the frame, and its length is in equatorial radii.
  heading: F64 = 0.0,
  length: F64 = 0.0,
  // Whether it could just as well come before the mark that it follows.
  is_tied: Bool = false,
}

// Each strand has to begin and end on the frame. `layers` counts the ground at its origin.
pub fn link(shape: Shape, strands: [Line], layers: i128) -> List<Link> {
  claim result.size == strands.size and result.all(link => link.next < strands.size)

  var starts = with_meetings_ordered(shape, marks_of(shape, strands, false))
  var ends = with_meetings_ordered(shape, marks_of(shape, strands, true))
  var joined = Groups(strands.size)
  for i, each in pair_off(ends, starts, layers) { _ = joined.join(i, each.next) }
  join_ties(edit ends, edit joined)
  join_ties(edit starts, edit joined)
  pair_off(ends, starts, layers)
}

spec fn are_below(marks: [Mark], count: Int) -> Bool { marks.all(mark => mark.strand < count) }

// The strands' beginnings or their ends, in order around the frame.
fn marks_of(shape: Shape, strands: [Line], at_end: Bool) -> List<Mark> {
  claim result.size == strands.size and are_below(result, result.size)

  marks = List.filled_by(strands.size, i => {
    points = strands[i].points
    last = points.size - 1
    (at, next) = if at_end { (last, max(last - 1, 0)) } else { (0, min(last, 1)) }
    Mark { strand: i, point: points[at], inland: points[next], is_slit: is_slit(shape, strands[i]) }
  })

  marks.sorted_by(mark => place(mark.point))
}

// Whether a strand comes back along its first step. A slit may cross other strands, since it has no
// width, so its heading doesn't say where it belongs.
fn is_slit(shape: Shape, strand: Line) -> Bool {
  [first, second, .., next_to_last, last] = strand.points else return false
  north = second.latitude - next_to_last.latitude
  first == last and north.hypot(second.longitude - next_to_last.longitude) <= blur(shape)
}

// Orders the marks that are at about the same point.
fn with_meetings_ordered(shape: Shape, marks: [Mark]) -> List<Mark> {
  proved require are_below(marks, marks.size)
  claim result.size == marks.size and are_below(result, result.size)

  var done = List<Mark>()
  for i, mark in marks {
    invariant done.size <= i and (i < marks.size or done.size == i) and are_below(done, marks.size)

    (side, along) = place(mark.point)
    if i + 1 < marks.size and place(marks[i + 1].point) <= (side, along + blur(shape)) { continue }
    if done.size == i {
      done.push(mark)
    } else {
      done.append(meeting(shape, marks[done.size..i + 1]))
    }
  }

  done
}

// Shortest ways may set out from a point in another order than the map's straight lines do.
fn meeting(shape: Shape, marks: [Mark]) -> List<Mark> {
  claim result.size == marks.size
  claim every count: Int {
    if are_below(marks, count) { are_below(result, count) }
  }

  var ordered =
    marks.map(mark => mark.aimed(shape)).sorted_by(mark => (place(mark.point), mark.heading))
  var is_sure = not ordered.any(mark => mark.is_slit)
  for i in 1..ordered.size {
    (before, after) = (ordered[i - 1], ordered[i])
    gap = (after.heading - before.heading) * min(before.length, after.length)
    if gap <= blur(shape) { is_sure = false }
  }

  for i in 1..ordered.size { ordered[i].is_tied = not is_sure }
  ordered
}

// Strands that meet a pole at the same longitude have no heading to tell them apart.
fn Mark.aimed(self, shape: Shape) -> Mark {
  claim result.strand == @strand

  if not is_on_date_line(@point) { return self }
  (start, end) = rings.as_measured((@point, @inland))
  way = full_search.way(shape, start, end) else return self
  from_north = if start == @point {
    degrees_from_north(way.start_bearing)
  } else {
    180.0 - degrees_from_north(way.end_bearing)
  }

  heading = if @point.longitude > 0.0 { -from_north } else { from_north }
  Mark { ..self, heading, length: way.distance / shape.equatorial_radius }
}

fn pair_off(ends: [Mark], starts: [Mark], layers: i128) -> List<Link> {
  proved require ends.size == starts.size, are_below(ends, ends.size), are_below(starts, ends.size)
  claim result.size == ends.size and result.all(link => link.next < ends.size)

  // Each layer puts the pairing one rank on. Only rings that cross could put it beyond a lap.
  shift = Int(layers.clamp(-starts.size, starts.size + 1))
  var links = List.filled(ends.size, Link { next: 0, laps: 0 })
  for rank, end in ends {
    next = rank + shift
    start = starts[next.floor_mod(starts.size)]
    links[end.strand] = Link { next: start.strand, laps: next.floor_div(starts.size) }
  }

  links
}

// Two strands that are in different outlines make one of them by trading places.
fn join_ties(edit marks: [Mark], edit joined: Groups) {
  proved require joined.parents.size == marks.size, are_below(marks, marks.size)
  claim joined.parents.size == marks.size and are_below(marks, marks.size)

  for i in 1..marks.size {
    if marks[i].is_tied and joined.join(marks[i - 1].strand, marks[i].strand) {
      marks.swap(i - 1, i)
    }
  }
}
