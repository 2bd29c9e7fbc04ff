// Rows of numbers, with one problem in each lane. A loop over a row becomes vector instructions.
import masks
import ./series { Arc }
import ./trig { Angle }
import ./values { Geodesic, Point, Solution }

// The quick lanes get every problem first. A row is several vectors, so that the processor has
// other work while one waits for its last step. Only a short loop over such a row is unrolled,
// which is why the solvers are written as many. The types and constants that say "wide" are theirs.
pub const quick_width = 32

// The patient lanes get the few problems that are left, and iterate until all have settled.
pub const patient_width = 16

pub type Lane = Int where 0 <= it < patient_width
pub type WideLane = Int where 0 <= it < quick_width
pub type Row = [F64; patient_width]
pub type WideRow = [F64; quick_width]

pub const zeros: Row = [0.0; patient_width]
pub const wide_zeros: WideRow = [0.0; quick_width]

// A bit for each quick lane.
pub type Mask = u32

pub const all_lanes: Mask = 0xffff_ffff

// Two halves compile to mask instructions, where one whole row would go through a vector of bytes.
pub inline fn mask_of(is_set: fn(WideLane) -> Bool) -> Mask {
  u32(masks.bitmask_x16(k => is_set(k))) | (u32(masks.bitmask_x16(k => is_set(k + 16))) << 16)
}

pub data AngleRow { sin: Row = zeros, cos: Row = zeros }
pub data WideAngles { sin: WideRow = wide_zeros, cos: WideRow = wide_zeros }

pub inline fn AngleRow.get(self, lane: Lane) -> Angle { Angle { sin: @sin[lane], cos: @cos[lane] } }

pub inline fn AngleRow.set(edit self, lane: Lane, angle: Angle) {
  @sin[lane] = angle.sin
  @cos[lane] = angle.cos
}

pub inline fn WideAngles.get(self, lane: WideLane) -> Angle {
  Angle { sin: @sin[lane], cos: @cos[lane] }
}

pub inline fn WideAngles.set(edit self, lane: WideLane, angle: Angle) {
  @sin[lane] = angle.sin
  @cos[lane] = angle.cos
}

pub data WideArcs {
  radians: WideRow = wide_zeros,
  sin: WideRow = wide_zeros,
  cos: WideRow = wide_zeros,
  sin_azimuth: WideRow = wide_zeros,
  middle: WideRow = wide_zeros,
}

pub inline fn WideArcs.get(self, lane: WideLane) -> Arc {
  Arc {
    radians: @radians[lane],
    angle: Angle { sin: @sin[lane], cos: @cos[lane] },
    sin_azimuth: @sin_azimuth[lane],
    middle: @middle[lane],
  }
}

pub inline fn WideArcs.set(edit self, lane: WideLane, arc: Arc) {
  (@radians[lane], @sin[lane], @cos[lane]) = (arc.radians, arc.angle.sin, arc.angle.cos)
  (@sin_azimuth[lane], @middle[lane]) = (arc.sin_azimuth, arc.middle)
}

// A lane's numbers mean nothing unless it has settled.
pub data WideWays {
  settled: Mask = 0,
  distance: WideRow = wide_zeros,
  start_bearing: WideRow = wide_zeros,
  end_bearing: WideRow = wide_zeros,
}

pub inline fn WideWays.get(self, lane: WideLane) -> Geodesic {
  Geodesic {
    distance: @distance[lane],
    start_bearing: @start_bearing[lane],
    end_bearing: @end_bearing[lane],
  }
}

// Copies some lanes from another row.
pub inline fn WideWays.overlay(edit self, other: WideWays, lanes: Mask) {
  @settled = (@settled & ~lanes) | (other.settled & lanes)
  for k in 0..quick_width {
    is_copied = (lanes >> k) & 1 != 0
    @distance[k] = if is_copied { other.distance[k] } else { @distance[k] }
    @start_bearing[k] = if is_copied { other.start_bearing[k] } else { @start_bearing[k] }
    @end_bearing[k] = if is_copied { other.end_bearing[k] } else { @end_bearing[k] }
  }
}

// Returns the lanes whose numbers are on the globe. The other lanes' points mean nothing.
pub inline fn store_points(latitude: WideRow, longitude: WideRow, edit points: [Point]) -> Mask {
  require points.size == quick_width

  for k in 0..16 { points[k] = point_or_zeros(latitude[k], longitude[k]) }
  for k in 0..16 {
    points[k + 16] = point_or_zeros(latitude[k + 16], longitude[k + 16])
  }

  mask_of(k => (latitude[k].abs() <= 90.0) & (longitude[k].abs() <= 180.0))
}

inline fn point_or_zeros(latitude: F64, longitude: F64) -> Point {
  Point.in_range(
    if latitude.abs() <= 90.0 { latitude } else { 0.0 },
    if longitude.abs() <= 180.0 { longitude } else { 0.0 },
  )
}

// The angles of the last row of numbers that was seen. A row of a table has the same start in every
// block, so its angles are only worked out once. No number equals the NaNs that this begins with.
pub data Remembered {
  numbers: WideRow = [F64.nan(); quick_width],
  angles: WideAngles = WideAngles {},
}

// Each number that has been seen has its own angle.
pub spec fn Remembered.is_of(self, angle_of: pure fn(F64) -> Angle) -> Bool {
  every k in 0..quick_width {
    @numbers[k].is_nan() or identical(@angles.get(k), angle_of(@numbers[k]))
  }
}

pub inline fn Remembered.update(edit self, numbers: WideRow, angle_of: pure fn(F64) -> Angle) {
  claim if (old self).is_of(angle_of) { @is_of(angle_of) }
  claim every k in 0..quick_width { @numbers[k] == numbers[k] or numbers[k].is_nan() }

  if mask_of(k => numbers[k] != @numbers[k]) == 0 { return }
  for k in 0..quick_width {
    @numbers[k] = numbers[k]
    @angles.set(k, angle_of(numbers[k]))
  }
}

// Fills the spare lanes with the first item.
pub fn padded<T: Plain>(items: [T]) -> [T; quick_width] {
  require 1 <= items.size <= quick_width
  claim every k in 0..items.size { identical(result[k], items[k]) }

  var block = [items[0]; quick_width]
  block[..items.size].copy_from(items)
  block
}

// Adds a solution for each of a block's first `count` lanes. One that hasn't settled is
// `not_converged` for now, and its index is added to `unsettled`.
pub inline fn add_solutions<T: Plain>(
  settled: Mask,
  count: Size,
  edit solutions: List<Solution<T>>,
  edit unsettled: List<Size>,
  answer: pure fn(WideLane) -> T,
) {
  require count <= quick_width
  spec start = old solutions.size

  claim solutions.size == start + count
  claim every i in 0..start { identical(solutions[i], (old solutions)[i]) }
  claim every i in start..solutions.size {
    if has_bit(settled, i - start) {
      solutions[i] is :converged(found) and identical(found, answer(i - start))
    } else {
      solutions[i] is :not_converged and unsettled.has(i)
    }
  }

  claim every i in old unsettled { unsettled.has(i) }
  claim if (old unsettled).all(i => i < start) { unsettled.all(i => i < solutions.size) }

  // Writing every lane and taking some back is faster than testing each.
  first = solutions.size
  for k in 0..count { solutions.push(:converged(answer(k))) }

  var rest = u64(~settled)
  spec var done = 0
  while rest != 0 and masks.first_set_bit(rest) < count {
    invariant every k in 0..64 {
      has_bit(rest, k) == (done <= k < quick_width and not has_bit(settled, k))
    }

    invariant every i in first..solutions.size {
      if has_bit(settled, i - first) or i - first >= done {
        solutions[i] is :converged(found) and identical(found, answer(i - first))
      } else {
        solutions[i] is :not_converged and unsettled.has(i)
      }
    }

    lane = masks.first_set_bit(rest)
    solutions[first + lane] = :not_converged
    unsettled.push(first + lane)
    rest = masks.clear_first_set_bit(rest)
    spec done = lane + 1
  }
}

// The items at some indexes. Spare lanes get the first of them, which adds no rounds to the block.
pub fn gathered<T: Plain>(items: [T], indexes: [Size]) -> [T; patient_width] {
  require 1 <= indexes.size <= patient_width
  require indexes.all(i => i < items.size)
  claim every k in 0..indexes.size { identical(result[k], items[indexes[k]]) }

  var block = [items[indexes[0]]; patient_width]
  for k, i in indexes { block[k] = items[i] }
  block
}
