// Rows of numbers, with one problem in each lane. A loop over a row becomes vector instructions.
import ./trig { Angle }

// A row is several vectors, so that the processor has other work while one waits for a division.
pub const lane_count = 16

pub type Lane = Int where 0 <= it < lane_count
pub type Row = [F64; lane_count]

pub const zeros: Row = [0.0; lane_count]

pub data AngleRow { sin: Row = zeros, cos: Row = zeros }

pub inline fn AngleRow.get(self, lane: Lane) -> Angle { Angle { sin: @sin[lane], cos: @cos[lane] } }

pub inline fn AngleRow.set(edit self, lane: Lane, angle: Angle) {
  @sin[lane] = angle.sin
  @cos[lane] = angle.cos
}

// Fills the spare lanes with the first item, which adds no rounds to the block's iteration.
pub fn padded<T: Plain>(items: [T]) -> [T; lane_count] {
  require 1 <= items.size <= lane_count

  var block = [items[0]; lane_count]
  block[..items.size].copy_from(items)
  block
}
