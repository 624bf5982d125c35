// What every block has in common, whichever method it takes.

must not panic

import ./float { Precision }
import ./packing { Width }

pub const block_length = 1024

// A number of values in one block.
pub type Count = Int where 0 <= it <= block_length

// A block breaks a rule in FORMAT.md.
pub data Impossible {}

// All that a block's size depends on, so that a search can price a block without making it.
pub data Shape {
  precision: Precision,
  count: Count,
  parameter_size: u8,
  width: Width,
  exception_count: Count,
}

// Returns the block's size in bytes. Three of them are its method's number and its exception count.
pub fn Shape.size(self) -> Int {
  3
    + Int(@parameter_size)
    + packing.size(@count, @width)
    + @exception_count * (2 + @precision.size())
}
