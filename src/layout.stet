// What every block and every body has in common, whichever method it takes. As in FORMAT.md, a
// block is a body, or else a filler and then a body.

must not panic

import ./float { Precision }
import ./packing { Width }

pub const block_length = 1024

// A number of floats in one block, or in its body.
pub type Count = Int where 0 <= it <= block_length

// A block breaks a rule in FORMAT.md.
pub data Impossible {}

// Returns the number of bytes in an exception: two for its position, and then its bit pattern.
pub inline fn exception_size(precision: Precision) -> Int { 2 + precision.size() }

// All that a body's size depends on, so that a search can price a body without making it.
pub data Shape {
  precision: Precision,
  count: Count,
  parameter_size: u8,
  width: Width,
  exception_count: Count,
}

// Returns the body's size in bytes. Three of them are its method's number and its exception count.
pub fn Shape.size(self) -> Int {
  3
    + Int(@parameter_size)
    + packing.size(@count, @width)
    + @exception_count * exception_size(@precision)
}
