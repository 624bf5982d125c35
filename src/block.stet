// One block of floats, and its bytes. Its method turns each float into a number of a fixed width,
// which is that float's code.

must not panic

import cursor { Cursor }
import ./float { Precision }
import ./layout { Count, Impossible, block_length }
import ./packing { Width }

pub type Method = raw

pub type Block { precision: Precision, pub readonly method: Method, pub readonly codes: List<u64> }
  where codes.size <= block_length

// Returns the smallest block that holds these bit patterns.
pub fn smallest(patterns: [u64], precision: Precision) -> Block {
  require patterns.size <= block_length

  Block { precision, method: :raw, codes: patterns }
}

// Returns the bit patterns that the block holds.
pub fn Block.patterns(self) -> List<u64> { @codes }

// Returns the number of bits in each code.
pub fn Block.width(self) -> Width { @method.width(@precision) }

// Returns the number of bytes that `write` appends.
pub fn Block.size(self) -> Int { 1 + packing.size(@codes.size, @width()) }

pub fn Block.write(self, edit out: List<u8>) {
  @method.write(edit out)
  packing.pack(@codes, @width(), edit out)
}

pub fn read(edit input: Cursor, count: Count, precision: Precision) -> Block {
  method = read_method(edit input)
  width = method.width(precision)
  codes = packing.unpack(input.bytes(packing.size(count, width)), count, width)
  Block { precision, method, codes }
}

fn Method.width(self, precision: Precision) -> Width {
  match self {
    :raw => precision.width()
  }
}

fn Method.write(self, edit out: List<u8>) {
  match self {
    :raw => out.push(0)
  }
}

fn read_method(edit input: Cursor) -> Method {
  match input.u8() {
    0 => :raw
    else => fail Impossible {}
  }
}
