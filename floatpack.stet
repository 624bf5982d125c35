// Shrinks arrays of floats, and gives every one back bit for bit. FORMAT.md describes the bytes.
//
// The floats can be F64s or F32s, or their bit patterns as u64s or u32s. Use the patterns if a
// NaN's sign or payload matters, since F64 and F32 have only one NaN.

pub module

must not panic

import cursor { Cursor }
import leb128
import ./src/block { Block }
import ./src/decimal
import ./src/float
import ./src/layout { Impossible }

// F64, F32, u64 and u32 are Values.
pub trait Value = float.Value
pub type Precision = float.Precision

// From -22 to 22.
pub type Places = decimal.Places

// Every block but the last holds this many floats.
pub const block_length = layout.block_length

const signature: [u8; 3] = ['F', 'P', 1]
const max_header_size = signature.size + 1 + leb128.max_size

pub data Compressed { bytes: List<u8>, report: Report }

pub data Report { precision: Precision, blocks: List<BlockReport> }

pub data BlockReport {
  method: Method,
  count: Size,            // The number of floats.
  bits_per_value: Int,    // Not counting the header or the exceptions.
  exception_count: Size,  // The floats that the method couldn't hold, which are stored whole.
  size: Int,              // In bytes, with the block's header.
}

pub type Method =
  | raw
  | decimal(Places)  // The number of decimal places. With -3, the integers count thousands.
  | dictionary(Int)  // The number of leading bits that are looked up.

Method is Shown {
  fn text(self) -> Text {
    match self {
      :raw => "raw"
      :decimal(places) => "integers times 1e{-places}"
      :dictionary(width) => "a dictionary of {width} leading bits"
    }
  }
}

BlockReport is Shown {
  fn text(self) -> Text {
    exceptions = @exception_count.with_noun("exception", "exceptions")
    "{@count.with_noun("float", "floats")} in {@size} bytes: {@method}, "
      + "{@bits_per_value.with_noun("bit", "bits")} each, {exceptions}"
  }
}

pub type Error =
  | unknown_format
  | truncated
  | bad_block(Size)  // Which block, counting from 0.
  | trailing_bytes
  | wrong_precision(Precision)  // The one that was stored.
  | nan_would_change(Size)      // Which float, counting from 0.

Error is Shown {
  fn text(self) -> Text {
    match self {
      :unknown_format => "these bytes aren't compressed floats, or are from a later version"
      :truncated => "the compressed floats are cut short"
      :bad_block(index) => "block {index} is damaged"
      :trailing_bytes => "there's more data after the last block"
      :wrong_precision(stored) => "these floats have {stored.width()} bits, so ask for such a type"
      :nan_would_change(index) => "float {index} is a NaN that only a u64 or a u32 can keep"
    }
  }
}

// Returns the compressed bytes, and a report of each block's method.
pub fn compress<T: Value>(values: [T]) -> Compressed {
  claim terminates

  // The floats grow by at most a header, and three bytes a block.
  claim result.bytes.size
    <= max_header_size + values.size * T.precision.size() + 3 * values.size.ceil_div(block_length)

  // The report accounts for every float, and for every byte after the header.
  claim result.report.blocks.sum(each => each.count) == values.size
  claim 0 < result.bytes.size - result.report.blocks.sum(each => each.size) <= max_header_size

  var bytes: List<u8> = signature, blocks = List<BlockReport>()
  bytes.push(u8(T.precision.size()))
  leb128.put(edit bytes, u64(values.size))

  spec header_size = bytes.size
  for index in 0..values.size.ceil_div(block_length) {
    invariant blocks.sum(each => each.count) == min(index * block_length, values.size)
    invariant bytes.size == header_size + blocks.sum(each => each.size)
    invariant bytes.size
      <= header_size + min(index * block_length, values.size) * T.precision.size() + 3 * index

    start = index * block_length
    patterns = values[start..min(start + block_length, values.size)].map(value => value.pattern())
    chosen = block.smallest(patterns, T.precision)
    chosen.write(edit bytes)
    blocks.push(describe(chosen))
  }

  Compressed { bytes, report: Report { precision: T.precision, blocks } }
}

// Returns the floats that were compressed. T has to have their precision, but needn't be the type
// that they came in.
pub fn decompress<T: Value>(bytes: [u8]) -> List<T> fails Error {
  claim terminates

  var input = cursor.new(bytes), values = List<T>()
  header = read_header(edit input)
  if header.precision != T.precision { fail :wrong_precision(header.precision) }

  read_blocks(edit input, header, stored => {
    patterns = stored.patterns()
    if patterns.find_where(pattern => T.from_pattern(pattern).pattern() != pattern) is some(at) {
      fail Error.nan_would_change(values.size + at)
    }

    for pattern in patterns { values.push(T.from_pattern(pattern)) }
  })

  values
}

// Returns the report that `compress` gave with these bytes.
pub fn inspect(bytes: [u8]) -> Report fails Error {
  claim terminates

  var input = cursor.new(bytes), blocks = List<BlockReport>()
  header = read_header(edit input)
  read_blocks(edit input, header, stored => blocks.push(describe(stored)))
  Report { precision: header.precision, blocks }
}

fn describe(stored: Block) -> BlockReport {
  shape = stored.shape()
  method: Method = match stored.method {
    :raw => :raw
    :decimal(scale) => :decimal(scale.places)
    :dictionary(entries) => :dictionary(entries.prefix_width(shape.precision))
  }

  BlockReport {
    method,
    count: shape.count,
    bits_per_value: shape.width,
    exception_count: shape.exception_count,
    size: shape.size(),
  }
}

data Header { precision: Precision, count: Size }

fn read_header(edit input: Cursor) -> Header fails Error {
  {
    if input.bytes(signature.size) != signature { fail Error.unknown_format }
    precision: Precision = match input.u8() {
      4 => :single
      8 => :double
      else => fail Error.unknown_format
    }

    Header { precision, count: input.varint_size() }
  } catch cursor.Error(problem) {
    fail if problem.kind is :truncated { Error.truncated } else { Error.unknown_format }
  }
}

// Calls `visit` with each block. The header's count may be a lie, so nothing is allocated for it.
inline fn read_blocks<E>(edit input: Cursor, header: Header, visit: fn(Block) fails E) {
  for start in 0..header.count by block_length {
    count = min(header.count - start, block_length)
    stored = block.read(edit input, count, header.precision) catch problem {
      match problem {
        cursor.Error(_) => fail Error.truncated
        Impossible(_) => fail Error.bad_block(start / block_length)
      }
    }

    visit(stored)
  }

  if not input.is_at_end() { fail Error.trailing_bytes }
}
