// Calls the package for the other tests, and checks what should be true of any answer.

import floatpack { BlockReport, Compressed, Value, append, compress, decompress, inspect }

// Checks all that should be true of any input, and returns the blocks' reports.
pub fn round_trip<T: Value>(values: [T]) -> List<BlockReport> {
  Compressed { bytes, report } = compress(values)
  expect decompress<T>(bytes).map(value => value.pattern()) == values.map(value => value.pattern())
  expect inspect(bytes) == report
  expect report.blocks.sum(each => each.count) == values.size
  expect bytes.size == header_size(values.size) + report.blocks.sum(each => each.size)
  report.blocks
}

// Returns the line that each block prints.
pub fn lines(blocks: [BlockReport]) -> List<Text> { blocks.map(block => "{block}") }

// Expects an array's bytes to give its report, and returns the blocks' reports.
pub fn inspected(array: Compressed) -> List<BlockReport> {
  expect inspect(array.bytes) == array.report
  array.report.blocks
}

// Returns the bytes of an array's blocks.
pub fn after_header(array: Compressed) -> List<u8> {
  array.bytes[header_size(array.report.blocks.sum(each => each.count))..]
}

fn header_size(count: Int) -> Int {
  if count < 128 { 5 } else if count < 16_384 { 6 } else { 7 }
}

// The tests that try both precisions keep their patterns in u64s, and call these.

pub fn compress_as(patterns: [u64], float_width: Int) -> Compressed {
  if float_width == 32 {
    compress(patterns.map(pattern => u32(pattern)))
  } else {
    compress(patterns)
  }
}

pub fn append_as(bytes: [u8], patterns: [u64], float_width: Int) -> Compressed {
  if float_width == 32 {
    append(bytes, patterns.map(pattern => u32(pattern)))
  } else {
    append(bytes, patterns)
  }
}
