// The terms that the calls' claims are written in. They check the code, so even where one looks
// like a copy of it, don't merge the two.

part of floatpack

// Whether the bytes hold these bit patterns. `starts` has each block's offset, and then their end.
pub spec fn is_stream(bytes: [u8], patterns: [u64], precision: Precision, starts: [Int]) -> Bool {
  has_stream(bytes, patterns, precision, starts) and starts[starts.size - 1] == bytes.size
}

// The same, though other bytes may follow the last block.
pub spec fn has_stream(bytes: [u8], patterns: [u64], precision: Precision, starts: [Int]) -> Bool {
  starts.size == patterns.size.ceil_div(block_length) + 1
    and has_header(bytes, precision, patterns.size, starts[0])
    and has_blocks(bytes, patterns, precision, starts)
    and has_version(bytes, bytes[2], starts)
}

spec fn has_header(bytes: [u8], precision: Precision, count: Int, end: Int) -> Bool {
  4 < end <= bytes.size
    and bytes[..2] == signature
    and 1 <= bytes[2] <= 2
    and bytes[3] == precision.size()
    and bytes[4..end] == leb128.encoding(count)
}

spec fn has_blocks(bytes: [u8], patterns: [u64], precision: Precision, starts: [Int]) -> Bool {
  every i in 0..starts.size - 1 {
    0 <= starts[i] <= starts[i + 1] <= bytes.size
      and block.stores(bytes[starts[i]..starts[i + 1]], block_of(patterns, i), precision)
  }
}

// Whether this version of the format has each of the blocks.
spec fn has_version(bytes: [u8], version: Int, starts: [Int]) -> Bool {
  every i in 0..starts.size - 1 {
    0 <= starts[i] <= bytes.size and version_has(version, bytes[starts[i]..])
  }
}

// Whether this version has the block that the bytes start with. Version 1 has methods 0 to 2.
spec fn version_has(version: Int, bytes: [u8]) -> Bool {
  bytes.size > 0 and (version == 2 or bytes[0] < 3)
}

spec fn has_best_blocks(bytes: [u8], patterns: [u64], precision: Precision, starts: [Int]) -> Bool {
  every i in 0..starts.size - 1 {
    0 <= starts[i] < bytes.size
      and block.is_best(
        bytes[starts[i]],
        starts[i + 1] - starts[i],
        block_of(patterns, i),
        precision,
      )
  }
}

spec fn StoredBlock.is_full(self, precision: Precision) -> Bool {
  @report.count == block_length and @report.describes(@bytes, precision)
}

// Whether this is the report of the blocks that follow this header in the bytes.
spec fn Report.follows(self, header: Header, header_size: Size, bytes: [u8]) -> Bool {
  header.precision == @precision and bytes.get(2) == header.version and any starts: List<Int> {
    @describes(bytes, header.count, starts) and starts[0] == header_size
  }
}

// Whether these are the blocks of an array that has this header, each with its own report.
spec fn are_blocks_of(header: Header, blocks: [StoredBlock]) -> Bool {
  blocks.size == header.count.ceil_div(block_length) and every i, stored in blocks {
    stored.report.count == min(header.count - i * block_length, block_length)
      and stored.report.describes(stored.bytes, header.precision)
      and version_has(header.version, stored.bytes)
  }
}

// Whether the first blocks in the bytes are these, byte for byte.
spec fn has_copies(bytes: [u8], blocks: [StoredBlock], starts: [Int]) -> Bool {
  blocks.size < starts.size and every i in 0..blocks.size {
    0 <= starts[i] <= starts[i + 1] <= bytes.size
      and bytes[starts[i]..starts[i + 1]] == blocks[i].bytes
  }
}

// Whether each block from this one on is the smallest that was tried, and the bytes are version 1
// unless that lacks one of their blocks.
spec fn is_searched_from(
  first: Int,
  bytes: [u8],
  patterns: [u64],
  precision: Precision,
  starts: [Int],
) -> Bool {
  0 <= first < starts.size
    and first * block_length <= patterns.size
    and bytes.size > 2
    and has_best_blocks(bytes, patterns[first * block_length..], precision, starts[first..])
    and (bytes[2] == 1) == has_version(bytes, 1, starts)
}

// Whether the array has these full blocks, and then the smallest blocks for these patterns, in the
// first version that has them all.
spec fn Compressed.is_made_of(self, full: [StoredBlock], added: [u64], starts: [Int]) -> Bool {
  count = full.size * block_length + added.size
  count <= 1 << 56
    and @report.describes(@bytes, count, starts)
    and has_copies(@bytes, full, starts)
    and has_blocks(@bytes, added, @report.precision, starts[full.size..])
    and has_best_blocks(@bytes, added, @report.precision, starts[full.size..])
    and (@bytes[2] == 1) == has_version(@bytes, 1, starts)
}

// Whether the bytes keep the format's rules for `count` floats, and this is their report.
pub spec fn Report.describes(self, bytes: [u8], count: Size, starts: [Int]) -> Bool {
  @describes_start(bytes, count, starts) and starts[starts.size - 1] == bytes.size
}

// The same, though other bytes may follow the last block.
pub spec fn Report.describes_start(self, bytes: [u8], count: Size, starts: [Int]) -> Bool {
  starts.size == count.ceil_div(block_length) + 1
    and has_header(bytes, @precision, count, starts[0])
    and has_reports(bytes, @blocks, @precision, count, starts)
    and has_version(bytes, bytes[2], starts)
}

spec fn has_reports(
  bytes: [u8],
  blocks: [BlockReport],
  precision: Precision,
  count: Int,
  starts: [Int],
) -> Bool {
  starts.size == blocks.size + 1 and every i in 0..blocks.size {
    0 <= starts[i] <= starts[i + 1] <= bytes.size
      and blocks[i].count == min(count - i * block_length, block_length)
      and blocks[i].describes(bytes[starts[i]..starts[i + 1]], precision)
  }
}

// Whether these are the bytes of one block, and each of this report's fields is what they say. The
// fields are read as FORMAT.md lays them out. Keep the code's own helpers and constants out of
// that, or one slip would change both.
spec fn BlockReport.describes(self, bytes: [u8], precision: Precision) -> Bool {
  opaque

  if not block.is_valid(bytes, @count, precision) or @size != bytes.size { return false }
  filler = @filler else return @describes_body(bytes, @count, precision)

  marks_start = if precision is :single { 5 } else { 9 }
  body_start = marks_start + (@count + 7) / 8
  body_start <= bytes.size
    and bytes[0] == 4
    and filler.precision == precision
    and filler.pattern
      == (if precision is :single { u64(bytes.load_le32(1)) } else { bytes.load_le64(1) })
    and filler.count == ones_in(bytes[marks_start..body_start], @count)
    and @describes_body(bytes[body_start..], @count - filler.count, precision)
}

// Returns how many of the first `count` bits are set.
spec fn ones_in(bytes: [u8], count: Int) -> Int {
  require count <= 8 * bytes.size

  if count <= 0 { return 0 }
  ones_in(bytes, count - 1) + Int(has_bit(bytes[(count - 1) / 8], (count - 1) % 8))
}

// Whether this report's method, bits and exceptions are those in a body of `count` floats.
spec fn BlockReport.describes_body(self, bytes: [u8], count: Int, precision: Precision) -> Bool {
  if bytes.size < 3 or count < 0 or (@method is :dictionary(_) and bytes.size < 4) { return false }

  float_width = if precision is :single { 32 } else { 64 }
  (has_method, width, codes_start) = match @method {
    :raw => (bytes[0] == 0, float_width, 1)
    :decimal(places) => (bytes[0] == 1 and places == i8.wrap(bytes[1]), Int(bytes[2]), 11)
    :dictionary(prefix_width) => (
      bytes[0] == 2 and prefix_width == float_width - bytes[2] - bytes[3],
      Int(bytes[1]) + bytes[2],
      4 + 2 * (1 << bytes[1]),
    )
    :series(places) => (bytes[0] == 3 and places == i8.wrap(bytes[1]), Int(bytes[2]), 19)
  }

  codes_end = codes_start + (count * width + 7) / 8
  has_method
    and @bits_per_value == width
    and codes_end + 2 <= bytes.size
    and @exception_count == bytes.load_le16(codes_end)
}

spec fn block_of(patterns: [u64], index: Int) -> [u64] {
  require index >= 0

  patterns[floats_before(index, patterns.size)..floats_before(index + 1, patterns.size)]
}

spec fn floats_before(index: Int, count: Int) -> Int { min(index * block_length, count) }

pub spec fn patterns_of<T: Value>(values: [T]) -> [u64] { values.map(value => value.pattern()) }

pub spec fn can_hold<T: Value>(patterns: [u64]) -> Bool {
  every pattern in patterns { T.from_pattern(pattern).pattern() == pattern }
}
