part of floatpack

// What a reader that has reached a block has in front of it.
proof fn next_block(bytes: [u8], precision: Precision, index: Size, rest: [u8]) {
  claim every original: List<u64> {
    every starts: List<Int> {
      if has_stream(bytes, original, precision, starts)
          and index + 1 < starts.size
          and rest == bytes[starts[index]..] {
        end = starts[index + 1] - starts[index]
        0 <= end <= rest.size
          and block_of(original, index).size
            == min(original.size - index * block_length, block_length)
          and block.stores(rest[..end], block_of(original, index), precision)
          and rest[end..] == bytes[starts[index + 1]..]
      }
    }
  }
}

proof fn next_report(bytes: [u8], header: Header, index: Size, rest: [u8]) {
  claim every report: Report {
    every count: Size {
      every starts: List<Int> {
        if report.describes_start(bytes, count, starts)
            and header == Header { version: bytes[2], precision: report.precision, count }
            and index + 1 < starts.size
            and rest == bytes[starts[index]..] {
          end = starts[index + 1] - starts[index]
          0 <= end <= rest.size
            and report.blocks[index].count == min(count - index * block_length, block_length)
            and report.blocks[index].describes(rest[..end], header.precision)
            and rest[end..] == bytes[starts[index + 1]..]
        }
      }
    }
  }
}
