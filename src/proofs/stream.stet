part of floatpack

// What a reader that has reached a block has in front of it.
proof fn next_block(bytes: [u8], precision: Precision, index: Size, rest: [u8]) {
  claim every original: List<u64> {
    every starts: List<Int> {
      if has_stream(bytes, original, precision, starts)
          and index + 1 < starts.size
          and rest == bytes[starts[index]..] {
        end = starts[index + 1] - starts[index]
        0 <= end <= rest.size
          and block_of(original, index).size
            == min(original.size - index * block_length, block_length)
          and block.stores(rest[..end], block_of(original, index), precision)
          and rest[end..] == bytes[starts[index + 1]..]
      }
    }
  }
}

proof fn next_report(bytes: [u8], header: Header, index: Size, rest: [u8]) {
  claim every report: Report {
    every count: Size {
      every starts: List<Int> {
        if report.describes_start(bytes, count, starts)
            and header == Header { version: bytes[2], precision: report.precision, count }
            and index + 1 < starts.size
            and rest == bytes[starts[index]..] {
          end = starts[index + 1] - starts[index]
          0 <= end <= rest.size
            and report.blocks[index].count == min(count - index * block_length, block_length)
            and report.blocks[index].describes(rest[..end], header.precision)
            and rest[end..] == bytes[starts[index + 1]..]
        }
      }
    }
  }
}

// Changing the version leaves each block as it was.

spec fn differ_in_version(before: [u8], after: [u8], starts: [Int]) -> Bool {
  before.size > 4
    and after == before.with_item_at(2, after.get(2) else 0)
    and 1 <= after[2] <= 2
    and has_version(before, after[2], starts)
}

proof fn same_blocks(before: [u8], after: [u8], starts: [Int]) {
  require differ_in_version(before, after, starts), starts.size > 0, starts[0] > 4
  require every i in 0..starts.size - 1 { starts[i] <= starts[i + 1] <= before.size }

  claim every i in 0..starts.size - 1 {
    starts[i] > 4
      and after[starts[i]] == before[starts[i]]
      and after[starts[i]..starts[i + 1]] == before[starts[i]..starts[i + 1]]
  }
}

proof fn same_reports(before: [u8], after: [u8], report: Report, count: Size, starts: [Int]) {
  require differ_in_version(before, after, starts)
  require starts.size == count.ceil_div(block_length) + 1
  require starts[starts.size - 1] == before.size
  require has_header(before, report.precision, count, starts[0])
  require has_reports(
    before,
    report.blocks,
    Header { version: 1, precision: report.precision, count },
    starts,
  )

  claim report.describes(after, count, starts)
}

proof fn same_array(
  before: [u8],
  after: Compressed,
  full: [StoredBlock],
  added: [u64],
  starts: [Int],
) {
  spec count = full.size * block_length + added.size
  spec precision = after.report.precision

  require count <= 1 << 56
  require differ_in_version(before, after.bytes, starts)
  require starts.size == count.ceil_div(block_length) + 1
  require starts[starts.size - 1] == before.size
  require has_header(before, precision, count, starts[0])
  require has_reports(before, after.report.blocks, Header { version: 1, precision, count }, starts)
  require has_copies(before, full, starts)
  require has_blocks(before, added, precision, starts[full.size..])
  require has_best_blocks(before, added, precision, starts[full.size..])
  require (after.bytes[2] == 1) == has_version(before, 1, starts)

  claim after.is_made_of(full, added, starts)

  same_blocks(before, after.bytes, starts)
  same_reports(before, after.bytes, after.report, count, starts)
}
