// Setting the version, once an array's blocks are written, changes nothing else about it.

part of floatpack

spec fn differ_in_version(before: [u8], after: [u8], starts: [Int]) -> Bool {
  before.size > 4
    and after == before.with_item_at(2, after.get(2) else 0)
    and 1 <= after[2] <= 2
    and has_version(before, after[2], starts)
}

proof fn version_keeps_blocks(before: [u8], after: [u8], starts: [Int]) {
  require differ_in_version(before, after, starts), starts.size > 0, starts[0] > 4
  require every i in 0..starts.size - 1 { starts[i] <= starts[i + 1] <= before.size }

  claim every i in 0..starts.size - 1 {
    starts[i] > 4
      and after[starts[i]] == before[starts[i]]
      and after[starts[i]..starts[i + 1]] == before[starts[i]..starts[i + 1]]
  }
}

proof fn version_keeps_array(
  before: [u8],
  after: Compressed,
  full: [StoredBlock],
  added: [u64],
  starts: [Int],
) {
  spec count = full.size * block_length + added.size
  spec precision = after.report.precision

  require count <= 1 << 56
  require differ_in_version(before, after.bytes, starts)
  require starts.size == count.ceil_div(block_length) + 1
  require starts[starts.size - 1] == before.size
  require has_header(before, precision, count, starts[0])
  require has_reports(before, after.report.blocks, precision, count, starts)
  require has_copies(before, full, starts)
  require has_blocks(before, added, precision, starts[full.size..])
  require has_best_blocks(before, added, precision, starts[full.size..])
  require (after.bytes[2] == 1) == has_version(before, 1, starts)

  claim after.is_made_of(full, added, starts)

  version_keeps_blocks(before, after.bytes, starts)
}
