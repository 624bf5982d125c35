// Writes an array, for `compress` and `append`.

part of floatpack

// Writes an array that starts with these full blocks, just as they are. Then come the leftover bit
// patterns and the values, in the smallest blocks that hold them.
fn write_array<T: Value>(full: [StoredBlock], leftover: Leftover, values: [T]) -> Compressed {
  proved require every stored in full { stored.is_full(T.precision) }
  proved require packing.all_fit(leftover, T.precision.width())
  proved require full.size * block_length + leftover.size + values.size <= 1 << 56

  spec added = leftover + patterns_of(values)
  claim result.report.precision == T.precision
  claim any starts: List<Int> { result.is_made_of(full, added, starts) }

  claim result.report.blocks.sum(each => each.count) == full.size * block_length + added.size
  claim 0 < result.bytes.size - result.report.blocks.sum(each => each.size) <= 14
  claim result.bytes.size
    <= 14
      + full.sum(stored => stored.bytes.size)
      + added.size * T.precision.size()
      + 3 * added.size.ceil_div(block_length)

  count = leftover.size + values.size
  total = full.size * block_length + count
  var draft = Draft.new(T.precision, total)

  spec header_size = draft.bytes.size
  spec var starts: List<Int> = [header_size]
  for done, stored in full {
    invariant starts.size == done + 1 and starts[0] == header_size
    invariant draft.is_laid_out(T.precision, total, starts)
    invariant has_copies(draft.bytes, full[..done], starts)
    invariant draft.blocks.sum(each => each.count) == done * block_length
    invariant draft.bytes.size == header_size + full[..done].sum(each => each.bytes.size)

    draft.carry_over(stored)
    spec starts = starts + [draft.bytes.size]
  }

  spec carried_end = draft.bytes.size
  spec var new_starts: List<Int> = [carried_end]
  for index in 0..block_count(count) {
    invariant starts.size == full.size + index + 1 and starts[0] == header_size
    invariant new_starts == starts[full.size..]
    invariant draft.is_laid_out(T.precision, total, starts)
    invariant has_copies(draft.bytes, full, starts)
    invariant has_blocks(draft.bytes, added, T.precision, new_starts)
    invariant has_best_blocks(draft.bytes, added, T.precision, new_starts)
    invariant draft.blocks.sum(each => each.count)
      == full.size * block_length + floats_before(index, count)
    invariant draft.bytes.size
      <= carried_end + floats_before(index, count) * T.precision.size() + 3 * index

    draft.add(block.smallest(patterns_for(index, leftover, values), T.precision))
    spec starts = starts + [draft.bytes.size]
    spec new_starts = new_starts + [draft.bytes.size]
  }

  spec unfinished = draft.bytes
  array = draft.finish(T.precision)
  proof version_keeps_array(unfinished, array, full, added, starts)
  array
}

// An array that's being written. `version` is the first that has all of its blocks so far, so that
// an earlier release only refuses the bytes that it can't read.
type Draft { bytes: List<u8>, blocks: List<BlockReport>, version: Version } where bytes.size > 4

// The version isn't known until the last block has been searched. So the header says 1 until
// `finish` sets it, which saves copying all the blocks in behind a header that's written last.
fn Draft.new(precision: Precision, count: Int) -> Draft {
  // A Size would be a guard in `write_array`. See StoredBlock.
  proved require 0 <= count <= 1 << 56

  var bytes = List<u8>()
  bytes.reserve(64)  // A short array then fits without growing the list.
  Header { version: 1, precision, count }.write(edit bytes)
  Draft { bytes, blocks: [], version: 1 }
}

fn Draft.carry_over(edit self, stored: StoredBlock) {
  @version = max(@version, version_for(stored.bytes[0]))
  @bytes.extend(stored.bytes)
  @blocks.push(stored.report)
}

fn Draft.add(edit self, chosen: Block) {
  proved require chosen.count() > 0

  @version = max(@version, version_for(chosen.first_byte()))
  chosen.write(edit @bytes)
  @blocks.push(describe(chosen))
}

fn Draft.finish(take self, precision: Precision) -> Compressed {
  var bytes = take @bytes
  set_version(edit bytes, @version)
  Compressed { bytes, report: Report { precision, blocks: take @blocks } }
}

// Whether the draft has a header for `count` floats, and then the blocks that it reports. `starts`
// has each one's offset, and then their end.
spec fn Draft.is_laid_out(self, precision: Precision, count: Int, starts: [Int]) -> Bool {
  has_reports(@bytes, @blocks, precision, count, starts)
    and has_header(@bytes, precision, count, starts[0])
    and starts[@blocks.size] == @bytes.size
    and @bytes.size == starts[0] + @blocks.sum(each => each.size)
    and has_version(@bytes, @version, starts)
    and (@version == 1) == has_version(@bytes, 1, starts)
}

// `write_array` has a guard that needs this limit, so it's in a type. See StoredBlock.
type BlockPatterns = List<u64> where it.size <= block_length

// Returns one block's share of the leftover patterns and the values that follow them.
fn patterns_for<T: Value>(index: Size, leftover: Leftover, values: [T]) -> BlockPatterns {
  require index < block_count(leftover.size + values.size)
  proved require packing.all_fit(leftover, T.precision.width())

  claim result == block_of(leftover + patterns_of(values), index)
  claim result.size == min(leftover.size + values.size - index * block_length, block_length)
    and packing.all_fit(result, T.precision.width())

  start = index * block_length - leftover.size
  end = min(start + block_length, values.size)
  patterns = values[max(start, 0)..end].map(value => value.pattern())
  if index == 0 { leftover + patterns } else { patterns }
}
