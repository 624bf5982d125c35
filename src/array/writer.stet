// Writes an array, for `compress` and `append`.

part of floatpack

// Writes an array that starts with these full blocks, just as they are. Then come the leftover bit
// patterns and the values, in the smallest blocks that hold them.
fn write_array<T: Value>(full: [StoredBlock], leftover: Leftover, values: [T]) -> Compressed {
  proved require every stored in full { stored.is_full(T.precision) }
  proved require packing.all_fit(leftover, T.precision.width())
  proved require full.size * block_length + leftover.size + values.size <= 1 << 56

  spec added = leftover + patterns_of(values)
  claim result.report.precision == T.precision
  claim any starts: List<Int> { result.is_made_of(full, added, starts) }

  claim result.report.blocks.sum(each => each.count) == full.size * block_length + added.size
  claim 0 < result.bytes.size - result.report.blocks.sum(each => each.size) <= 14
  claim result.bytes.size
    <= 14
      + full.sum(stored => stored.bytes.size)
      + added.size * T.precision.size()
      + 3 * added.size.ceil_div(block_length)

  count = leftover.size + values.size
  var bytes: List<u8> = signature, blocks = List<BlockReport>(), version: Version = 1
  bytes.extend([version, u8(T.precision.size())])
  leb128.put(edit bytes, u64(full.size * block_length + count))

  spec header = Header {
    version: 1,
    precision: T.precision,
    count: full.size * block_length + count,
  }

  spec header_size = bytes.size
  spec var starts: List<Int> = [header_size]
  for done, stored in full {
    invariant starts.size == done + 1 and starts[0] == header_size and starts[done] == bytes.size
    invariant has_header(bytes, T.precision, header.count, header_size)
    invariant has_copies(bytes, full[..done], starts)
    invariant has_version(bytes, version, starts)
      and (version == 1) == has_version(bytes, 1, starts)
    invariant has_reports(bytes, blocks, header, starts)
    invariant blocks.sum(each => each.count) == done * block_length
    invariant bytes.size == header_size + blocks.sum(each => each.size)
    invariant bytes.size == header_size + full[..done].sum(each => each.bytes.size)

    version = max(version, version_for(stored.bytes[0]))
    bytes.extend(stored.bytes)
    blocks.push(stored.report)
    spec starts = starts + [bytes.size]
  }

  spec carried_end = bytes.size
  spec var new_starts: List<Int> = [carried_end]
  for index in 0..block_count(count) {
    invariant starts.size == full.size + index + 1 and starts[0] == header_size
    invariant starts[full.size + index] == bytes.size
    invariant new_starts == starts[full.size..]
    invariant has_header(bytes, T.precision, header.count, header_size)
    invariant has_copies(bytes, full, starts)
    invariant has_blocks(bytes, added, T.precision, new_starts)
    invariant has_best_blocks(bytes, added, T.precision, new_starts)
    invariant has_version(bytes, version, starts)
      and (version == 1) == has_version(bytes, 1, starts)
    invariant has_reports(bytes, blocks, header, starts)
    invariant blocks.sum(each => each.count)
      == full.size * block_length + floats_before(index, count)
    invariant bytes.size == header_size + blocks.sum(each => each.size)
    invariant bytes.size
      <= carried_end + floats_before(index, count) * T.precision.size() + 3 * index

    chosen = block.smallest(patterns_for(index, leftover, values), T.precision)
    version = max(version, version_for(chosen.first_byte()))
    chosen.write(edit bytes)
    blocks.push(describe(chosen))
    spec starts = starts + [bytes.size]
    spec new_starts = new_starts + [bytes.size]
  }

  // Only bytes that need a later version are kept from the releases before it.
  spec unmarked = bytes
  bytes[2] = version
  array = Compressed { bytes, report: Report { precision: T.precision, blocks } }
  proof same_array(unmarked, array, full, added, starts)
  array
}

// This is a type for the same reason as StoredBlock's rule is.
type BlockPatterns = List<u64> where it.size <= block_length

// Returns one block's share of the leftover patterns and the values that follow them.
fn patterns_for<T: Value>(index: Size, leftover: Leftover, values: [T]) -> BlockPatterns {
  require index < block_count(leftover.size + values.size)
  proved require packing.all_fit(leftover, T.precision.width())

  claim result == block_of(leftover + patterns_of(values), index)
  claim result.size == min(leftover.size + values.size - index * block_length, block_length)
    and packing.all_fit(result, T.precision.width())

  start = index * block_length - leftover.size
  end = min(start + block_length, values.size)
  patterns = values[max(start, 0)..end].map(value => value.pattern())
  if index == 0 { leftover + patterns } else { patterns }
}
