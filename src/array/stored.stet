// Cuts up a stored array, so that floats can be appended to it.

part of floatpack

// An importer's release proves a generic function's guards again, and can't count on a claim or a
// `proved require`. So what those guards need has to be in a type, as here, or a plain `require`.
data StoredBlock { bytes: [u8], report: BlockReport } where bytes.size > 0
type Leftover = List<u64> where it.size < block_length

// Returns an array's full blocks, and the floats that are left over after them. Those stay as bit
// patterns, since the new floats' type might change a NaN among them.
fn take_apart(
  bytes: [u8],
  header: Header,
  header_size: Size,
  report: Report,
) -> (List<StoredBlock>, Leftover) fails Error {
  proved require report.follows(header, header_size, bytes)

  claim succeeds
    and result.0.size == header.count / block_length
    and (every stored in result.0 { stored.is_full(header.precision) })
    and result.1.size == header.count % block_length
    and packing.all_fit(result.1, header.precision.width())

  claim every starts: List<Int> {
    if report.describes(bytes, header.count, starts) and starts[0] == header_size {
      succeeds and has_copies(bytes, result.0, starts) and every original: List<u64> {
        if original.size == header.count and has_blocks(bytes, original, header.precision, starts) {
          result.1 == original[result.0.size * block_length..]
        }
      }
    }
  }

  var blocks = split_blocks(bytes, header, header_size, report)
  full_count = header.count / block_length
  if full_count == blocks.size { return (blocks, []) }

  var input = cursor.new(blocks[full_count].bytes)
  leftover = read_block(edit input, header, full_count).patterns()
  blocks.truncate(full_count)
  (blocks, leftover)
}

// Cuts an array into the blocks that its report describes.
fn split_blocks(
  bytes: [u8],
  header: Header,
  header_size: Size,
  report: Report,
) -> List<StoredBlock> {
  proved require report.follows(header, header_size, bytes)

  claim are_blocks_of(header, result)
  claim every starts: List<Int> {
    if report.describes(bytes, header.count, starts) and starts[0] == header_size {
      has_copies(bytes, result, starts)
    }
  }

  var blocks = List<StoredBlock>(), start = header_size
  for done, each in report.blocks {
    invariant blocks.size == done
      and every i, stored in blocks { stored.report == report.blocks[i] }
    invariant every starts: List<Int> {
      if report.describes(bytes, header.count, starts) and starts[0] == header_size {
        start == starts[done] and has_copies(bytes, blocks, starts)
      }
    }

    blocks.push(StoredBlock { bytes: bytes[start..start + each.size], report: each })
    start += each.size
  }

  blocks
}
