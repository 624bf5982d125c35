part of floatpack

// Some bytes can only start with one header.
proof fn only_one_header(bytes: [u8], header: Header, size: Size) {
  require has_header(bytes, header.precision, header.count, size)

  claim every precision: Precision {
    every count: Size {
      every end: Int {
        if has_header(bytes, precision, count, end) {
          precision == header.precision and count == header.count and end == size
        }
      }
    }
  } by {
    leb128.reads_back(bytes[4..], u64(count))
  }
}

// A full block takes at least 8 bytes, so the 2^48 bytes that a list can hold have at most 2^45.
// That leaves room in the header's count for any that can be appended.
proof fn count_fits(bytes: [u8], report: Report, count: Size) {
  claim every starts: List<Int> {
    if report.describes(bytes, count, starts) { 8 * (count / block_length) <= bytes.size }
  } by {
    least_start(bytes, report, count, starts, count / block_length)
  }
}

proof fn least_start(bytes: [u8], report: Report, count: Size, starts: [Int], index: Size) {
  require report.describes(bytes, count, starts), index <= count / block_length

  claim 8 * index <= starts[index] <= bytes.size

  if index > 0 { least_start(bytes, report, count, starts, index - 1) }
}

// The stored floats are those in the full blocks and then the leftover ones, so an array that's
// made of those and the new ones holds them all.
proof fn joins_floats(
  bytes: [u8],
  full: [StoredBlock],
  leftover: [u64],
  patterns: [u64],
  longer: Compressed,
) {
  spec precision = longer.report.precision
  claim every original: List<u64> {
    every starts: List<Int> {
      every new_starts: List<Int> {
        if is_stream(bytes, original, precision, starts)
            and full.size == original.size / block_length
            and has_copies(bytes, full, starts)
            and leftover == original[full.size * block_length..]
            and longer.is_made_of(full, leftover + patterns, new_starts) {
          is_stream(longer.bytes, original + patterns, precision, new_starts)
            and is_searched_from(
              full.size,
              longer.bytes,
              original + patterns,
              precision,
              new_starts,
            )
        }
      }
    }
  }
}
