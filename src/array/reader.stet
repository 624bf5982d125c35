// Reads an array's blocks, as floats or as reports.

part of floatpack

fn read_block(edit input: Cursor, header: Header, index: Size) -> Block fails Error {
  proved require index < block_count(header.count)

  spec bytes = old input.rest
  spec length = min(header.count - index * block_length, block_length)
  claim if succeeds {
    result.count() == length
      and result.precision() == header.precision
      and result.size() <= bytes.size
      and result.is_written_as(bytes[..result.size()])
      and version_has(header.version, bytes)
      and input.rest == bytes[result.size()..]
  }

  claim every end: Size {
    if end <= bytes.size
        and version_has(header.version, bytes)
        and block.is_valid(bytes[..end], length, header.precision) {
      succeeds and result.size() == end
    }
  }

  claim every end: Size {
    every patterns: List<u64> {
      if patterns.size == length
          and end <= bytes.size
          and version_has(header.version, bytes)
          and block.stores(bytes[..end], patterns, header.precision) {
        succeeds and result.holds(patterns) and input.rest == bytes[end..]
      }
    }
  }

  if input.rest.first() is some(first) and version_for(first) > header.version {
    fail Error.bad_block(index)
  }

  count = min(header.count - index * block_length, block_length)
  block.read(edit input, count, header.precision) catch problem {
    match problem {
      cursor.Error(_) => fail Error.truncated
      Impossible(_) => fail Error.bad_block(index)
    }
  }
}

fn read_report(edit input: Cursor, header: Header, index: Size) -> BlockReport fails Error {
  proved require index < block_count(header.count)

  spec bytes = old input.rest
  spec count = min(header.count - index * block_length, block_length)
  claim if succeeds {
    result.count == count
      and 0 <= result.size <= bytes.size
      and version_has(header.version, bytes)
      and result.describes(bytes[..result.size], header.precision)
      and input.rest == bytes[result.size..]
  }

  claim every end: Size {
    every report: BlockReport {
      if report.count == count
          and end <= bytes.size
          and version_has(header.version, bytes)
          and report.describes(bytes[..end], header.precision) {
        succeeds and result == report and input.rest == bytes[end..]
      }
    }
  }

  claim every end: Size {
    every patterns: List<u64> {
      if patterns.size == count
          and end <= bytes.size
          and version_has(header.version, bytes)
          and block.stores(bytes[..end], patterns, header.precision) {
        succeeds and result.size == end
      }
    }
  }

  describe(read_block(edit input, header, index))
}

fn add_floats<T: Value>(edit values: List<T>, patterns: [u64]) fails Error {
  claim succeeds == can_hold<T>(patterns)
  claim if succeeds { patterns_of(values) == patterns_of(old values) + patterns }

  if patterns.find_where(pattern => T.from_pattern(pattern).pattern() != pattern) is some(at) {
    fail :nan_would_change(values.size + at)
  }

  values.append(patterns.map(pattern => T.from_pattern(pattern)))
}

fn describe(stored: Block) -> BlockReport {
  proved require stored.count() > 0

  claim result.count == stored.count() and result.size == stored.size()
  claim every bytes: List<u8> {
    if stored.is_written_as(bytes) { result.describes(bytes, stored.precision()) }
  }

  shape = stored.body.shape()
  method: Method = match stored.body.method {
    :raw => :raw
    :decimal(scale) => :decimal(scale.places)
    :dictionary(entries) => :dictionary(entries.prefix_width(shape.precision))
    :series(steps) => :series(steps.places)
  }

  BlockReport {
    method,
    count: stored.count(),
    bits_per_value: shape.width,
    exception_count: shape.exception_count,
    size: stored.size(),
    filler: stored.filler.map(found => Filler {
      pattern: found.pattern,
      precision: shape.precision,
      count: found.count,
    }),
  }
}
