// The body of a block, and its bytes. Its method turns each float into a number of a fixed width,
// which is that float's code. A float that its code doesn't give back is listed as an exception.

must not panic

import cursor { Cursor }
import ./decimal
import ./dictionary
import ./exception_list { Exception }
import ./float { Precision }
import ./layout { Count, Impossible, Shape, block_length }
import ./method as methods { Method }
import ./packing
import ./scaling { Places }
import ./series
import ./sweep { Span, Sweep }

pub type Body {
  precision: Precision,
  pub readonly method: Method,
  codes: List<u64>,
  exceptions: List<Exception>,
}
  claim @codes.size <= block_length and @method.suits(@precision)

  // Nothing is lost when the codes and exceptions are cut to their widths, and a reader takes them.
  claim @method.can_decode(@codes, @precision)
  claim exception_list.fits(@exceptions, @codes.size, @precision)

// Returns the smallest body that holds these bit patterns. The earlier method wins a tie.
pub fn smallest(patterns: [u64], precision: Precision) -> Body {
  require patterns.size <= block_length
  proved require packing.all_fit(patterns, precision.width())

  claim result.holds(patterns)
  claim result.shape().count == patterns.size and result.shape().precision == precision
  claim result.size() <= 3 + patterns.size * precision.size()

  // It's no larger than any body that was made on the way.
  claim every call in encode.calls { call.result is some(tried) and result.size() <= tried.size() }
  spec expected = winner(patterns, precision, 3 + patterns.size * precision.size(), Scope {})
  claim result.method.number() == expected.0 and result.size() == expected.1

  search(patterns, precision, raw_size(patterns.size, precision), Scope {})
    else encode(patterns, precision, :raw, patterns)
}

// What's worth searching. A caller narrows it where it knows that the rest can't beat its limit.
pub data Scope { span: Span? = Span {}, tries_dictionary: Bool = true }

// Returns the smallest body that holds these bit patterns, if that's under `limit` bytes. The
// earlier method wins a tie.
pub fn search(patterns: [u64], precision: Precision, limit: Int, scope: Scope) -> Body? {
  require patterns.size <= block_length
  proved require packing.all_fit(patterns, precision.width())

  claim if result is some(found) {
    found.holds(patterns)
      and found.shape().count == patterns.size
      and found.shape().precision == precision
  }

  spec expected = winner(patterns, precision, limit, scope)
  claim (result is not none) == (expected.1 < limit)
  claim if result is some(found) {
    found.method.number() == expected.0 and found.size() == expected.1
  }

  sweep: Sweep? = if scope.span is some(span) { Sweep.new(patterns, precision, span) } else { none }

  // Raw is only made if it wins, since its size is known.
  by_raw = raw_size(patterns.size, precision)
  var best = Best { body: none, size: min(by_raw, limit) }
  if sweep is some(floats) and decimal.search(floats, precision, best.size) is some(scale) {
    best.offer(encode(patterns, precision, :decimal(scale), scale.codes(patterns, precision)))
  }

  if scope.tries_dictionary and dictionary.search(patterns, precision, best.size) is some(found) {
    best.offer(encode(patterns, precision, :dictionary(found), found.codes(patterns)))
  }

  if sweep is some(floats) and series.search(floats, precision, best.size) is some(places) {
    best.offer(encode_series(patterns, precision, places))
  }

  if best.body is none and by_raw < limit { return encode(patterns, precision, :raw, patterns) }
  best.body
}

fn raw_size(count: Count, precision: Precision) -> Int { 3 + count * precision.size() }

type Best { body: Body?, size: Int }

fn Best.offer(edit self, take body: Body) {
  if body.size() < @size { self = Best { size: body.size(), body } }
}

// Returns the method number and the size that win among those tried for these floats: raw, and what
// each search finds when it's asked to beat the limit and the ones before it. The first wins a tie.
pub spec fn winner(patterns: [u64], precision: Precision, limit: Int, scope: Scope) -> (Int, Int) {
  opaque

  require patterns.size <= block_length, packing.all_fit(patterns, precision.width())
  require Int.min_value() <= limit <= Int.max_value()

  by_raw = 3 + patterns.size * precision.size()
  by_decimal = if scope.span is some(span)
      and decimal.search(Sweep.new(patterns, precision, span), precision, min(limit, by_raw))
        is some(scale) {
    encode(patterns, precision, :decimal(scale), scale.codes(patterns, precision)).size()
  } else {
    by_raw
  }

  by_two = min(by_raw, by_decimal)
  by_dictionary = if scope.tries_dictionary
      and dictionary.search(patterns, precision, min(limit, by_two)) is some(found) {
    encode(patterns, precision, :dictionary(found), found.codes(patterns)).size()
  } else {
    by_raw
  }

  by_three = min(by_two, by_dictionary)
  by_series = if scope.span is some(span)
      and series.search(Sweep.new(patterns, precision, span), precision, min(limit, by_three))
        is some(places) {
    encode_series(patterns, precision, places).size()
  } else {
    by_raw
  }

  size = min(by_three, by_series)
  (
    if size == by_raw { 0 } else if size == by_two { 1 } else if size == by_three { 2 } else { 3 },
    size,
  )
}

fn encode_series(patterns: [u64], precision: Precision, places: Places) -> Body {
  require patterns.size <= block_length
  proved require packing.all_fit(patterns, precision.width())

  (steps, codes) = series.propose(patterns, precision, places)
  encode(patterns, precision, :series(steps), codes)
}

// A method only proposes codes. Each is then decoded, just as a reader will decode it.
fn encode(
  patterns: [u64],
  precision: Precision,
  take method: Method,
  take codes: List<u64>,
) -> Body {
  require patterns.size <= block_length
  proved require packing.all_fit(patterns, precision.width())
  proved require method.suits(precision)
  proved require codes.size == patterns.size and method.can_decode(codes, precision)

  claim result.holds(patterns)
  claim result.codes.size == patterns.size and result.precision == precision
  claim result.method == method

  // A float that its code gives back isn't listed as well.
  claim every exception in result.exceptions {
    method.patterns(result.codes, precision).get(exception.position) != exception.pattern
  }

  claim if method is :raw and old codes == patterns { result.exceptions.is_empty() }

  decoded = method.patterns(codes, precision)
  var exceptions = List<Exception>()
  for position, pattern in patterns {
    if decoded[position] != pattern {
      exceptions.push(Exception { position: u16(position), pattern })
    }
  }

  Body { precision, method, codes, exceptions }
}

// Whether each float is either listed as an exception, or is what its code decodes to.
pub spec fn Body.holds(self, patterns: [u64]) -> Bool {
  opaque

  decoded = @method.patterns(@codes, @precision)
  decoded.size == patterns.size
    and (every exception in @exceptions { patterns.get(exception.position) == exception.pattern })
    and every at in 0..patterns.size {
      decoded[at] == patterns[at] or any exception in @exceptions { exception.position == at }
    }
}

// Returns the bit patterns that the body holds.
pub fn Body.patterns(self) -> List<u64> {
  claim @holds(result) and result.size == @codes.size
  claim packing.all_fit(result, @precision.width())
  claim every original: List<u64> {
    if @holds(original) { result == original }
  }

  var patterns = @method.patterns(@codes, @precision)
  for exception in @exceptions { patterns[exception.position] = exception.pattern }

  patterns
}

pub fn Body.shape(self) -> Shape {
  Shape {
    precision: @precision,
    count: @codes.size,
    parameter_size: @method.parameter_size(),
    width: @method.width(@precision),
    exception_count: @exceptions.size,
  }
}

// Returns the number of bytes that `write` appends.
pub fn Body.size(self) -> Int { @shape().size() }

pub spec fn Body.is_written_as(self, bytes: [u8]) -> Bool {
  opaque

  width = @method.width(@precision)
  start = 1 + @method.parameter_size()
  end = start + packing.size(@codes.size, width)
  bytes.size == @size()
    and @method.is_written_as(bytes[..start])
    and packing.holds(bytes[start..end], @codes, width)
    and packing.has_zeros_from(bytes[start..end], @codes.size * width)
    and exception_list.is_written_as(@exceptions, @precision, bytes[end..])
}

pub fn Body.write(self, edit out: List<u8>) {
  claim out.size == old out.size + @size()
  claim out.starts_with(old out) and @is_written_as(out[old out.size..])

  @method.write(edit out)
  packing.pack(@codes, @method.width(@precision), edit out)
  exception_list.write(@exceptions, @precision, edit out)
}

pub fn read(edit input: Cursor, count: Count, precision: Precision) -> Body {
  spec bytes = old input.rest
  claim if succeeds {
    result.codes.size == count
      and result.precision == precision
      and result.size() <= bytes.size
      and result.is_written_as(bytes[..result.size()])
      and input.rest == bytes[result.size()..]
  }

  claim every written: Body {
    end = written.size()
    if written.codes.size == count
        and written.precision == precision
        and end <= bytes.size
        and written.is_written_as(bytes[..end]) {
      succeeds and result == written and input.rest == bytes[end..]
    }
  }

  method = methods.read(edit input, precision)
  width = method.width(precision)
  packed = input.bytes(packing.size(count, width))

  // A bit in the padding may be a code's, left there by a count or a width that was damaged.
  if not packing.is_padded(packed, count, width) { fail Impossible {} }
  codes = packing.unpack(packed, count, width)

  // Only damage gives an integer a 16th digit, and its float would be one that was never stored.
  if not method.allows(codes, precision) { fail Impossible {} }
  exceptions = exception_list.read(edit input, count, precision)
  Body { precision, method, codes, exceptions }
}
