// One block of floats, and its bytes. It may have a filler, and its body holds the other floats.

must not panic

import cursor { Cursor }
import ./body as bodies { Body, Scope }
import ./candidates
import ./filler as fillers { Filler }
import ./float { Precision }
import ./layout { Count, block_length, exception_size }
import ./packing
import ./survey

pub type Block { pub readonly filler: Filler?, pub readonly body: Body }
  claim if @filler is some(filler) {
    filler.suits(@precision()) and filler.other_count() == @body.shape().count
  }

// Returns the smallest block that holds these bit patterns. One with no filler wins a tie.
pub fn smallest(patterns: [u64], precision: Precision) -> Block {
  require patterns.size <= block_length
  proved require packing.all_fit(patterns, precision.width())

  claim result.holds(patterns)
  claim result.count() == patterns.size and result.precision() == precision
  claim result.size() <= 3 + patterns.size * precision.size()
  claim is_best(result.first_byte(), result.size(), patterns, precision)

  body = bodies.smallest(patterns, precision)
  search(patterns, precision, body.size()) else Block { filler: none, body }
}

// Whether a block with this first byte and size wins among those tried for these floats: the best
// body alone, and what the search for a filler finds when it's asked to beat that.
pub spec fn is_best(first_byte: Int, size: Int, patterns: [u64], precision: Precision) -> Bool {
  opaque

  if patterns.size > block_length or not packing.all_fit(patterns, precision.width()) {
    return false
  }

  by_raw = 3 + patterns.size * precision.size()
  (method_number, size_alone) = bodies.winner(patterns, precision, by_raw, Scope {})
  0 <= size_alone <= by_raw and match search(patterns, precision, size_alone) {
    some(filled) => first_byte == 4 and size == filled.size() and size < size_alone
    none => first_byte == method_number and size == size_alone
  }
}

// Returns the smallest block that has a filler, if that's smaller than the best that has none. The
// lower pattern wins a tie.
fn search(patterns: [u64], precision: Precision, size_alone: Size) -> Block? {
  require patterns.size <= block_length
  proved require packing.all_fit(patterns, precision.width())

  claim if result is some(found) {
    found.holds(patterns)
      and found.count() == patterns.size
      and found.precision() == precision
      and found.filler is not none
      and found.size() < size_alone
  }

  // Its filler stands for each float that has that pattern, so none is left in the body.
  claim if result is some(found) and found.filler is some(filler) {
    filler.count == patterns.count(each => each == filler.pattern)
  }

  // It's no larger than any that the other floats' searches found.
  claim every call in bodies.search.calls {
    if call.result is some(some(body)) {
      result is some(found) and found.body.size() <= body.size()
    }
  }

  tried = candidates.of(patterns, precision)
  filler_size = fillers.size(patterns.size, precision)
  span = survey.span(patterns, tried, precision, size_alone - filler_size)

  var best: Block? = none
  for pattern in tried {
    invariant if best is some(found) {
      found.holds(patterns)
        and found.count() == patterns.size
        and found.precision() == precision
        and found.filler is not none
        and found.size() < size_alone
    }

    limit = if best is some(found) { found.limit_for(pattern) } else { size_alone }
    body_limit = limit - filler_size
    least = least_by_dictionary(size_alone, fillers.occurrences(patterns, pattern), precision)
    scope = Scope { span, tries_dictionary: least < body_limit }
    if scope.span is none and not scope.tries_dictionary { continue }

    others = fillers.others(patterns, pattern)
    body = bodies.search(others, precision, body_limit, scope) else continue
    best = Block { filler: Filler.new(pattern, patterns), body }
  }

  best
}

// Returns the size that a block with this filler has to be under, to take this block's place.
fn Block.limit_for(self, pattern: u64) -> Int {
  wins_tie = @filler is some(filler) and pattern < filler.pattern
  if wins_tie { @size() + 1 } else { @size() }
}

// Returns the least that a dictionary, or raw, can take for the floats that a filler leaves.
//
// Such a body could hold the filler's floats too, if it gave each one a code and listed it as an
// exception. It would then hold the whole block, so it would take at least `size_alone`.
fn least_by_dictionary(size_alone: Size, filler_count: Count, precision: Precision) -> Int {
  longest_code = precision.size()
  size_alone - filler_count * (longest_code + exception_size(precision))
}

pub spec fn Block.holds(self, patterns: [u64]) -> Bool {
  opaque

  match @filler {
    some(filler) => filler.gives(@body.patterns(), patterns)
    none => @body.holds(patterns)
  }
}

// Returns the bit patterns that the block holds.
pub fn Block.patterns(self) -> List<u64> {
  claim @holds(result) and result.size == @count()
  claim packing.all_fit(result, @precision().width())
  claim every original: List<u64> {
    if @holds(original) { result == original }
  }

  others = @body.patterns()
  if @filler is some(filler) { filler.fill(others) } else { others }
}

pub fn Block.precision(self) -> Precision { @body.shape().precision }

// Returns the number of floats, with the fillers.
pub fn Block.count(self) -> Count {
  if @filler is some(filler) { filler.marks.size } else { @body.shape().count }
}

// Returns the number of bytes that `write` appends.
pub fn Block.size(self) -> Int { @body_start() + @body.size() }

pub fn Block.body_start(self) -> Int {
  if @filler is none { 0 } else { fillers.size(@count(), @precision()) }
}

pub fn Block.first_byte(self) -> u8 {
  if @filler is none { @body.method.number() } else { fillers.number }
}

pub spec fn Block.is_written_as(self, bytes: [u8]) -> Bool {
  opaque

  bytes.size == @size()
    and bytes[0] == @first_byte()
    and @body.is_written_as(bytes[@body_start()..])
    and if @filler is some(filler) {
      filler.is_written_as(@precision(), bytes[..@body_start()])
    } else {
      true
    }
}

// Whether these are the bytes of some block of this many floats.
pub spec fn is_valid(bytes: [u8], count: Int, precision: Precision) -> Bool {
  opaque

  any block: Block {
    block.precision() == precision and block.count() == count and block.is_written_as(bytes)
  }
}

// Whether these are the bytes of a block that holds these bit patterns.
pub spec fn stores(bytes: [u8], patterns: [u64], precision: Precision) -> Bool {
  opaque

  any block: Block {
    block.precision() == precision
      and block.count() == patterns.size
      and block.holds(patterns)
      and block.is_written_as(bytes)
  }
}

pub fn Block.write(self, edit out: List<u8>) {
  claim out.size == old out.size + @size()
  claim out.starts_with(old out) and @is_written_as(out[old out.size..])

  if @filler is some(filler) { filler.write(@precision(), edit out) }
  @body.write(edit out)
}

pub fn read(edit input: Cursor, count: Count, precision: Precision) -> Block {
  spec bytes = old input.rest
  claim if succeeds {
    result.count() == count
      and result.precision() == precision
      and result.size() <= bytes.size
      and result.is_written_as(bytes[..result.size()])
      and input.rest == bytes[result.size()..]
  }

  claim every written: Block {
    end = written.size()
    if written.count() == count
        and written.precision() == precision
        and end <= bytes.size
        and written.is_written_as(bytes[..end]) {
      succeeds and result == written and input.rest == bytes[end..]
    }
  }

  if input.rest.first() != fillers.number {
    return Block { filler: none, body: bodies.read(edit input, count, precision) }
  }

  filler = fillers.read(edit input, count, precision)
  body = bodies.read(edit input, filler.other_count(), precision)
  Block { filler, body }
}
