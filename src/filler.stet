// A filler is one bit pattern that a block stores once, with a mark for each place where it occurs.

must not panic

part proofs/filler

import cursor { Cursor }
import ./float { Precision }
import ./layout { Count, Impossible, block_length }
import ./packing

// A block that has a filler starts with this, where another has its method's number.
pub const number: u8 = 4

pub type Filler {
  pub readonly pattern: u64,
  pub readonly marks: List<u64>,  // For each float in the block, 1 if it's the filler, and else 0.
  pub readonly count: Count,      // How many floats it stands for.
} where count <= marks.size <= block_length
  claim packing.all_fit(@marks, 1) and @count == marks_in(@marks)

pub spec fn marks_in(marks: [u64]) -> Int { marks.count(mark => mark == 1) }

// Returns a filler that stands for each of these floats that has just this pattern.
pub simd fn Filler.new(pattern: u64, patterns: [u64]) -> Filler {
  require patterns.size <= block_length

  claim result.pattern == pattern and result.count == patterns.count(each => each == pattern)
  claim result.other_count() == others(patterns, pattern).size
  claim result.gives(others(patterns, pattern), patterns)

  marks = patterns.map(each => if each == pattern { u64(1) } else { 0 })
  prove every at in 0..patterns.size {
    patterns[at] == pattern
      or patterns.filter(each => each != pattern).get(at - marks_in(marks[..at])) == patterns[at]
  } by {
    finds_other(patterns, pattern, marks, at)
  }

  Filler { pattern, count: occurrences(marks, 1), marks }
}

// Returns how many of the numbers are this one.
pub simd fn occurrences(patterns: [u64], pattern: u64) -> Size {
  claim result == patterns.count(each => each == pattern) and result <= patterns.size

  patterns.count(each => each == pattern)
}

// Returns the floats that don't have this pattern.
pub fn others(patterns: [u64], pattern: u64) -> List<u64> {
  require patterns.size <= block_length

  claim result == patterns.filter(each => each != pattern)
  claim result.size <= patterns.size

  // Each is copied whether or not it's kept, which saves an unpredictable branch.
  var kept = List.filled(patterns.size, u64(0)), count = 0
  for each in patterns {
    kept[count] = each
    count += Int(each != pattern)
  }

  kept.truncate(count)
  kept
}

pub fn Filler.other_count(self) -> Count { @marks.size - @count }

// Whether these floats are the filler at each mark, and the others, in order, everywhere else.
pub spec fn Filler.gives(self, others: [u64], patterns: [u64]) -> Bool {
  patterns.size == @marks.size and every at, mark in @marks {
    patterns[at] == if mark == 1 { @pattern } else { others.get(at - marks_in(@marks[..at])) }
  }
}

// Returns all of the block's floats, given the ones that aren't the filler.
pub fn Filler.fill(self, others: [u64]) -> List<u64> {
  require others.size == @other_count()

  claim @gives(others, result)

  // Each place reads the next float whether or not it needs one, which saves an unpredictable
  // branch. The fillers after the last of them are already in place.
  var patterns = List.filled(@marks.size, @pattern), used = 0
  for at, mark in @marks {
    if used == others.size { break }
    next = others[used]
    patterns[at] = if mark == 1 { @pattern } else { next }
    used += Int(mark != 1)
  }

  patterns
}

// Returns the number of bytes that a filler adds to a block of this many floats.
pub fn size(count: Count, precision: Precision) -> Int {
  1 + precision.size() + packing.size(count, 1)
}

pub spec fn Filler.suits(self, precision: Precision) -> Bool {
  @pattern <= packing.mask(precision.width())
}

pub spec fn Filler.is_written_as(self, precision: Precision, bytes: [u8]) -> Bool {
  start = 1 + precision.size()
  bytes.size == size(@marks.size, precision)
    and bytes[0] == number
    and @pattern
      == (if precision is :single { u64(bytes.load_le32(1)) } else { bytes.load_le64(1) })
    and packing.holds(bytes[start..], @marks, 1)
    and packing.has_zeros_from(bytes[start..], @marks.size)
}

pub fn Filler.write(self, precision: Precision, edit out: List<u8>) {
  proved require @suits(precision)

  claim out.starts_with(old out) and @is_written_as(precision, out[old out.size..])

  out.push(number)
  match precision {
    :single => out.put_le32(u32(@pattern))
    :double => out.put_le64(@pattern)
  }

  packing.pack(@marks, 1, edit out)
}

pub fn read(edit input: Cursor, count: Count, precision: Precision) -> Filler {
  spec bytes = old input.rest
  spec end = size(count, precision)
  claim if succeeds {
    result.marks.size == count
      and result.suits(precision)
      and end <= bytes.size
      and result.is_written_as(precision, bytes[..end])
      and input.rest == bytes[end..]
  }

  claim every written: Filler {
    if written.marks.size == count
        and end <= bytes.size
        and written.is_written_as(precision, bytes[..end]) {
      succeeds and result == written
    }
  }

  if input.u8() != number { fail Impossible {} }
  pattern = if precision is :single { u64(input.le32()) } else { input.le64() }
  packed = input.bytes(packing.size(count, 1))
  if not packing.is_padded(packed, count, 1) { fail Impossible {} }
  marks = packing.unpack(packed, count, 1)
  Filler { pattern, count: occurrences(marks, 1), marks }
}
