// The dictionary method, for floats that use their full precision. Their low bits are noise, but
// the sign, the exponent and the first few bits of the fraction take only a few values in a body.
//
// A float is cut into a prefix, a suffix and some low bits that are zero. Its code is the prefix's
// index in the dictionary, and then the suffix. Leaving out the zeros is what shrinks a body of
// NaNs, or of F32s that were widened to F64s. A float that has too few of them is an exception.

must not panic

import cursor { Cursor }
import sorted/numbers
import ./float { Precision }
import ./layout { Count, Impossible, Shape, block_length, exception_size }
import ./packing { Width }

const max_prefix_width = 16
const max_index_width = 4
const max_zero_width = 64 - max_prefix_width
const max_entries = 1 << max_index_width

type PrefixWidth = Int where 1 <= it <= max_prefix_width
type IndexWidth = Int where 0 <= it <= max_index_width
type ZeroWidth = Int where 0 <= it <= max_zero_width
type SuffixWidth = Int where 0 <= it < 64

pub type Dictionary {
  prefixes: List<u16>,
  index_width: IndexWidth,
  suffix_width: SuffixWidth,
  zero_width: ZeroWidth,
}
  where prefixes.size == 1 << index_width
    and suffix_width + zero_width < 64
    and index_width + suffix_width <= 64

// The floats in a body that share a prefix.
data Group { prefix: u16, count: u16 }

spec fn total(groups: [Group]) -> Int { groups.sum(group => Int(group.count)) }

// Keys sort by count, and far faster than records do.
inline fn Group.key(self) -> u32 { u32(@count) * 0x1_0000 + @prefix }

inline fn Group.from_key(key: u32) -> Group {
  Group { prefix: u16(key % 0x1_0000), count: u16(key / 0x1_0000) }
}

// Returns the dictionary that gives the smallest body, if that's under `limit` bytes.
pub fn search(patterns: [u64], precision: Precision, limit: Int) -> Dictionary? {
  require patterns.size <= block_length

  claim never panics
  claim terminates
  claim if result is some(found) { found.suits(precision) }

  if is_hopeless(patterns, precision, limit) { return none }

  most_zeros = min(max_zero_width, precision.width() - 1)
  var ending_in = [0; max_zero_width + 1]  // How many floats end in each number of zeros.
  for done, pattern in patterns {
    invariant ending_in.sum() == done and every count in ending_in { 0 <= count <= done }

    ending_in[min(pattern.trailing_zeros(), most_zeros)] += 1
  }

  // Dropping fewer zeros widens every code, so it can only help if it keeps another float.
  var best = Best { dictionary: none, size: limit }, kept_count = 0
  for zeros in reverse 0..most_zeros + 1 {
    invariant kept_count >= 0 and kept_count + ending_in[..zeros].sum() <= patterns.size

    if ending_in[zeros] == 0 { continue }
    kept_count += ending_in[zeros]
    if least_size(patterns.size, kept_count, precision, zeros) < best.size {
      best.consider(patterns, precision, zeros)
    }
  }

  best.dictionary
}

// Whether too few floats end in as many zeros as a body of under `limit` bytes has to drop. That's
// so of most decimals, and is far quicker to see than how many zeros each has.
simd fn is_hopeless(patterns: [u64], precision: Precision, limit: Int) -> Bool {
  require patterns.size <= block_length

  if patterns.is_empty() or limit <= 0 or limit > 8 * block_length { return false }
  widest_code = 8 * limit / patterns.size
  zeros_needed = packing.mask(max(precision.width() - max_prefix_width - widest_code, 0))
  lacking = patterns.count(pattern => (pattern & zeros_needed) != 0)
  lacking * exception_size(precision) >= limit
}

// Returns the least that a body can take, if only `kept_count` of its floats end in these zeros.
fn least_size(count: Count, kept_count: Count, precision: Precision, zeros: ZeroWidth) -> Int {
  require kept_count <= count

  Shape {
    precision,
    count,
    parameter_size: parameter_size(0),
    width: max(precision.width() - max_prefix_width - zeros, 0),
    exception_count: count - kept_count,
  }.size()
}

type Best { dictionary: Dictionary?, size: Int }

// Tries each width of prefix and of index, for the floats that end in at least this many zeros.
fn Best.consider(edit self, patterns: [u64], precision: Precision, zeros: ZeroWidth) {
  require patterns.size <= block_length

  claim if (old self).suits(precision) { @suits(precision) }

  kept = patterns.filter(pattern => (pattern & packing.mask(zeros)) == 0)
  var groups = group_by_prefix(kept, precision.width() - max_prefix_width)
  for prefix_width in reverse 1..=max_prefix_width {
    invariant total(groups) <= patterns.size
    invariant every group in groups { group.prefix < 1 << prefix_width }
    invariant if (old self).suits(precision) { @suits(precision) }

    // An F32's prefix may reach into its zeros.
    zero_width = min(zeros, precision.width() - prefix_width)
    suffix_width = precision.width() - prefix_width - zero_width
    if packing.size(patterns.size, suffix_width) >= @size { break }

    listed = commonest(groups)
    for index_width in 0..=min(max_index_width, prefix_width) {
      entries = listed.first_items(1 << index_width)
      shape = Shape {
        precision,
        count: patterns.size,
        parameter_size: parameter_size(index_width),
        width: index_width + suffix_width,
        exception_count: patterns.size - entries.sum(group => Int(group.count)),
      }

      if shape.size() < @size {
        var prefixes = entries.map(group => group.prefix)
        prefixes.grow_to(1 << index_width, 0)
        @dictionary = Dictionary { prefixes, index_width, suffix_width, zero_width }
        @size = shape.size()
      }
    }

    groups = shortened(groups)
  }
}

spec fn Best.suits(self, precision: Precision) -> Bool {
  if @dictionary is some(found) { found.suits(precision) } else { true }
}

// Returns the groups in order of their prefixes, which are the 16 bits above `shift`.
fn group_by_prefix(patterns: [u64], shift: SuffixWidth) -> List<Group> {
  require patterns.size <= block_length

  claim total(result) <= patterns.size

  var prefixes = patterns.map(pattern => u32(u16.wrap(pattern >> shift)))
  numbers.sort_u32s(edit prefixes)

  var groups = List<Group>(), start = 0
  for at, prefix in prefixes {
    invariant total(groups) == start and 0 <= start <= at

    if prefixes.get(at + 1) != prefix {
      groups.push(Group { prefix: u16.wrap(prefix), count: u16(at + 1 - start) })
      start = at + 1
    }
  }

  groups
}

// Takes the last bit off each prefix, and merges the neighbors that are then the same.
fn shortened(groups: [Group]) -> List<Group> {
  proved require total(groups) <= block_length

  claim total(result) <= total(groups)
  claim every short in result {
    any group in groups { short.prefix == group.prefix >> 1 }
  }

  var merged = List<Group>(), count = 0
  merged.reserve(groups.size)
  for at, group in groups {
    invariant total(merged) + count == total(groups[..at]) and count >= 0

    count += group.count
    if at + 1 == groups.size or groups[at + 1].prefix >> 1 != group.prefix >> 1 {
      merged.push(Group { prefix: group.prefix >> 1, count: u16(count) })
      count = 0
    }
  }

  merged
}

// Returns as many of the largest groups as a dictionary can hold, largest first.
fn commonest(groups: [Group]) -> List<Group> {
  claim total(result) <= total(groups)
  claim every group in result { groups.has(group) }

  var keys = groups.map(group => group.key())
  numbers.sort_u32s(edit keys)
  keys.last_items(max_entries).reversed().map(key => Group.from_key(key))
}

fn parameter_size(index_width: IndexWidth) -> u8 { u8(3 + (2 << index_width)) }

// Returns the number of bits in a code.
pub fn Dictionary.width(self) -> Width { @index_width + @suffix_width }

pub fn Dictionary.prefix_width(self, precision: Precision) -> Int {
  precision.width() - @suffix_width - @zero_width
}

pub fn Dictionary.parameter_size(self) -> u8 { parameter_size(@index_width) }

// Proposes a code for each value. It's for the caller to check that they give the values back.
pub simd fn Dictionary.codes(self, patterns: [u64]) -> List<u64> {
  claim result.size == patterns.size and packing.all_fit(result, @width())

  (index_width, suffix_width, zero_width) = (@index_width, @suffix_width, @zero_width)
  prefixes = patterns.map(pattern => u16.wrap(pattern >> (suffix_width + zero_width)))

  // A pass for each entry is vectorized, where a search for each float wouldn't be.
  var indexes = List.filled(prefixes.size, u16(0))
  for index, entry in reverse @prefixes {
    for at in 0..prefixes.size {
      indexes[at] = if prefixes[at] == entry { u16(index) } else { indexes[at] }
    }
  }

  List.filled_by(patterns.size, at => {
    join(indexes[at], index_width, patterns[at] >> zero_width, suffix_width)
  })
}

// Returns the code that has this index above the low bits of `rest`.
inline fn join(index: u64, index_width: IndexWidth, rest: u64, suffix_width: SuffixWidth) -> u64 {
  proved require index <= packing.mask(index_width), index_width + suffix_width <= 64

  claim result <= packing.mask(index_width + suffix_width) by bits

  (index <<% suffix_width) | (rest & packing.mask(suffix_width))
}

pub simd fn Dictionary.patterns(self, codes: [u64]) -> List<u64> {
  // From its highest bit down, each float is the prefix that its code names, a suffix and zeros.
  claim result.size == codes.size and every at, code in codes {
    if @prefixes.get(Int(code >> @suffix_width)) is some(prefix) {
      suffix = code & packing.mask(@suffix_width)
      result[at] == (u64(prefix) <<% (@suffix_width + @zero_width)) | (suffix <<% @zero_width)
    }
  }

  // A dictionary for F32s only gives 32 bits.
  claim if @suits(:single) and packing.all_fit(codes, @width()) { packing.all_fit(result, 32) } by {
    prove every at, code in codes { result[at] <= packing.mask(32) } by {
      names_entry(code, @index_width, @suffix_width)
      fits_single(@prefixes[Int(code >> @suffix_width)], code, @suffix_width, @zero_width)
    }
  }

  (suffix_width, zero_width, suffix_mask) =
    (@suffix_width, @zero_width, packing.mask(@suffix_width))
  var high_bits = [u64(0); max_entries]
  for index, prefix in @prefixes {
    high_bits[index] = u64(prefix) <<% (suffix_width + zero_width)
  }

  codes.map(code => {
    high_bits[Int((code >> suffix_width) % max_entries)] | ((code & suffix_mask) <<% zero_width)
  })
}

proof fn names_entry(code: u64, index_width: IndexWidth, suffix_width: SuffixWidth) {
  require index_width + suffix_width <= 64, code <= packing.mask(index_width + suffix_width)

  claim code >> suffix_width < 1 << index_width by bits
}

proof fn fits_single(prefix: u16, code: u64, suffix_width: SuffixWidth, zero_width: ZeroWidth) {
  require suffix_width + zero_width < 32, prefix < 1 << (32 - suffix_width - zero_width)

  claim (u64(prefix) <<% (suffix_width + zero_width))
      | ((code & packing.mask(suffix_width)) <<% zero_width)
    <= packing.mask(32) by bits
}

// Whether a reader accepts this dictionary for floats of this precision.
pub spec fn Dictionary.suits(self, precision: Precision) -> Bool {
  width = precision.width() - @suffix_width - @zero_width
  1 <= width <= max_prefix_width
    and @index_width <= width
    and every prefix in @prefixes { prefix < 1 << width }
}

pub spec fn Dictionary.is_written_as(self, bytes: [u8]) -> Bool {
  bytes.size == 3 + 2 * @prefixes.size
    and bytes[0] == @index_width
    and bytes[1] == @suffix_width
    and bytes[2] == @zero_width
    and every i, prefix in @prefixes { bytes.load_le16(3 + 2 * i) == prefix }
}

pub fn Dictionary.write(self, edit out: List<u8>) {
  claim out.starts_with(old out) and @is_written_as(out[old out.size..])

  out.extend([u8(@index_width), u8(@suffix_width), u8(@zero_width)])
  for prefix in @prefixes { out.put_le16(prefix) }
}

pub fn read(edit input: Cursor, precision: Precision) -> Dictionary {
  spec bytes = old input.rest
  claim if succeeds {
    result.suits(precision)
      and bytes.size >= result.parameter_size()
      and result.is_written_as(bytes[..result.parameter_size()])
      and input.rest == bytes[result.parameter_size()..]
  }

  claim every written: Dictionary {
    size = 3 + 2 * written.prefixes.size
    if written.suits(precision) and bytes.size >= size and written.is_written_as(bytes[..size]) {
      succeeds and result == written
    }
  }

  index_width = IndexWidth.of(input.u8()) else fail Impossible {}
  suffix_width = SuffixWidth.of(input.u8()) else fail Impossible {}
  zero_width = ZeroWidth.of(input.u8()) else fail Impossible {}
  prefix_width = PrefixWidth.of(precision.width() - suffix_width - zero_width)
    else fail Impossible {}

  if index_width > prefix_width { fail Impossible {} }
  prefixes = input.bytes(2 << index_width).load_le16s(prefix => prefix)
  if prefixes.any(prefix => prefix >= 1 << prefix_width) { fail Impossible {} }
  Dictionary { prefixes, index_width, suffix_width, zero_width }
}
