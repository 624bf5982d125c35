// The dictionary method, for floats that use their full precision. Their low bits are noise, but
// the sign, the exponent and the first few bits of the fraction take only a few values in a block.
//
// A float is cut into a prefix, a suffix and any low bits that are zero in the whole block. Its
// code is the prefix's index in the dictionary, and then the suffix. Leaving out the zeros is what
// shrinks a block of NaNs, or of F32s that were widened to F64s.

must not panic

import cursor { Cursor }
import ./float { Precision }
import ./layout { Impossible, Shape, block_length }
import ./packing { Width }

const max_prefix_width = 16
const max_index_width = 4

type PrefixWidth = Int where 1 <= it <= max_prefix_width
type IndexWidth = Int where 0 <= it <= max_index_width
type ZeroWidth = Int where 0 <= it <= 64 - max_prefix_width
type SuffixWidth = Int where 0 <= it < 64

pub type Dictionary {
  prefixes: List<u16>,
  index_width: IndexWidth,
  suffix_width: SuffixWidth,
  zero_width: ZeroWidth,
}
  where prefixes.size == 1 << index_width
    and suffix_width + zero_width < 64
    and index_width + suffix_width <= 64

// The floats in a block that share a prefix.
data Group { prefix: u16, count: Int }

// Returns the dictionary that gives the smallest block, if that's under `limit` bytes.
pub fn search(patterns: [u64], precision: Precision, limit: Int) -> Dictionary? {
  require patterns.size <= block_length

  var all_bits = u64(0)
  for pattern in patterns { all_bits |= pattern }
  zero_width = min(all_bits.trailing_zeros(), precision.width() - max_prefix_width)

  var best: Dictionary? = none, best_size = limit
  for prefix_width in reverse 1..=max_prefix_width {
    suffix_width = precision.width() - prefix_width - zero_width
    groups = commonest_first(patterns.map(each => u16.wrap(each >> (suffix_width + zero_width))))
    for index_width in 0..=min(max_index_width, prefix_width) {
      listed = groups.first_items(1 << index_width)
      var prefixes = listed.map(group => group.prefix)
      prefixes.grow_to(1 << index_width, 0)
      candidate = Dictionary { prefixes, index_width, suffix_width, zero_width }
      shape = Shape {
        precision,
        count: patterns.size,
        parameter_size: candidate.parameter_size(),
        width: candidate.width(),
        exception_count: patterns.size - listed.sum(group => group.count),
      }

      if shape.size() < best_size { (best, best_size) = (candidate, shape.size()) }
    }
  }

  best
}

fn commonest_first(prefixes: [u16]) -> List<Group> {
  var counts = Map<u16, Int>()
  for prefix in prefixes { counts.increment(prefix) }
  counts.map((prefix, count) => Group { prefix, count }).sorted_by(group => -group.count)
}

// Returns the number of bits in a code.
pub fn Dictionary.width(self) -> Width { @index_width + @suffix_width }

pub fn Dictionary.prefix_width(self, precision: Precision) -> Int {
  precision.width() - @suffix_width - @zero_width
}

pub fn Dictionary.parameter_size(self) -> u8 { u8(3 + 2 * @prefixes.size) }

// Proposes a code for each value. It's for the caller to check that they give the values back.
pub fn Dictionary.codes(self, patterns: [u64]) -> List<u64> {
  patterns.map(pattern => {
    index = @prefixes.find(u16.wrap(pattern >> (@suffix_width + @zero_width))) else 0
    (u64(index) <<% @suffix_width) | ((pattern >> @zero_width) & packing.mask(@suffix_width))
  })
}

pub fn Dictionary.patterns(self, codes: [u64]) -> List<u64> {
  codes.map(code => {
    prefix = @prefixes[Int((code >> @suffix_width) & packing.mask(@index_width))]
    ((u64(prefix) <<% @suffix_width) | (code & packing.mask(@suffix_width))) <<% @zero_width
  })
}

pub fn Dictionary.write(self, edit out: List<u8>) {
  out.extend([u8(@index_width), u8(@suffix_width), u8(@zero_width)])
  for prefix in @prefixes { out.put_le16(prefix) }
}

pub fn read(edit input: Cursor, precision: Precision) -> Dictionary {
  index_width = IndexWidth.of(input.u8()) else fail Impossible {}
  suffix_width = SuffixWidth.of(input.u8()) else fail Impossible {}
  zero_width = ZeroWidth.of(input.u8()) else fail Impossible {}
  prefix_width = PrefixWidth.of(precision.width() - suffix_width - zero_width)
    else fail Impossible {}

  if index_width > prefix_width { fail Impossible {} }
  prefixes = input.bytes(2 << index_width).load_le16s(prefix => prefix)
  if prefixes.any(prefix => prefix >= 1 << prefix_width) { fail Impossible {} }
  Dictionary { prefixes, index_width, suffix_width, zero_width }
}
