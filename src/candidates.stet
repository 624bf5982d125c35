// The patterns that a block tries as its filler.

must not panic

import ./float { Precision }
import ./layout { block_length }

// Returns the commonest NaN, the lowest and the highest float, and the commonest pattern, each
// once. That's the order in which they're likely to win.
pub fn of(patterns: [u64], precision: Precision) -> List<u64> {
  require patterns.size <= block_length

  claim never panics
  claim terminates

  counts = running_counts(patterns)
  sign = precision.pattern(-0.0)
  infinity = precision.pattern(F64.infinity())
  (lowest, highest) = ends(patterns, sign, infinity)

  var found = List<u64>()
  for each in [
    commonest(patterns, counts, sign, infinity + 1),
    lowest,
    highest,
    commonest(patterns, counts, sign, 0),
  ] {
    if each is some(pattern) { _ = found.push_unique(pattern) }
  }

  found
}

// Eight slots for each float keep collisions rare. Floats that were chosen to collide can only make
// each one look at all of those before it in its block.
const slot_width = 13
const slot_count = 1 << slot_width

// Returns how many times each pattern has occurred so far, counting itself.
fn running_counts(patterns: [u64]) -> List<u16> {
  require patterns.size <= block_length

  claim result.size == patterns.size

  // A slot holds the position of its pattern's latest occurrence, or else `block_length`.
  var slots = [u16(block_length); slot_count], counts = List.filled(patterns.size, u16(0))
  for at, pattern in patterns {
    invariant counts.size == patterns.size and every count in counts { count <= at }

    hash = Int(((pattern ^ (pattern >> 32)) *% 0x9e37_79b9_7f4a_7c15) >> (64 - slot_width))
    for probe in 0..block_length {
      slot = (hash + probe) & (slot_count - 1)

      // An empty slot leads to this float itself, so only a collision takes a branch.
      latest = min(Int(slots[slot]), at)
      if patterns[latest] == pattern {
        counts[at] = counts[latest] + 1
        slots[slot] = u16(at)
        break
      }
    }
  }

  counts
}

// Returns the commonest pattern that's at least `least` without its sign. The lower wins a tie.
simd fn commonest(patterns: [u64], counts: [u16], sign: u64, least: u64) -> u64? {
  require counts.size == patterns.size

  var most = u16(0), lowest = u64.max_value()
  for at, pattern in patterns {
    most = max(most, if (pattern & ~sign) >= least { counts[at] } else { 0 })
  }

  if most == 0 { return none }
  for at, pattern in patterns {
    is_commonest = ((pattern & ~sign) >= least) & (counts[at] == most)
    lowest = min(lowest, if is_commonest { pattern } else { u64.max_value() })
  }

  lowest
}

// Returns the patterns of the lowest and the highest floats that aren't NaNs.
simd fn ends(patterns: [u64], sign: u64, infinity: u64) -> (u64?, u64?) {
  var lowest = Int.max_value(), highest = Int.min_value()
  for pattern in patterns {
    // Ranks are in the floats' order, with -0.0 at -1 and 0.0 at 0.
    magnitude = pattern & ~sign
    rank = Int.wrap(if pattern == magnitude { magnitude } else { ~magnitude })
    lowest = min(lowest, if magnitude <= infinity { rank } else { Int.max_value() })
    highest = max(highest, if magnitude <= infinity { rank } else { Int.min_value() })
  }

  if lowest > highest { return (none, none) }
  (pattern_at(lowest, sign), pattern_at(highest, sign))
}

fn pattern_at(rank: Int, sign: u64) -> u64 {
  if rank >= 0 { u64(rank) } else { u64(~rank) | sign }
}
