// The patterns that a block tries as its filler.

must not panic

import ./float { Precision }
import ./layout { block_length }
import ./packing

// Returns the commonest NaN, the lowest and the highest float, and the commonest pattern, each
// once. That's the order in which they're likely to win.
pub fn of(patterns: [u64], precision: Precision) -> List<u64> {
  require patterns.size <= block_length

  claim never panics
  claim terminates
  claim if packing.all_fit(patterns, precision.width()) {
    packing.all_fit(result, precision.width())
  }

  counts = running_counts(patterns)
  (sign, infinity): (u64, u64) = match precision {
    :single => (0x8000_0000, 0x7f80_0000)
    :double => (0x8000_0000_0000_0000, 0x7ff0_0000_0000_0000)
  }

  (lowest, highest) = ends(patterns, sign, infinity)

  var found = List<u64>()
  for each in [
    commonest(patterns, counts, sign, infinity + 1),
    lowest,
    highest,
    commonest(patterns, counts, sign, 0),
  ] {
    if each is some(pattern) { _ = found.push_unique(pattern) }
  }

  found
}

// Eight slots for each float keep collisions rare. Floats that were chosen to collide can only make
// each one look at all of those before it in its block.
const slot_width = 13
const slot_count = 1 << slot_width

// Returns how many times each pattern has occurred so far, counting itself.
fn running_counts(patterns: [u64]) -> List<u16> {
  require patterns.size <= block_length

  claim result.size == patterns.size

  // A slot holds the position of its pattern's latest occurrence, or else `block_length`.
  var slots = [u16(block_length); slot_count], counts = List.filled(patterns.size, u16(0))
  for at, pattern in patterns {
    hash = Int(((pattern ^ (pattern >> 32)) *% 0x9e37_79b9_7f4a_7c15) >> (64 - slot_width))
    for probe in 0..block_length {
      slot = (hash + probe) & (slot_count - 1)

      // An empty slot leads to this float itself, so only a collision takes a branch.
      latest = min(Int(slots[slot]), at)
      if patterns[latest] == pattern {
        counts[at] = counts[latest] + 1
        slots[slot] = u16(at)
        break
      }
    }
  }

  counts
}

// Returns the commonest pattern whose magnitude is at least `least`. The lower wins a tie.
simd fn commonest(patterns: [u64], counts: [u16], sign: u64, least: u64) -> u64? {
  require counts.size == patterns.size

  claim if result is some(found) { patterns.has(found) }

  var most = u16(0), lowest = u64.max_value()
  for at, pattern in patterns {
    invariant most == 0 or any i in 0..at { (patterns[i] & ~sign) >= least and counts[i] == most }

    most = max(most, if (pattern & ~sign) >= least { counts[at] } else { 0 })
  }

  if most == 0 { return none }
  for at, pattern in patterns {
    invariant lowest == u64.max_value() or patterns.has(lowest)
    invariant every i in 0..at {
      if (patterns[i] & ~sign) >= least and counts[i] == most { lowest <= patterns[i] }
    }

    is_commonest = ((pattern & ~sign) >= least) & (counts[at] == most)
    lowest = min(lowest, if is_commonest { pattern } else { u64.max_value() })
  }

  lowest
}

// Returns the patterns of the lowest and the highest floats that aren't NaNs.
simd fn ends(patterns: [u64], sign: u64, infinity: u64) -> (u64?, u64?) {
  require infinity < sign <= 1 << 63

  claim if result.0 is some(found) { found <= sign + infinity }
  claim if result.1 is some(found) { found <= sign + infinity }

  var lowest = Int.max_value(), highest = Int.min_value()
  for pattern in patterns {
    invariant lowest >= -1 - infinity and highest <= infinity

    // Ranks are in the floats' order, with -0.0 at -1 and 0.0 at 0.
    magnitude = Int(pattern & (sign - 1))
    rank = if pattern < sign { magnitude } else { -1 - magnitude }
    lowest = min(lowest, if magnitude <= Int(infinity) { rank } else { Int.max_value() })
    highest = max(highest, if magnitude <= Int(infinity) { rank } else { Int.min_value() })
  }

  if lowest > highest { return (none, none) }
  (pattern_at(lowest, sign), pattern_at(highest, sign))
}

fn pattern_at(rank: Int, sign: u64) -> u64 {
  require sign <= 1 << 63

  if rank >= 0 { u64(rank) } else { sign + u64(-1 - rank) }
}
