// The search over powers of ten, which the decimal method, the series and the survey share.

must not panic

import ./float { Precision }
import ./layout { Count, block_length }
import ./scaling { Places, Power, is_short, max_places, search_values }

// The places that a search tries.
pub data Span { fewest: Places = -max_places, most: Places = max_places } where fewest <= most

// What a search goes through: the floats, the places to try for them, and a guess at the best.
pub data Sweep { values: List<F64>, span: Span, start: Places } where values.size <= block_length

pub fn Sweep.new(patterns: [u64], precision: Precision, span: Span) -> Sweep {
  require patterns.size <= block_length

  claim result.values.size == patterns.size

  values = search_values(patterns, precision)
  Sweep { start: guess_places(values, precision).clamp(span.fewest, span.most), values, span }
}

// Returns the median of the places that a few of the floats need.
fn guess_places(values: [F64], precision: Precision) -> Places {
  var guesses = List<Places>()
  for at in 0..values.size by values.size / 5 + 1 {
    if values[at].abs() > 0.0 { guesses.push(places_needed(values[at], precision)) }
  }

  guesses.sort()
  guesses.get(guesses.size / 2) else 0
}

// Returns the fewest places at which the float is exact, or else has too many digits.
fn places_needed(value: F64, precision: Precision) -> Places {
  var low: Places = -max_places, high: Places = max_places
  while low < high {
    middle = low + (high - low) / 2
    power = Power.new(middle)
    digits = power.nearest_digits(value)
    if is_short(digits) and precision.round(power.value(digits)) != value {
      low = middle + 1
    } else {
      high = middle
    }
  }

  low
}

// How many floats are tried between looks at whether a scale can still win.
pub const stride = 64

// Most places lose at once, so the first look comes sooner.
pub fn stride_end(seen: Count, count: Count) -> Count {
  min(seen + if seen == 0 { stride / 4 } else { stride }, count)
}
