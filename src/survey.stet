// Rules out most powers of ten for all of a block's candidate fillers at once, which is what keeps
// them cheap to try.
//
// It only looks at the floats that aren't candidates. Whichever filler is taken out, those still
// have the same exceptions, and neighbors among them still have the same steps.

must not panic

import ./decimal
import ./float { Precision }
import ./layout { Count, block_length, exception_size }
import ./packing { Width }
import ./scaling { Digits, Places }
import ./series { Steps }
import ./sweep { Span, Spread, Stride, Sweep, Tally, Verdict, empty_row }

// Returns the places at which a decimal body or a series might take under `limit` bytes, once one
// of these fillers is taken out. It returns none if there are no such places.
pub fn span(patterns: [u64], fillers: [u64], precision: Precision, limit: Int) -> Span? {
  require patterns.size <= block_length

  claim never panics
  claim terminates

  var sweep = Sweep.new(patterns, precision, Span {})
  var is_hidden = [false; block_length]
  var least_count: Count = patterns.size  // The fewest floats that any of the fillers leaves.
  for filler in fillers {
    hidden = hide(edit sweep.values, edit is_hidden, patterns, filler)
    least_count = min(least_count, patterns.size - hidden)
  }

  // The floats that are left would rule out little.
  if least_count < patterns.size / 2 { return Span {} }

  var kept: Span? = none, row = empty_row
  sweep.walk((places, direction) => {
    var tally = Tally { spread: KnownSteps { upcoming: is_hidden } }
    is_kept = sweep.consider(edit tally, edit row, precision, places, so_far => {
      judge(so_far, patterns.size, least_count, precision, limit)
    })

    if is_kept { kept = widened(kept, places) }
    tally.least_size_beyond(direction, precision) - tally.spread.hidden_size(precision) < limit
  })

  kept
}

// Marks each float that has this pattern as hidden, and makes it a NaN so that it never converts.
// Returns how many there were.
simd fn hide(edit values: [F64], edit is_hidden: [Bool], patterns: [u64], filler: u64) -> Int {
  require values.size == patterns.size, patterns.size <= is_hidden.size

  claim 0 <= result <= patterns.size

  var count = 0
  for at, pattern in patterns {
    values[at] = if pattern == filler { F64.nan() } else { values[at] }
    is_hidden[at] = is_hidden[at] | (pattern == filler)
    count += Int(pattern == filler)
  }

  count
}

fn widened(span: Span?, places: Places) -> Span {
  before = span else Span { fewest: places, most: places }
  Span { fewest: min(before.fewest, places), most: max(before.most, places) }
}

// This many floats say too little about how often the rest will be exceptions.
const small_sample = 64

// Judges some places for a block of `count` floats, whose body would have at least `least_count`.
fn judge(
  tally: Tally<KnownSteps>,
  count: Count,
  least_count: Count,
  precision: Precision,
  limit: Int,
) -> Verdict {
  least = tally.body_size(least_count, precision) - tally.spread.hidden_size(precision)
  if least >= limit { return :ruled_out }

  seen = tally.counts.seen
  if seen <= small_sample { return :undecided }

  // It's always safe to keep places, so stop if at this rate they won't be ruled out.
  exceptions = tally.counts.exception_count() - tally.spread.hidden_count
  exceptions_to_come = exceptions * (count - seen) / seen
  if least + exceptions_to_come * exception_size(precision) < limit { :kept } else { :undecided }
}

// The steps that are there whichever filler is taken out. It gives the least that a decimal body or
// a series can take.
type KnownSteps {
  upcoming: [Bool],  // Whether each float that's still to come is hidden.
  hidden_count: Count = 0,
  steps: Steps = Steps {},
} where hidden_count + upcoming.size <= block_length

// A tally's sizes take each hidden float for an exception, so they're too large by this much.
fn KnownSteps.hidden_size(self, precision: Precision) -> Int {
  @hidden_count * exception_size(precision)
}

KnownSteps is Spread {
  parameter_size = decimal.parameter_size  // A series has more.

  // A decimal's codes have to span each step, which may take fewer bits than a series does.
  fn width(self) -> Width {
    longest_step = max(0, max(@steps.greatest, -@steps.least))
    min(@steps.width(), longest_step.bit_width())
  }

  // This follows the series' own `add`, except that a hidden float may or may not be in the series.
  // So it isn't an exception, and no step is taken to it or over it.
  fn add(edit self, stride: Stride) {
    is_hidden = @upcoming.first_items(stride.digits.size)
    hidden_count = is_hidden.count(each => each)
    (@upcoming, @hidden_count) = (@upcoming[is_hidden.size..], @hidden_count + hidden_count)
    if stride.exact_count + hidden_count < stride.digits.size { @steps.add_exception() }
    if stride.exact_count + hidden_count == 0 { return }

    var steps = @steps  // A local stays in registers.
    for at, found in stride.digits {
      if Digits.of(found) is some(digits) {
        steps.step_to(digits)
      } else if is_hidden.get(at) == true {
        steps.latest = none
      }
    }

    @steps = steps
  }
}
