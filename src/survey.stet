// Rules out most powers of ten for all of a block's candidate fillers at once, which is what keeps
// them cheap to try.
//
// It only looks at the floats that aren't candidates. Whichever filler is taken out, those still
// have the same exceptions, and neighbors among them still have the same steps.

must not panic

import ./decimal
import ./float { Precision }
import ./layout { Count, Shape, block_length, exception_size }
import ./scaling { Places, Power, max_places }
import ./series { Tally }
import ./sweep { Span, Sweep }

// Returns the places at which a decimal body or a series might take under `limit` bytes, once one
// of these fillers is taken out. It returns none if there are no such places.
pub fn span(patterns: [u64], fillers: [u64], precision: Precision, limit: Int) -> Span? {
  require patterns.size <= block_length

  claim never panics
  claim terminates

  sweep = Sweep.new(patterns, precision, Span {})
  start = sweep.start
  var values = take sweep.values, least_count: Count = patterns.size
  for filler in fillers {
    invariant values.size == patterns.size

    least_count = min(least_count, patterns.size - hide(edit values, patterns, filler))
  }

  // The floats that are left would rule out little.
  if least_count < patterns.size / 2 { return Span {} }

  // This stops in each direction for the same reasons as the searches.
  var survey = Survey { least_count, limit, span: none }
  for places in start..=max_places {
    tally = survey.consider(values, precision, places)
    if decimal.least_size(tally.seen - tally.short - tally.skipped, precision) >= limit { break }
  }

  for places in reverse -max_places..start {
    tally = survey.consider(values, precision, places)
    if decimal.least_size(tally.seen - tally.exact - tally.too_long, precision) >= limit { break }
  }

  survey.span
}

// Makes each float that has this pattern unknown, and returns how many did.
simd fn hide(edit values: [F64], patterns: [u64], filler: u64) -> Int {
  require values.size == patterns.size

  claim 0 <= result <= patterns.size

  var count = 0
  for at, pattern in patterns {
    values[at] = if pattern == filler { series.unknown } else { values[at] }
    count += Int(pattern == filler)
  }

  count
}

// This many floats say too little about how often the rest will be exceptions.
const small_sample = 64

// `least_count` is the fewest floats that any of the fillers leaves.
type Survey { least_count: Count, limit: Int, span: Span? }

// Adds these places to the span, unless they can be ruled out. Returns a tally of the floats that
// it took to decide.
fn Survey.consider(edit self, values: [F64], precision: Precision, places: Places) -> Tally {
  require values.size <= block_length

  power = Power.new(places)
  var tally = Tally {}
  while tally.seen < values.size {
    decreases values.size - tally.seen

    tally = tally.advanced(values, precision, power)
    least = least_size(tally, @least_count, precision)
    if least >= @limit { return tally }

    // It's always safe to keep places, so stop if at this rate they won't be ruled out.
    exceptions_to_come = tally.exception_count() * (values.size - tally.seen) / tally.seen
    expected = least + exceptions_to_come * exception_size(precision)
    if tally.seen > small_sample and expected < @limit { break }
  }

  before = @span else Span { fewest: places, most: places }
  @span = Span { fewest: min(before.fewest, places), most: max(before.most, places) }
  tally
}

// Returns the least that either method can take for `count` floats that include the tally's.
fn least_size(tally: Tally, count: Count, precision: Precision) -> Int {
  // A decimal's codes have to span each step.
  longest_step = max(0, max(tally.greatest_step, -tally.least_step))
  Shape {
    precision,
    count,
    parameter_size: decimal.parameter_size,
    width: min(tally.width(), longest_step.bit_width()),
    exception_count: tally.exception_count(),
  }.size()
}
