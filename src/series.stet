// The series method, which turns floats into digits as the decimal method does, and then stores the
// step from each to the next.

must not panic

part proofs/series

import cursor { Cursor }
import ./float { Precision }
import ./layout { Count, Impossible, Shape, block_length }
import ./packing
import ./scaling { Digits, Places, Power, is_short, max_digits, to_float, to_int }
import ./sweep { Sweep, stride, stride_end }

// From the lowest Digits to the highest.
const max_step = 2 * max_digits

// This many bits hold the difference between any two Steps.
const max_width = 52

pub const parameter_size: u8 = 18

pub type Step = Int where -max_step <= it <= max_step
pub type Width = Int where 0 <= it <= max_width

// A code is how far a step is above `least_step`. The first float has no step, so its code is how
// far its digits are above `base`.
pub data Series { places: Places, base: Digits, least_step: Step, width: Width }

// Returns the places that give the smallest body, if that's under `limit` bytes. The fewest win a
// tie. Like the decimal search, it works outward from a guess.
pub fn search(sweep: Sweep, precision: Precision, limit: Int) -> Places? {
  claim never panics
  claim terminates

  Sweep { values, span, start } = sweep
  var best = Best { places: none, size: limit }
  for places in start..=span.most {
    tally = best.consider(values, precision, places)

    // More places can only help a float whose digits were short.
    if best.rules_out(tally.seen - tally.short, precision, places) { break }
  }

  for places in reverse span.fewest..start {
    tally = best.consider(values, precision, places)

    // Fewer places can only help a float whose digits were too long.
    if best.rules_out(tally.seen - tally.exact - tally.too_long, precision, places) { break }
  }

  best.places
}

type Best { places: Places?, size: Int }

fn Best.loses_to(self, size: Int, places: Places) -> Bool {
  size < @size or (size == @size and @places is some(best) and places < best)
}

// Whether this many exceptions are enough to lose.
fn Best.rules_out(self, exception_count: Count, precision: Precision, places: Places) -> Bool {
  least = Shape { precision, count: 0, parameter_size, width: 0, exception_count }
  not @loses_to(least.size(), places)
}

// Tries a number of places, and returns a tally of the floats that it took to decide.
fn Best.consider(edit self, values: [F64], precision: Precision, places: Places) -> Tally {
  require values.size <= block_length

  power = Power.new(places)
  var tally = Tally {}
  while tally.seen < values.size {
    decreases values.size - tally.seen

    tally = tally.advanced(values, precision, power)
    if not @loses_to(tally.body_size(values.size, precision), places) { return tally }
  }

  if tally.exact > 0 {
    self = Best { places, size: tally.body_size(values.size, precision) }
  }

  tally
}

// Stands for a float that may or may not be in the series, so no step is taken to it or over it.
// `search_values` never gives it.
pub const unknown = F64.infinity()

// What became of some floats at one number of places.
pub data Tally {
  seen: Count = 0,
  short: Count = 0,        // Those with few enough digits.
  too_long: Count = 0,     // The others, apart from the NaNs.
  exact: Count = 0,        // Those whose digits gave them back.
  skipped: Count = 0,      // Those that are `unknown`, which are also too long.
  latest: Digits? = none,  // The digits of the last exact one, if there's been one.
  least_step: Step = max_step,
  greatest_step: Step = -max_step,
} where exact <= short and skipped <= too_long and short + too_long <= seen

// Returns the tally after one more stride.
pub fn Tally.advanced(self, values: [F64], precision: Precision, power: Power) -> Tally {
  require @seen < values.size <= block_length

  claim @seen < result.seen <= values.size

  @plus(values[@seen..stride_end(@seen, values.size)], precision, power)
}

simd fn Tally.plus(self, values: [F64], precision: Precision, power: Power) -> Tally {
  require values.size <= stride, @seen + values.size <= block_length

  claim result.seen == @seen + values.size

  // Each precision gets a loop of its own, so that neither tests it for every float.
  match precision {
    :single => @plus_each(values, :single, power)
    :double => @plus_each(values, :double, power)
  }
}

inline fn Tally.plus_each(self, values: [F64], precision: Precision, power: Power) -> Tally {
  require values.size <= stride, @seen + values.size <= block_length

  var row = [0; stride], exact = 0, short = 0, too_long = 0, skipped = 0
  for at, value in values {
    digits = power.nearest_digits(value)
    is_exact = power.gives(digits, value, precision)
    row[at] = if is_exact { to_int(digits) } else { no_digits }
    exact += Int(is_exact)
    short += Int(is_short(digits))
    too_long += Int((digits.abs() > F64(max_digits)) | (value == unknown))
    skipped += Int(value == unknown)
  }

  var latest = @latest, least = @least_step, greatest = @greatest_step

  // An exception counts as a step of zero.
  if exact + skipped < values.size { (least, greatest) = (min(least, 0), max(greatest, 0)) }
  if exact + skipped > 0 {
    for at, found in row[..values.size] {
      digits = Digits.of(found) else {
        if values[at] == unknown { latest = none }
        continue
      }

      if latest is some(before) {
        (least, greatest) = (min(least, digits - before), max(greatest, digits - before))
      }

      latest = digits
    }
  }

  Tally {
    seen: @seen + values.size,
    short: @short + short,
    too_long: @too_long + too_long,
    exact: @exact + exact,
    skipped: @skipped + skipped,
    latest,
    least_step: least,
    greatest_step: greatest,
  }
}

pub fn Tally.exception_count(self) -> Count { @seen - @exact - @skipped }

pub fn Tally.width(self) -> Width { max(@greatest_step - @least_step, 0).bit_width() }

// Returns the size of a body of `count` floats, if those still to come cost nothing more.
fn Tally.body_size(self, count: Count, precision: Precision) -> Int {
  Shape {
    precision,
    count,
    parameter_size,
    width: @width(),
    exception_count: @exception_count(),
  }.size()
}

// Proposes the narrowest series with these places, and a code for each float. It's for the caller
// to check that they give the floats back.
pub fn propose(patterns: [u64], precision: Precision, places: Places) -> (Series, List<u64>) {
  require patterns.size <= block_length

  claim result.1.size == patterns.size and packing.all_fit(result.1, result.0.width)
  claim result.0.gives_short_digits(result.1)

  var all = exact_digits(patterns, precision, places)
  carry(edit all)
  through(all, places)
}

// Stands for a float that doesn't convert.
const no_digits = Int.max_value()

simd fn exact_digits(patterns: [u64], precision: Precision, places: Places) -> List<Int> {
  claim result.size == patterns.size

  power = Power.new(places)
  scaling.search_values(patterns, precision).map(value => {
    digits = power.nearest_digits(value)
    if power.gives(digits, value, precision) { to_int(digits) } else { no_digits }
  })
}

// Gives each float that has no digits the ones before it, or else the first that there are.
fn carry(edit all: [Int]) {
  claim every digits in all { digits.abs() <= max_digits }

  var latest = all.first_where(digits => -max_digits <= digits <= max_digits) else 0
  for edit digits in all {
    if -max_digits <= digits <= max_digits { latest = digits }
    digits = latest
  }
}

// Returns the narrowest series that goes through these digits, and its codes.
simd fn through(all: [Int], places: Places) -> (Series, List<u64>) {
  require all.size <= block_length
  proved require every digits in all { digits.abs() <= max_digits }

  claim result.1.size == all.size and packing.all_fit(result.1, result.0.width)
  claim every at, digits in all { result.0.reach(result.1[..at + 1]) == digits }

  var least_step = max_step, greatest_step = -max_step
  for at in 1..all.size {
    invariant -max_step <= least_step <= max_step and -max_step <= greatest_step <= max_step
    invariant every i in 1..at { least_step <= all[i] - all[i - 1] <= greatest_step }

    least_step = min(least_step, all[at] - all[at - 1])
    greatest_step = max(greatest_step, all[at] - all[at - 1])
  }

  var codes = List.filled(all.size, u64(0))
  for at in 1..all.size {
    invariant codes.size == all.size and every i, code in codes {
      code == if 1 <= i < at { all[i] - all[i - 1] - least_step } else { 0 }
    }

    codes[at] = u64(all[at] - all[at - 1] - least_step)
  }

  width = max(greatest_step - least_step, 0).bit_width()
  series = Series { places, base: all.first() else 0, least_step, width }
  prove every at in 0..all.size { series.reach(codes[..at + 1]) == all[at] } by {
    retraces(series, all, codes, at)
  }

  (series, codes)
}

// Returns the digits that the last of these codes reaches.
spec fn Series.reach(self, codes: [u64]) -> Int {
  last = codes.last() else return @base - @least_step
  @reach(codes[..codes.size - 1]) + @least_step + last
}

// Whether each code reaches at most 15 digits.
pub spec fn Series.gives_short_digits(self, codes: [u64]) -> Bool {
  every at in 0..codes.size { @reach(codes[..at + 1]).abs() < 1_000_000_000_000_000 }
}

pub fn Series.allows(self, codes: [u64]) -> Bool {
  proved require packing.all_fit(codes, @width)

  claim result == @gives_short_digits(codes)

  var digits = @base - @least_step
  for code in codes {
    digits += @least_step + Int(code)
    if digits.abs() > max_digits { return false }
  }

  true
}

pub simd fn Series.patterns(self, codes: [u64], precision: Precision) -> List<u64> {
  require codes.size <= block_length

  power = Power.new(@places)
  @digits(codes).map(digits => precision.pattern(power.value(to_float(digits))))
}

// The sums only wrap for codes that `allows` refuses.
fn Series.digits(self, codes: [u64]) -> List<Int> {
  require codes.size <= block_length

  claim result.size == codes.size
  claim if packing.all_fit(codes, @width) and @gives_short_digits(codes) {
    every at, digits in result { digits == @reach(codes[..at + 1]) }
  }

  var all = List.filled(codes.size, 0), digits = @base - @least_step
  for at, code in codes {
    digits +%= @least_step +% Int.wrap(code)
    all[at] = digits
  }

  all
}

pub spec fn Series.is_written_as(self, bytes: [u8]) -> Bool {
  bytes.size == parameter_size
    and bytes[0] == u8.wrap(@places)
    and bytes[1] == @width
    and bytes.load_le64(2) == u64.wrap(@base)
    and bytes.load_le64(10) == u64.wrap(@least_step)
}

pub fn Series.write(self, edit out: List<u8>) {
  claim out.starts_with(old out) and @is_written_as(out[old out.size..])

  out.extend([u8.wrap(@places), u8(@width)])
  out.put_le64(u64.wrap(@base))
  out.put_le64(u64.wrap(@least_step))
}

pub fn read(edit input: Cursor) -> Series {
  spec bytes = old input.rest
  claim if succeeds {
    bytes.size >= parameter_size
      and result.is_written_as(bytes[..parameter_size])
      and input.rest == bytes[parameter_size..]
  }

  claim every written: Series {
    if bytes.size >= parameter_size and written.is_written_as(bytes[..parameter_size]) {
      succeeds and result == written
    }
  }

  places = Places.of(i8.wrap(input.u8())) else fail Impossible {}
  width = Width.of(input.u8()) else fail Impossible {}
  base = Digits.of(Int.wrap(input.le64())) else fail Impossible {}
  least_step = Step.of(Int.wrap(input.le64())) else fail Impossible {}
  Series { places, base, least_step, width }
}
