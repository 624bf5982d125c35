// The series method, which turns floats into digits as the decimal method does, and then stores the
// step from each to the next.

must not panic

part proofs/series

import cursor { Cursor }
import ./float { Precision }
import ./layout { Impossible, block_length }
import ./packing
import ./scaling { Digits, Places, Power, max_digits, no_digits, to_float, to_int }
import ./sweep { Spread, Stride, Sweep }

// From the lowest Digits to the highest.
const max_step = 2 * max_digits

// This many bits hold the difference between any two Steps.
const max_width = 52

pub const parameter_size: u8 = 18

pub type Step = Int where -max_step <= it <= max_step
pub type Width = Int where 0 <= it <= max_width

// A code is how far a step is above `least_step`. The first float has no step, so its code is how
// far its digits are above `base`.
pub data Series { places: Places, base: Digits, least_step: Step, width: Width }

// Returns the places that give the smallest body, if that's under `limit` bytes. The fewest win a
// tie.
pub fn search(sweep: Sweep, precision: Precision, limit: Int) -> Places? {
  claim never panics
  claim terminates

  (places, _) = try sweep.smallest(Steps {}, precision, limit, :fewest_places)
  places
}

// The least and the greatest step between some digits.
pub data Steps {
  latest: Digits? = none,  // The digits that the next step is from, if there are any.
  least: Step = max_step,
  greatest: Step = -max_step,
}

pub inline fn Steps.step_to(edit self, digits: Digits) {
  if @latest is some(before) { @include(digits - before) }
  @latest = digits
}

// An exception counts as a step of zero.
pub inline fn Steps.add_exception(edit self) { @include(0) }

inline fn Steps.include(edit self, step: Step) {
  (@least, @greatest) = (min(@least, step), max(@greatest, step))
}

pub Steps is Spread {
  parameter_size = parameter_size
  fn width(self) -> packing.Width { max(@greatest - @least, 0).bit_width() }

  fn add(edit self, stride: Stride) {
    if stride.exact_count < stride.digits.size { @add_exception() }
    if stride.exact_count == 0 { return }

    var steps = self  // A local stays in registers.
    for found in stride.digits {
      if Digits.of(found) is some(digits) { steps.step_to(digits) }
    }

    self = steps
  }
}

// Proposes the narrowest series with these places, and a code for each float. It's for the caller
// to check that they give the floats back.
pub fn propose(patterns: [u64], precision: Precision, places: Places) -> (Series, List<u64>) {
  require patterns.size <= block_length

  claim result.1.size == patterns.size and packing.all_fit(result.1, result.0.width)
  claim result.0.gives_short_digits(result.1)

  var all = exact_digits(patterns, precision, places)
  carry(edit all)
  through(all, places)
}

simd fn exact_digits(patterns: [u64], precision: Precision, places: Places) -> List<Int> {
  claim result.size == patterns.size

  power = Power.new(places)
  scaling.search_values(patterns, precision).map(value => {
    digits = power.nearest_digits(value)
    if power.gives(digits, value, precision) { to_int(digits) } else { no_digits }
  })
}

// Gives each float that has no digits the ones before it, or else the first that there are.
fn carry(edit all: [Int]) {
  claim every digits in all { digits.abs() <= max_digits }

  var latest = all.first_where(digits => -max_digits <= digits <= max_digits) else 0
  for edit digits in all {
    if -max_digits <= digits <= max_digits { latest = digits }
    digits = latest
  }
}

// Returns the narrowest series that goes through these digits, and its codes.
simd fn through(all: [Int], places: Places) -> (Series, List<u64>) {
  require all.size <= block_length
  proved require every digits in all { digits.abs() <= max_digits }

  claim result.1.size == all.size and packing.all_fit(result.1, result.0.width)
  claim every at, digits in all { result.0.reach(result.1[..at + 1]) == digits }

  var least_step = max_step, greatest_step = -max_step
  for at in 1..all.size {
    invariant -max_step <= least_step <= max_step and -max_step <= greatest_step <= max_step
    invariant every i in 1..at { least_step <= all[i] - all[i - 1] <= greatest_step }

    least_step = min(least_step, all[at] - all[at - 1])
    greatest_step = max(greatest_step, all[at] - all[at - 1])
  }

  var codes = List.filled(all.size, u64(0))
  for at in 1..all.size {
    invariant codes.size == all.size and every i, code in codes {
      code == if 1 <= i < at { all[i] - all[i - 1] - least_step } else { 0 }
    }

    codes[at] = u64(all[at] - all[at - 1] - least_step)
  }

  width = max(greatest_step - least_step, 0).bit_width()
  series = Series { places, base: all.first() else 0, least_step, width }
  prove every at in 0..all.size { series.reach(codes[..at + 1]) == all[at] } by {
    retraces(series, all, codes, at)
  }

  (series, codes)
}

// Returns the digits that the last of these codes reaches.
spec fn Series.reach(self, codes: [u64]) -> Int {
  last = codes.last() else return @base - @least_step
  @reach(codes[..codes.size - 1]) + @least_step + last
}

// Whether each code reaches at most 15 digits.
pub spec fn Series.gives_short_digits(self, codes: [u64]) -> Bool {
  every at in 0..codes.size { @reach(codes[..at + 1]).abs() < 1_000_000_000_000_000 }
}

pub fn Series.allows(self, codes: [u64]) -> Bool {
  proved require packing.all_fit(codes, @width)

  claim result == @gives_short_digits(codes)

  var digits = @base - @least_step
  for code in codes {
    digits += @least_step + Int(code)
    if digits.abs() > max_digits { return false }
  }

  true
}

pub simd fn Series.patterns(self, codes: [u64], precision: Precision) -> List<u64> {
  require codes.size <= block_length

  power = Power.new(@places)
  @digits(codes).map(digits => precision.pattern(power.value(to_float(digits))))
}

// The sums only wrap for codes that `allows` refuses.
fn Series.digits(self, codes: [u64]) -> List<Int> {
  require codes.size <= block_length

  claim result.size == codes.size
  claim if packing.all_fit(codes, @width) and @gives_short_digits(codes) {
    every at, digits in result { digits == @reach(codes[..at + 1]) }
  }

  var all = List.filled(codes.size, 0), digits = @base - @least_step
  for at, code in codes {
    digits +%= @least_step +% Int.wrap(code)
    all[at] = digits
  }

  all
}

pub spec fn Series.is_written_as(self, bytes: [u8]) -> Bool {
  bytes.size == parameter_size
    and bytes[0] == u8.wrap(@places)
    and bytes[1] == @width
    and bytes.load_le64(2) == u64.wrap(@base)
    and bytes.load_le64(10) == u64.wrap(@least_step)
}

pub fn Series.write(self, edit out: List<u8>) {
  claim out.starts_with(old out) and @is_written_as(out[old out.size..])

  out.extend([u8.wrap(@places), u8(@width)])
  out.put_le64(u64.wrap(@base))
  out.put_le64(u64.wrap(@least_step))
}

pub fn read(edit input: Cursor) -> Series {
  spec bytes = old input.rest
  claim if succeeds {
    bytes.size >= parameter_size
      and result.is_written_as(bytes[..parameter_size])
      and input.rest == bytes[parameter_size..]
  }

  claim every written: Series {
    if bytes.size >= parameter_size and written.is_written_as(bytes[..parameter_size]) {
      succeeds and result == written
    }
  }

  places = Places.of(i8.wrap(input.u8())) else fail Impossible {}
  width = Width.of(input.u8()) else fail Impossible {}
  base = Digits.of(Int.wrap(input.le64())) else fail Impossible {}
  least_step = Step.of(Int.wrap(input.le64())) else fail Impossible {}
  Series { places, base, least_step, width }
}
