// The decimal method, which stores 19.99 as the digits 1999, in a body that has two places.

must not panic

import cursor { Cursor }
import ./float { Precision }
import ./layout { Count, Impossible, Shape, block_length }
import ./packing
import ./scaling { Digits, Places, Power, is_short, max_digits, to_float, to_int }
import ./sweep { Sweep, stride_end }

// This many bits hold the difference between any two Digits.
const max_width = 51

pub const parameter_size: u8 = 10

type Width = Int where 0 <= it <= max_width

// A code is how far a value's digits are above `base`.
pub data Scale { places: Places, base: Digits, width: Width }

// Returns the scale that gives the smallest body, if that's under `limit` bytes.
//
// It starts from a guess and works outward, and stops in each direction once the floats that can
// only be exceptions from there on would cost too much. So a bad guess costs time, but no bytes.
pub fn search(sweep: Sweep, precision: Precision, limit: Int) -> Scale? {
  claim never panics
  claim terminates

  Sweep { values, span, start } = sweep
  var best = Best { scale: none, size: limit }
  for places in start..=span.most {
    tally = best.consider(values, precision, places)

    // More places can only help a float whose digits were short.
    if least_size(tally.seen - tally.short, precision) >= best.size { break }
  }

  for places in reverse span.fewest..start {
    tally = best.consider(values, precision, places)

    // Fewer places can only help a float whose digits were too long.
    if least_size(tally.seen - tally.exact - tally.too_long, precision) >= best.size { break }
  }

  best.scale
}

type Best { scale: Scale?, size: Int }

// Tries a number of places, and returns a tally of the floats that it took to decide.
fn Best.consider(edit self, values: [F64], precision: Precision, places: Places) -> Tally {
  require values.size <= block_length

  power = Power.new(places)
  var tally = Tally {}
  while tally.seen < values.size {
    decreases values.size - tally.seen

    end = stride_end(tally.seen, values.size)
    tally = tally.plus(values[tally.seen..end], precision, power)
    if tally.body_size(values.size, precision) >= @size { return tally }
  }

  if tally.exact > 0 {
    @scale = Scale { places, base: tally.lowest, width: tally.width() }
    @size = tally.body_size(values.size, precision)
  }

  tally
}

// What became of some floats at one number of places.
type Tally {
  seen: Count = 0,
  short: Count = 0,             // Those with few enough digits.
  too_long: Count = 0,          // The others, apart from the NaNs.
  exact: Count = 0,             // Those whose digits gave them back.
  lowest: Digits = max_digits,  // Of the exact ones.
  highest: Digits = -max_digits,
} where exact <= short and short + too_long <= seen

simd fn Tally.plus(self, values: [F64], precision: Precision, power: Power) -> Tally {
  require @seen + values.size <= block_length

  claim result.seen == @seen + values.size

  // Each precision gets a loop of its own, so that neither tests it for every float.
  match precision {
    :single => @plus_each(values, :single, power)
    :double => @plus_each(values, :double, power)
  }
}

inline fn Tally.plus_each(self, values: [F64], precision: Precision, power: Power) -> Tally {
  require @seen + values.size <= block_length

  limit = F64(max_digits)
  var lowest = limit, highest = -limit, exact = 0, short = 0, too_long = 0
  for value in values {
    digits = power.nearest_digits(value)
    is_exact = power.gives(digits, value, precision)
    lowest = min(lowest, if is_exact { digits } else { limit })
    highest = max(highest, if is_exact { digits } else { -limit })
    exact += Int(is_exact)
    short += Int(is_short(digits))
    too_long += Int(digits.abs() > limit)
  }

  Tally {
    seen: @seen + values.size,
    short: @short + short,
    too_long: @too_long + too_long,
    exact: @exact + exact,
    lowest: min(@lowest, Int(lowest)),
    highest: max(@highest, Int(highest)),
  }
}

fn Tally.width(self) -> Width { max(@highest - @lowest, 0).bit_width() }

// Returns the size of a body of `count` floats, if those still to come cost nothing more.
fn Tally.body_size(self, count: Count, precision: Precision) -> Int {
  Shape {
    precision,
    count,
    parameter_size,
    width: @width(),
    exception_count: @seen - @exact,
  }.size()
}

// Returns the least that a body with this many exceptions can take.
pub fn least_size(exception_count: Count, precision: Precision) -> Int {
  Shape { precision, count: 0, parameter_size, width: 0, exception_count }.size()
}

// Returns the largest code that fits the width, and doesn't give a 16th digit.
fn Scale.largest_code(self) -> u64 { min(packing.mask(@width), u64(max_digits - @base)) }

// Whether the base plus each code has at most 15 digits.
pub spec fn Scale.gives_short_digits(self, codes: [u64]) -> Bool {
  every code in codes { @base + Int(code) < 1_000_000_000_000_000 }
}

pub fn Scale.allows(self, codes: [u64]) -> Bool {
  proved require packing.all_fit(codes, @width)

  claim result == @gives_short_digits(codes)

  largest = @largest_code()
  largest == packing.mask(@width) or codes.all(code => code <= largest)
}

// Proposes a code for each value. It's for the caller to check that they give the values back.
pub simd fn Scale.codes(self, patterns: [u64], precision: Precision) -> List<u64> {
  claim result.size == patterns.size and packing.all_fit(result, @width)
  claim @gives_short_digits(result)

  power = Power.new(@places)
  (base, largest) = (@base, @largest_code())
  patterns.map(pattern => {
    digits = power.nearest_digits(precision.value(pattern))
    code = u64.wrap(to_int(digits) -% base)
    if is_short(digits) & (code <= largest) { code } else { 0 }
  })
}

pub simd fn Scale.patterns(self, codes: [u64], precision: Precision) -> List<u64> {
  (power, base) = (Power.new(@places), @base)
  codes.map(code => precision.pattern(power.value(to_float(base +% Int.wrap(code)))))
}

pub spec fn Scale.is_written_as(self, bytes: [u8]) -> Bool {
  bytes.size == parameter_size
    and bytes[0] == u8.wrap(@places)
    and bytes[1] == @width
    and bytes.load_le64(2) == u64.wrap(@base)
}

pub fn Scale.write(self, edit out: List<u8>) {
  claim out.starts_with(old out) and @is_written_as(out[old out.size..])

  out.extend([u8.wrap(@places), u8(@width)])
  out.put_le64(u64.wrap(@base))
}

pub fn read(edit input: Cursor) -> Scale {
  spec bytes = old input.rest
  claim if succeeds {
    bytes.size >= parameter_size
      and result.is_written_as(bytes[..parameter_size])
      and input.rest == bytes[parameter_size..]
  }

  claim every written: Scale {
    if bytes.size >= parameter_size and written.is_written_as(bytes[..parameter_size]) {
      succeeds and result == written
    }
  }

  places = Places.of(i8.wrap(input.u8())) else fail Impossible {}
  width = Width.of(input.u8()) else fail Impossible {}
  base = Digits.of(Int.wrap(input.le64())) else fail Impossible {}
  Scale { places, base, width }
}
