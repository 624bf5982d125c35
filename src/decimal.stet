// The decimal method, which stores 19.99 as the digits 1999, in a body that has two places.
//
// Digits and powers of ten are kept small enough to be exact in an F64. Dividing one by the other
// then gives the float nearest to the decimal, which is the one that parsing it gave.

must not panic

import cursor { Cursor }
import ./float { Precision }
import ./layout { Count, Impossible, Shape, block_length }
import ./packing

// 10^22 is the largest power of ten that an F64 holds exactly.
pub const max_places = 22

// An F64 keeps any decimal of 15 digits, but not every one of 16.
pub const max_digits = 999_999_999_999_999

// This many bits hold the difference between any two Digits.
const max_width = 51

pub const parameter_size: u8 = 10

// With -3 places, the digits count thousands.
pub type Places = Int where -max_places <= it <= max_places

// The places that a search tries.
pub data Span { fewest: Places = -max_places, most: Places = max_places } where fewest <= most

pub type Digits = Int where -max_digits <= it <= max_digits
type Width = Int where 0 <= it <= max_width

// A code is how far a value's digits are above `base`.
pub data Scale { places: Places, base: Digits, width: Width }

// What a search goes through: the floats, the places to try for them, and a guess at the best.
pub data Sweep { values: List<F64>, span: Span, start: Places } where values.size <= block_length

pub fn Sweep.new(patterns: [u64], precision: Precision, span: Span) -> Sweep {
  require patterns.size <= block_length

  claim result.values.size == patterns.size

  values = search_values(patterns, precision)
  Sweep { start: guess_places(values, precision).clamp(span.fewest, span.most), values, span }
}

// Returns the scale that gives the smallest body, if that's under `limit` bytes.
//
// It starts from a guess and works outward, and stops in each direction once the floats that can
// only be exceptions from there on would cost too much. So a bad guess costs time, but no bytes.
pub fn search(sweep: Sweep, precision: Precision, limit: Int) -> Scale? {
  claim never panics
  claim terminates

  Sweep { values, span, start } = sweep
  var best = Best { scale: none, size: limit }
  for places in start..=span.most {
    tally = best.consider(values, precision, places)

    // More places can only help a float whose digits were short.
    if least_size(tally.seen - tally.short, precision) >= best.size { break }
  }

  for places in reverse span.fewest..start {
    tally = best.consider(values, precision, places)

    // Fewer places can only help a float whose digits were too long.
    if least_size(tally.seen - tally.exact - tally.too_long, precision) >= best.size { break }
  }

  best.scale
}

// Returns the floats, with a NaN for each that no digits can give: -0.0 and those that aren't
// finite. The search can then compare floats, which is faster than comparing their bits.
pub simd fn search_values(patterns: [u64], precision: Precision) -> List<F64> {
  negative_zero = precision.pattern(-0.0)
  patterns.map(pattern => {
    value = precision.value(pattern)
    if value.is_finite() & (pattern != negative_zero) { value } else { F64.nan() }
  })
}

// Returns the median of the places that a few of the floats need.
fn guess_places(values: [F64], precision: Precision) -> Places {
  var guesses = List<Places>()
  for at in 0..values.size by values.size / 5 + 1 {
    if values[at].abs() > 0.0 { guesses.push(places_needed(values[at], precision)) }
  }

  guesses.sort()
  guesses.get(guesses.size / 2) else 0
}

// Returns the fewest places at which the float is exact, or else has too many digits.
fn places_needed(value: F64, precision: Precision) -> Places {
  var low: Places = -max_places, high: Places = max_places
  while low < high {
    middle = low + (high - low) / 2
    power = Power.new(middle)
    digits = power.nearest_digits(value)
    if is_short(digits) and precision.round(power.value(digits)) != value {
      low = middle + 1
    } else {
      high = middle
    }
  }

  low
}

type Best { scale: Scale?, size: Int }

// How many floats are tried between looks at whether a scale can still win.
pub const stride = 64

// Most places lose at once, so the first look comes sooner.
pub fn stride_end(seen: Count, count: Count) -> Count {
  min(seen + if seen == 0 { stride / 4 } else { stride }, count)
}

// Tries a number of places, and returns a tally of the floats that it took to decide.
fn Best.consider(edit self, values: [F64], precision: Precision, places: Places) -> Tally {
  require values.size <= block_length

  power = Power.new(places)
  var tally = Tally {}
  while tally.seen < values.size {
    decreases values.size - tally.seen

    end = stride_end(tally.seen, values.size)
    tally = tally.plus(values[tally.seen..end], precision, power)
    if tally.body_size(values.size, precision) >= @size { return tally }
  }

  if tally.exact > 0 {
    @scale = Scale { places, base: tally.lowest, width: tally.width() }
    @size = tally.body_size(values.size, precision)
  }

  tally
}

// What became of some floats at one number of places.
type Tally {
  seen: Count = 0,
  short: Count = 0,             // Those with few enough digits.
  too_long: Count = 0,          // The others, apart from the NaNs.
  exact: Count = 0,             // Those whose digits gave them back.
  lowest: Digits = max_digits,  // Of the exact ones.
  highest: Digits = -max_digits,
} where exact <= short and short + too_long <= seen

simd fn Tally.plus(self, values: [F64], precision: Precision, power: Power) -> Tally {
  require @seen + values.size <= block_length

  claim result.seen == @seen + values.size

  // Each precision gets a loop of its own, so that neither tests it for every float.
  match precision {
    :single => @plus_each(values, :single, power)
    :double => @plus_each(values, :double, power)
  }
}

inline fn Tally.plus_each(self, values: [F64], precision: Precision, power: Power) -> Tally {
  require @seen + values.size <= block_length

  limit = F64(max_digits)
  var lowest = limit, highest = -limit, exact = 0, short = 0, too_long = 0
  for value in values {
    digits = power.nearest_digits(value)
    is_exact = power.gives(digits, value, precision)
    lowest = min(lowest, if is_exact { digits } else { limit })
    highest = max(highest, if is_exact { digits } else { -limit })
    exact += Int(is_exact)
    short += Int(is_short(digits))
    too_long += Int(digits.abs() > limit)
  }

  Tally {
    seen: @seen + values.size,
    short: @short + short,
    too_long: @too_long + too_long,
    exact: @exact + exact,
    lowest: min(@lowest, Int(lowest)),
    highest: max(@highest, Int(highest)),
  }
}

fn Tally.width(self) -> Width { max(@highest - @lowest, 0).bit_width() }

// Returns the size of a body of `count` floats, if those still to come cost nothing more.
fn Tally.body_size(self, count: Count, precision: Precision) -> Int {
  Shape {
    precision,
    count,
    parameter_size,
    width: @width(),
    exception_count: @seen - @exact,
  }.size()
}

// Returns the least that a body with this many exceptions can take.
pub fn least_size(exception_count: Count, precision: Precision) -> Int {
  Shape { precision, count: 0, parameter_size, width: 0, exception_count }.size()
}

// Returns the largest code that fits the width, and doesn't give a 16th digit.
fn Scale.largest_code(self) -> u64 { min(packing.mask(@width), u64(max_digits - @base)) }

// Whether the base plus each code has at most 15 digits.
pub spec fn Scale.gives_short_digits(self, codes: [u64]) -> Bool {
  every code in codes { @base + Int(code) < 1_000_000_000_000_000 }
}

pub fn Scale.allows(self, codes: [u64]) -> Bool {
  proved require packing.all_fit(codes, @width)

  claim result == @gives_short_digits(codes)

  largest = @largest_code()
  largest == packing.mask(@width) or codes.all(code => code <= largest)
}

// Proposes a code for each value. It's for the caller to check that they give the values back.
pub simd fn Scale.codes(self, patterns: [u64], precision: Precision) -> List<u64> {
  claim result.size == patterns.size and packing.all_fit(result, @width)
  claim @gives_short_digits(result)

  power = Power.new(@places)
  (base, largest) = (@base, @largest_code())
  patterns.map(pattern => {
    digits = power.nearest_digits(precision.value(pattern))
    code = u64.wrap(to_int(digits) -% base)
    if is_short(digits) & (code <= largest) { code } else { 0 }
  })
}

pub simd fn Scale.patterns(self, codes: [u64], precision: Precision) -> List<u64> {
  (power, base) = (Power.new(@places), @base)
  codes.map(code => precision.pattern(power.value(to_float(base +% Int.wrap(code)))))
}

pub spec fn Scale.is_written_as(self, bytes: [u8]) -> Bool {
  bytes.size == parameter_size
    and bytes[0] == u8.wrap(@places)
    and bytes[1] == @width
    and bytes.load_le64(2) == u64.wrap(@base)
}

pub fn Scale.write(self, edit out: List<u8>) {
  claim out.starts_with(old out) and @is_written_as(out[old out.size..])

  out.extend([u8.wrap(@places), u8(@width)])
  out.put_le64(u64.wrap(@base))
}

pub fn read(edit input: Cursor) -> Scale {
  spec bytes = old input.rest
  claim if succeeds {
    bytes.size >= parameter_size
      and result.is_written_as(bytes[..parameter_size])
      and input.rest == bytes[parameter_size..]
  }

  claim every written: Scale {
    if bytes.size >= parameter_size and written.is_written_as(bytes[..parameter_size]) {
      succeeds and result == written
    }
  }

  places = Places.of(i8.wrap(input.u8())) else fail Impossible {}
  width = Width.of(input.u8()) else fail Impossible {}
  base = Digits.of(Int.wrap(input.le64())) else fail Impossible {}
  Scale { places, base, width }
}

const powers_of_ten: [F64; max_places + 1] = [
  1e0, 1e1, 1e2, 1e3, 1e4, 1e5, 1e6, 1e7, 1e8, 1e9, 1e10, 1e11, 1e12, 1e13, 1e14, 1e15, 1e16, 1e17,
  1e18, 1e19, 1e20, 1e21, 1e22,
]

// A value is its digits times `multiplier` over `divisor`. One of those is 1, so it's rounded once.
pub type Power { multiplier: F64, divisor: F64, reciprocal: F64 }

pub fn Power.new(places: Places) -> Power {
  (multiplier, divisor) = (powers_of_ten[max(-places, 0)], powers_of_ten[max(places, 0)])
  Power { multiplier, divisor, reciprocal: divisor / multiplier }
}

pub inline fn Power.value(self, digits: F64) -> F64 { digits * @multiplier / @divisor }

// The result only means anything if it's short.
pub inline fn Power.nearest_digits(self, value: F64) -> F64 { (value * @reciprocal + bias) - bias }

// Whether these digits are short, and give this float back.
pub inline fn Power.gives(self, digits: F64, value: F64, precision: Precision) -> Bool {
  is_short(digits) & (precision.round(@value(digits)) == value)
}

pub inline fn is_short(digits: F64) -> Bool { digits.abs() <= F64(max_digits) }

// From 2^52 to 2^53 the F64s are just the integers, and their bit patterns count up with them. So
// adding this rounds a number, and converts it without the instructions that AVX2 lacks. It works
// from -2^50 to 3 * 2^50, which covers any base plus any code.
const bias = F64((1 << 52) + (1 << 50))

pub inline fn to_int(digits: F64) -> Int { Int.wrap((digits + bias).bits() -% bias.bits()) }
pub inline fn to_float(digits: Int) -> F64 { F64.from_bits(bias.bits() +% u64.wrap(digits)) - bias }
