// The decimal method, which stores 19.99 as the digits 1999, in a block that has two places.
//
// Digits and powers of ten are kept small enough to be exact in an F64. Dividing one by the other
// then gives the float nearest to the decimal, which is the one that parsing it gave.

must not panic

import cursor { Cursor }
import ./float { Precision }
import ./layout { Count, Impossible, Shape, block_length }
import ./packing

// 10^22 is the largest power of ten that an F64 holds exactly.
const max_places = 22

// An F64 keeps any decimal of 15 digits, but not every one of 16.
const digits_limit = 1_000_000_000_000_000

// This many bits hold the difference between any two Digits.
const max_width = 51

pub const parameter_size: u8 = 10

// With -3 places, the digits count thousands.
pub type Places = Int where -max_places <= it <= max_places

type Digits = Int where -digits_limit < it < digits_limit
type Width = Int where 0 <= it <= max_width

// A code is how far a value's digits are above `base`.
pub data Scale { places: Places, base: Digits, width: Width }

// Returns the scale that gives the smallest block, if that's under `limit` bytes.
//
// It starts from a guess and works outward, and stops in each direction once the floats that can
// only be exceptions from there on would cost too much. So a bad guess costs time, but no bytes.
pub fn search(patterns: [u64], precision: Precision, limit: Int) -> Scale? {
  require patterns.size <= block_length

  var best = Best { scale: none, size: limit }
  start = guess_places(patterns, precision)
  for places in start..=max_places {
    tally = best.consider(patterns, precision, places)

    // More places can only rescue a float that had too few.
    if tally.exception_size(precision, rescued: tally.inexact) >= best.size { break }
  }

  for places in reverse -max_places..start {
    tally = best.consider(patterns, precision, places)

    // Fewer places can only rescue a float that had too many digits.
    if tally.exception_size(precision, rescued: tally.too_long) >= best.size { break }
  }

  best.scale
}

// Returns the median of the places that a few of the floats need.
fn guess_places(patterns: [u64], precision: Precision) -> Places {
  require patterns.size <= block_length

  var guesses = List<Places>()
  for at in 0..patterns.size by patterns.size / 5 + 1 {
    value = precision.value(patterns[at])
    if value != 0.0 and value.is_finite() { guesses.push(places_needed(patterns[at], precision)) }
  }

  guesses.sort()
  guesses.get(guesses.size / 2) else 0
}

// Returns the fewest places at which the float is exact, or else has too many digits.
fn places_needed(pattern: u64, precision: Precision) -> Places {
  var low: Places = -max_places, high: Places = max_places
  while low < high {
    middle = low + (high - low) / 2
    power = Power.new(middle)
    digits = power.nearest_digits(pattern, precision)
    if is_short(digits) and power.pattern(digits, precision) != pattern {
      low = middle + 1
    } else {
      high = middle
    }
  }

  low
}

type Best { scale: Scale?, size: Int }

// How many floats are tried between looks at whether a scale can still win.
const stride = 64

// Tries a number of places, and returns a tally of the floats that it took to decide.
fn Best.consider(edit self, patterns: [u64], precision: Precision, places: Places) -> Tally {
  require patterns.size <= block_length

  power = Power.new(places)
  var tally = Tally {}
  for start in 0..patterns.size by stride {
    tally.add(patterns[start..min(start + stride, patterns.size)], precision, power)
    if tally.block_size(patterns.size, precision) >= @size { return tally }
  }

  if tally.lowest <= tally.highest {
    @scale = Scale { places, base: tally.lowest, width: tally.width() }
    @size = tally.block_size(patterns.size, precision)
  }

  tally
}

// What became of some floats at one number of places.
type Tally {
  lowest: Int = digits_limit,  // Of the digits that gave their floats back.
  highest: Int = -digits_limit,
  exceptions: Int = 0,
  inexact: Int = 0,   // The exceptions that had few enough digits.
  too_long: Int = 0,  // The other exceptions, apart from NaNs and infinities.
}

simd fn Tally.add(edit self, patterns: [u64], precision: Precision, power: Power) {
  // Each precision gets a loop of its own, so that neither tests it for every float.
  match precision {
    :single => @add_each(patterns, :single, power)
    :double => @add_each(patterns, :double, power)
  }
}

inline fn Tally.add_each(edit self, patterns: [u64], precision: Precision, power: Power) {
  var lowest = @lowest, highest = @highest, exceptions = 0, inexact = 0, too_long = 0
  for pattern in patterns {
    digits = power.nearest_digits(pattern, precision)
    fits = is_short(digits)

    // Comparing bits, and not floats, is what keeps -0.0 from coming back as 0.0.
    is_exact = fits & (power.pattern(digits, precision) == pattern)
    lowest = min(lowest, if is_exact { digits } else { digits_limit })
    highest = max(highest, if is_exact { digits } else { -digits_limit })
    exceptions += Int(not is_exact)
    inexact += Int(fits & (not is_exact))
    too_long += Int((not fits) & precision.value(pattern).is_finite())
  }

  (@lowest, @highest) = (lowest, highest)
  @exceptions += exceptions
  @inexact += inexact
  @too_long += too_long
}

fn Tally.width(self) -> Width { max(@highest - @lowest, 0).bit_width() }

// Returns the size of a block of `count` floats, if those still to come add nothing to the tally.
fn Tally.block_size(self, count: Count, precision: Precision) -> Int {
  Shape { precision, count, parameter_size, width: @width(), exception_count: @exceptions }.size()
}

// Returns the size of a block with no codes, and with all but `rescued` of these exceptions.
fn Tally.exception_size(self, precision: Precision, rescued: Int) -> Int {
  exception_count = @exceptions - rescued
  Shape { precision, count: 0, parameter_size, width: 0, exception_count }.size()
}

// Proposes a code for each value. It's for the caller to check that they give the values back.
pub simd fn Scale.codes(self, patterns: [u64], precision: Precision) -> List<u64> {
  power = Power.new(@places)
  (base, largest) = (@base, packing.mask(@width))
  patterns.map(pattern => {
    digits = power.nearest_digits(pattern, precision)
    code = u64.wrap(digits -% base)
    if is_short(digits) & (code <= largest) { code } else { 0 }
  })
}

pub simd fn Scale.patterns(self, codes: [u64], precision: Precision) -> List<u64> {
  (power, base) = (Power.new(@places), @base)
  match precision {
    :single => codes.map(code => power.pattern(base +% Int.wrap(code), :single))
    :double => codes.map(code => power.pattern(base +% Int.wrap(code), :double))
  }
}

pub fn Scale.write(self, edit out: List<u8>) {
  out.extend([u8.wrap(@places), u8(@width)])
  out.put_le64(u64.wrap(@base))
}

pub fn read(edit input: Cursor) -> Scale {
  places = Places.of(i8.wrap(input.u8())) else fail Impossible {}
  width = Width.of(input.u8()) else fail Impossible {}
  base = Digits.of(Int.wrap(input.le64())) else fail Impossible {}
  Scale { places, base, width }
}

const powers_of_ten: [F64; max_places + 1] = [
  1e0, 1e1, 1e2, 1e3, 1e4, 1e5, 1e6, 1e7, 1e8, 1e9, 1e10, 1e11, 1e12, 1e13, 1e14, 1e15, 1e16, 1e17,
  1e18, 1e19, 1e20, 1e21, 1e22,
]

// A value is its digits times `multiplier` over `divisor`. One of those is 1, so it's rounded once.
type Power { multiplier: F64, divisor: F64, reciprocal: F64 }

fn Power.new(places: Places) -> Power {
  (multiplier, divisor) = (powers_of_ten[max(-places, 0)], powers_of_ten[max(places, 0)])
  Power { multiplier, divisor, reciprocal: divisor / multiplier }
}

// From 2^52 to 2^53 the F64s are just the integers, and their bit patterns count up with them. So
// adding this rounds a number and converts it, in a way that AVX2 can do and its own conversions
// can't. It works from -2^50 to 3 * 2^50, which covers any base plus any code.
const bias = F64((1 << 52) + (1 << 50))

inline fn Power.pattern(self, digits: Int, precision: Precision) -> u64 {
  whole = F64.from_bits(bias.bits() +% u64.wrap(digits)) - bias
  precision.pattern(whole * @multiplier / @divisor)
}

// If the float has too many digits or isn't finite, the result is some number that isn't short.
inline fn Power.nearest_digits(self, pattern: u64, precision: Precision) -> Int {
  Int.wrap((precision.value(pattern) * @reciprocal + bias).bits() -% bias.bits())
}

inline fn is_short(digits: Int) -> Bool { (-digits_limit < digits) & (digits < digits_limit) }
