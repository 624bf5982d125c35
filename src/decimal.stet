// The decimal method, which stores 19.99 as the digits 1999, in a block that has two places.
//
// Digits and powers of ten are kept small enough to be exact in an F64. Dividing one by the other
// then gives the float nearest to the decimal, which is the one that parsing it gave.

must not panic

import cursor { Cursor }
import ./float { Precision }
import ./layout { Impossible, Shape, block_length }
import ./packing

// 10^22 is the largest power of ten that an F64 holds exactly.
const max_places = 22

// An F64 keeps any decimal of 15 digits, but not every one of 16.
const digits_limit = 1_000_000_000_000_000

// This many bits hold the difference between any two Digits.
const max_width = 51

pub const parameter_size: u8 = 10

// With -3 places, the digits count thousands.
pub type Places = Int where -max_places <= it <= max_places

type Digits = Int where -digits_limit < it < digits_limit
type Width = Int where 0 <= it <= max_width

// A code is how far a value's digits are above `base`.
pub data Scale { places: Places, base: Digits, width: Width }

// Returns the scale that gives the smallest block, if that's under `limit` bytes.
pub fn search(patterns: [u64], precision: Precision, limit: Int) -> Scale? {
  require patterns.size <= block_length

  var best: Scale? = none, best_size = limit
  for places in -max_places..=max_places {
    power = Power.new(places)
    kept = patterns.filter_map(pattern => power.exact_digits(pattern, precision))
    base = kept.min() else continue
    highest = kept.max() else continue
    width = (highest - base).bit_width()
    exception_count = patterns.size - kept.size
    size = Shape { precision, count: patterns.size, parameter_size, width, exception_count }.size()
    if size < best_size { (best, best_size) = (Scale { places, base, width }, size) }
  }

  best
}

// Proposes a code for each value. It's for the caller to check that they give the values back.
pub fn Scale.codes(self, patterns: [u64], precision: Precision) -> List<u64> {
  power = Power.new(@places)
  patterns.map(pattern => {
    digits = power.nearest_digits(pattern, precision) else @base
    if 0 <= digits - @base < 1 << @width { u64(digits - @base) } else { 0 }
  })
}

pub fn Scale.patterns(self, codes: [u64], precision: Precision) -> List<u64> {
  power = Power.new(@places)
  codes.map(code => power.pattern(@base + Int(code & packing.mask(max_width)), precision))
}

pub fn Scale.write(self, edit out: List<u8>) {
  out.extend([u8.wrap(@places), u8(@width)])
  out.put_le64(u64.wrap(@base))
}

pub fn read(edit input: Cursor) -> Scale {
  places = Places.of(i8.wrap(input.u8())) else fail Impossible {}
  width = Width.of(input.u8()) else fail Impossible {}
  base = Digits.of(Int.wrap(input.le64())) else fail Impossible {}
  Scale { places, base, width }
}

const powers_of_ten: [F64; max_places + 1] = [
  1e0, 1e1, 1e2, 1e3, 1e4, 1e5, 1e6, 1e7, 1e8, 1e9, 1e10, 1e11, 1e12, 1e13, 1e14, 1e15, 1e16, 1e17,
  1e18, 1e19, 1e20, 1e21, 1e22,
]

// A value is its digits times `multiplier` over `divisor`. One of those is 1, so it's rounded once.
type Power { multiplier: F64, divisor: F64, reciprocal: F64 }

fn Power.new(places: Places) -> Power {
  (multiplier, divisor) = (powers_of_ten[max(-places, 0)], powers_of_ten[max(places, 0)])
  Power { multiplier, divisor, reciprocal: divisor / multiplier }
}

inline fn Power.pattern(self, digits: Int, precision: Precision) -> u64 {
  precision.pattern(F64(digits) * @multiplier / @divisor)
}

// Returns none if the value has too many digits, or isn't finite.
inline fn Power.nearest_digits(self, pattern: u64, precision: Precision) -> Digits? {
  Digits.of(try (precision.value(pattern) * @reciprocal).round_half_even().to_int())
}

// Comparing bits, and not floats, is what keeps -0.0 from coming back as 0.0.
inline fn Power.exact_digits(self, pattern: u64, precision: Precision) -> Digits? {
  digits = try @nearest_digits(pattern, precision)
  if @pattern(digits, precision) == pattern { digits } else { none }
}
