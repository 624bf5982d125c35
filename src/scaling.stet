// Turns floats into digits times a power of ten, and back, for the decimal method and the series.
//
// Digits and powers of ten are kept small enough to be exact in an F64. Dividing one by the other
// then gives the float nearest to the decimal, which is the one that parsing it gave.

must not panic

import ./float { Precision }

// 10^22 is the largest power of ten that an F64 holds exactly.
pub const max_places = 22

// An F64 keeps any decimal of 15 digits, but not every one of 16.
pub const max_digits = 999_999_999_999_999

// With -3 places, the digits count thousands.
pub type Places = Int where -max_places <= it <= max_places

pub type Digits = Int where -max_digits <= it <= max_digits

// Stands for a float that doesn't convert.
pub const no_digits = Int.max_value()

// Returns the floats, with a NaN for each that no digits can give: -0.0 and those that aren't
// finite. The search can then compare floats, which is faster than comparing their bits.
pub simd fn search_values(patterns: [u64], precision: Precision) -> List<F64> {
  negative_zero = precision.pattern(-0.0)
  patterns.map(pattern => {
    value = precision.value(pattern)
    if value.is_finite() & (pattern != negative_zero) { value } else { F64.nan() }
  })
}

const powers_of_ten: [F64; max_places + 1] = [
  1e0, 1e1, 1e2, 1e3, 1e4, 1e5, 1e6, 1e7, 1e8, 1e9, 1e10, 1e11, 1e12, 1e13, 1e14, 1e15, 1e16, 1e17,
  1e18, 1e19, 1e20, 1e21, 1e22,
]

// A value is its digits times `multiplier` over `divisor`. One of those is 1, so it's rounded once.
pub type Power { multiplier: F64, divisor: F64, reciprocal: F64 }

pub fn Power.new(places: Places) -> Power {
  (multiplier, divisor) = (powers_of_ten[max(-places, 0)], powers_of_ten[max(places, 0)])
  Power { multiplier, divisor, reciprocal: divisor / multiplier }
}

pub inline fn Power.value(self, digits: F64) -> F64 { digits * @multiplier / @divisor }

// The result only means anything if it's short.
pub inline fn Power.nearest_digits(self, value: F64) -> F64 { (value * @reciprocal + bias) - bias }

// Whether these digits are short, and give this float back.
pub inline fn Power.gives(self, digits: F64, value: F64, precision: Precision) -> Bool {
  is_short(digits) & (precision.round(@value(digits)) == value)
}

pub inline fn is_short(digits: F64) -> Bool { digits.abs() <= F64(max_digits) }

// From 2^52 to 2^53 the F64s are just the integers, and their bit patterns count up with them. So
// adding this rounds a number, and converts it without the instructions that AVX2 lacks. It works
// from -2^50 to 3 * 2^50, which covers any base plus any code.
const bias = F64((1 << 52) + (1 << 50))

pub inline fn to_int(digits: F64) -> Int { Int.wrap((digits + bias).bits() -% bias.bits()) }
pub inline fn to_float(digits: Int) -> F64 { F64.from_bits(bias.bits() +% u64.wrap(digits)) - bias }
