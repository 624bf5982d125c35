// Columns of floats for the other tests. The drawn ones come as bit patterns.

import random { Rng }

pub type Source =
  | decimals(places: Places, digits: DigitCount)
  | series(places: Places, digits: DigitCount, jitter: Jitter)
  | bell_curve(Places)
  | binary_fractions
  | few_bits(FractionWidth)
  | constant(F64)
  | noise

pub type Sources = List<Source> where 1 <= it.size <= 4
pub type Places = Int where -24 <= it <= 24
pub type DigitCount = Int where 1 <= it <= 17
pub type FractionWidth = Int where 0 <= it <= 52
pub type Jitter = Int where 0 <= it <= 8

fn Source.draw(self, at: Size, edit rng: Rng, float_width: Int) -> u64 {
  value = match self {
    :decimals(places, digits) => {
      F64.from_decimal(rng.below(10.pow(digits)) - 10.pow(digits - 1), -places)
    }
    :series(places, digits, jitter) => {
      // Half of these climb and half fall, and a long one can cross zero or gain a digit.
      step = (if places % 2 == 0 { 1 } else { -1 }) * 5.pow(digits / 2)
      F64.from_decimal(9 * 10.pow(digits - 1) + at * step + rng.below(1 << jitter), -places)
    }
    :bell_curve(places) => rng.normal() * F64.from_decimal(1, -places)
    :binary_fractions => F64(rng.below(4096)) / 256.0
    :few_bits(width) => F64.from_bits(rng.normal().bits() >> (52 - width) << (52 - width))
    :constant(number) => number
    :noise => return rng.next() >> (64 - float_width)
  }

  pattern_of(value, float_width)
}

// Each source is drawn about a third as often as the one before.
pub fn mixture(sources: [Source], count: Size, float_width: Int, edit rng: Rng) -> List<u64> {
  List.filled_by(count, at => {
    var choice = 0
    while choice + 1 < sources.size and rng.below(3) == 0 { choice += 1 }
    sources[choice].draw(at, edit rng, float_width)
  })
}

pub fn pattern_of(value: F64, float_width: Int) -> u64 {
  if float_width == 32 { F32(value).bits() } else { value.bits() }
}

pub const negative_zero: u64 = 0x8000_0000_0000_0000

// Both zeros, the infinities, the ends of the range, and quiet and signaling NaNs of both signs.
pub const odd_doubles: List<u64> = [
  0,
  negative_zero,
  0x7ff0_0000_0000_0000,
  0xfff0_0000_0000_0000,
  1,
  0x7fef_ffff_ffff_ffff,
  0x7ff8_0000_0000_0000,
  0xfff8_0000_0000_0000,
  0x7ff0_0000_0000_07a2,
  0xffff_ffff_ffff_ffff,
]

pub const odd_singles: List<u32> = [
  0, 0x8000_0000, 0x7f80_0000, 0xff80_0000, 1, 0x7f7f_ffff,
  0x7fc0_0000, 0xffc0_0000, 0x7f80_07a2, 0xffff_ffff,
]

pub fn noise(count: Size) -> List<u64> {
  var rng = random.new(1)
  List.filled_by(count, _ => rng.next())
}

pub fn clock(count: Size) -> List<F64> {
  List.filled_by(count, i => 1_798_761_600.0 + F64(i) / 4.0)
}

pub fn temperatures(count: Size) -> List<F64> {
  List.filled_by(count, i => F64(200 + 37 * i % 64) / 10.0)
}

pub fn meter(count: Size) -> List<F64> {
  List.filled_by(count, i => F64(4_812_345 + 200 * i + i * i % 7) / 1000.0)
}

// The bytes that version 1 wrote for 1,024 readings: 3 places, 18 bits and a base of 4,812,345.
pub fn meter_in_version_1() -> List<u8> {
  var bytes: List<u8> = ['F', 'P', 1, 8, 0x80, 8, 1, 3, 18]
  bytes.put_le64(4_812_345)
  bytes.grow_by(1024 * 18 / 8 + 2, 0)
  for bit in 0..1024 * 18 {
    i = bit / 18
    bytes[17 + bit / 8] |= u8(((200 * i + i * i % 7) >> (bit % 18)) & 1) << (bit % 8)
  }

  bytes
}
