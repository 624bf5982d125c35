// Draws columns of floats, as bit patterns, for the other tests.

import floatpack
import random { Rng }

pub type Source =
  | decimals(places: Places, digits: DigitCount)
  | bell_curve(Places)
  | binary_fractions
  | few_bits(FractionWidth)
  | constant(F64)
  | noise

pub type Sources = List<Source> where 1 <= it.size <= 4
pub type Places = Int where -24 <= it <= 24
pub type DigitCount = Int where 1 <= it <= 17
pub type FractionWidth = Int where 0 <= it <= 52

fn Source.draw(self, edit rng: Rng, float_width: Int) -> u64 {
  value = match self {
    :decimals(places, digits) => {
      F64.from_decimal(rng.below(10.pow(digits)) - 10.pow(digits - 1), -places)
    }
    :bell_curve(places) => rng.normal() * F64.from_decimal(1, -places)
    :binary_fractions => F64(rng.below(4096)) / 256.0
    :few_bits(width) => F64.from_bits(rng.normal().bits() >> (52 - width) << (52 - width))
    :constant(number) => number
    :noise => return rng.next() >> (64 - float_width)
  }

  pattern_of(value, float_width)
}

// Each source is drawn about a third as often as the one before.
pub fn mixture(sources: [Source], count: Size, float_width: Int, edit rng: Rng) -> List<u64> {
  List.filled_by(count, _ => {
    var choice = 0
    while choice + 1 < sources.size and rng.below(3) == 0 { choice += 1 }
    sources[choice].draw(edit rng, float_width)
  })
}

pub fn pattern_of(value: F64, float_width: Int) -> u64 {
  if float_width == 32 { F32(value).bits() } else { value.bits() }
}

pub fn compress(patterns: [u64], float_width: Int) -> floatpack.Compressed {
  if float_width == 32 {
    floatpack.compress(patterns.map(pattern => u32(pattern)))
  } else {
    floatpack.compress(patterns)
  }
}
