// Holds the package to FORMAT.md, so that bytes which were stored stay readable.

import floatpack
import random
import ./columns { Source, Sources, mixture }
import ./plain_reader { Contents }

fn check_written(sources: [Source], count: Size, seed: Int) {
  var rng = random.new(seed)
  for float_width in [32, 64] {
    patterns = mixture(sources, count, float_width, edit rng)
    floatpack.Compressed { bytes, report } = if float_width == 32 {
      floatpack.compress(patterns.map(pattern => u32(pattern)))
    } else {
      floatpack.compress(patterns)
    }

    expect plain_reader.read(bytes) == Contents { patterns, report }
  }
}

test "FORMAT.md is enough to read drawn floats, and their report" (
  sources: Sources,
  count: u8,
  seed: u16,
) {
  check_written(sources, count, seed)
}

test "FORMAT.md is enough to read several blocks of each method" {
  prices = Source.decimals(2, 5)
  check_written([prices, :constant(F64.nan())], 2100, 1)
  check_written([:decimals(-9, 3), :constant(-0.0)], 2048, 2)
  check_written([:decimals(22, 15)], 1025, 3)
  check_written([:bell_curve(0)], 2100, 4)
  check_written([:binary_fractions, :binary_fractions, :binary_fractions, :noise], 2100, 5)
  check_written([:noise], 16_384, 6)
}
