// Holds the package to FORMAT.md, so that bytes which were stored stay readable.

import floatpack
import random { Rng }
import ./calls { after_header, compress_as }
import ./columns { Source, Sources, mixture }
import ./drawn_fields { draw_stream }
import ./plain_reader { Contents }

fn check_written(sources: [Source], count: Size, seed: Int) {
  var rng = random.new(seed)
  for float_width in [32, 64] {
    patterns = mixture(sources, count, float_width, edit rng)
    floatpack.Compressed { bytes, report } = compress_as(patterns, float_width)
    expect plain_reader.read(bytes) == Contents { patterns, report }
  }
}

test "FORMAT.md is enough to read drawn floats, and their report" (
  sources: Sources,
  count: u8,
  seed: u16,
) {
  check_written(sources, count, seed)
}

test "FORMAT.md is enough to read several blocks of each method" {
  prices = Source.decimals(2, 5)
  check_written([prices, :constant(F64.nan())], 2100, 1)
  check_written([:decimals(-9, 3), :constant(-0.0)], 2048, 2)
  check_written([:decimals(22, 15)], 1025, 3)
  check_written([:bell_curve(0)], 2100, 4)
  check_written([:binary_fractions, :binary_fractions, :binary_fractions, :noise], 2100, 5)
  check_written([:noise], 16_384, 6)
  check_written([:series(3, 5, 2)], 2100, 7)
  check_written([:series(2, 6, 1), :constant(-9999.0), :constant(F64.nan())], 2100, 8)
}

test "a block's bytes don't depend on the blocks around it" (
  first: Sources,
  second: Sources,
  count: u8,
  seed: u16,
) {
  var rng = random.new(seed)
  for float_width in [32, 64] {
    full = mixture(first, 1024, float_width, edit rng)
    rest = mixture(second, count, float_width, edit rng)
    expect after_header(compress_as(full + rest, float_width))
      == after_header(compress_as(full, float_width)) + after_header(compress_as(rest, float_width))
  }
}

test "drawn floats and their bit patterns give the same bytes" (
  sources: Sources,
  count: u8,
  seed: u16,
) {
  var rng = random.new(seed)
  wide = mixture(sources, count, 64, edit rng).map(bits => F64.from_bits(bits))
  narrow = mixture(sources, count, 32, edit rng).map(bits => F32.from_bits(u32(bits)))
  expect floatpack.compress(wide) == floatpack.compress(wide.map(value => value.bits()))
  expect floatpack.compress(narrow) == floatpack.compress(narrow.map(value => value.bits()))
}

// Expects the package to read just what the plain reader does, and returns whether that's anything.
fn readers_agree(bytes: [u8]) -> Bool {
  Contents { patterns, report } = plain_reader.read(bytes) else {
    expect floatpack.inspect(bytes) fails _
    expect floatpack.decompress<u32>(bytes) fails _
    expect floatpack.decompress<u64>(bytes) fails _
    return false
  }

  expect floatpack.inspect(bytes) == report
  expect patterns == match report.precision {
    :single => floatpack.decompress<u32>(bytes).map(pattern => u64(pattern))
    :double => floatpack.decompress<u64>(bytes)
  }

  true
}

test "both readers agree after any bit is flipped, and refuse bytes that are cut short" (
  sources: Sources,
  seed: u16,
) {
  set_time_limit(120s)
  var rng = random.new(seed)
  for float_width in [32, 64] {
    bytes = compress_as(mixture(sources, rng.below(14), float_width, edit rng), float_width).bytes
    for at in 0..bytes.size {
      expect floatpack.inspect(bytes[..at]) fails :truncated
      for bit in 0..8 {
        var damaged = copy bytes
        damaged[at] ^= u8(1) << bit
        _ = readers_agree(damaged)
      }
    }
  }
}

test "both readers agree on blocks of drawn fields" (seed: u16) {
  for version in [1, 2] {
    var rng = random.new(seed), read_count = 0
    for _ in 0..200 {
      read_count += Int(readers_agree(draw_stream(edit rng, version)))
    }

    expect 50 < read_count < 180  // Both verdicts are common.
  }
}
