import floatpack { BlockReport, compress, decompress, inspect }
import random
import ./calls { round_trip }
import ./columns { odd_doubles, odd_singles }

// Decimals as they come from a file: by parsing, and not by the package's own arithmetic.
fn typed(count: Size, low: Int, high: Int, places: Int) -> List<Text> {
  var rng = random.new(2)
  List.filled_by(count, _ => "{low + rng.below(high - low + 1)}e{-places}")
}

fn doubles(texts: [Text]) -> List<F64> { texts.map(text => text.to_float() else panic("{text}")) }
fn singles(texts: [Text]) -> List<F32> { texts.map(text => text.to_f32() else panic("{text}")) }

// 2 places, 3 bits and a base of -2. The codes are 0, 7, 2 and 3, and -0.0 is at position 2.
pub const decimal_sample: List<u8> = concat([
  ['F', 'P', 1, 8, 4],
  [1, 2, 3, 0xfe, 0xff, 0xff, 0xff, 0xff, 0xff, 0xff, 0xff],
  [0b10_111_000, 0b011_0],
  [1, 0, 2, 0, 0, 0, 0, 0, 0, 0, 0, 0x80],
])

test "a decimal block, worked by hand" {
  values = [-0.02, 0.05, -0.0, 0.01]
  expect compress(values).bytes == decimal_sample
  expect round_trip(values) == [
    BlockReport { method: :decimal(2), count: 4, bits_per_value: 3, exception_count: 1, size: 25 },
  ]
}

test "a decimal block of F32s, worked by hand" {
  // 2 places, 4 bits and a base of 1995. The codes are 4, 0, 0, 10, 15 and 5, and the infinity is
  // at position 2.
  bytes = concat([
    ['F', 'P', 1, 4, 6],
    [1, 2, 4, 0xcb, 0x07, 0, 0, 0, 0, 0, 0],
    [0x04, 0xa0, 0x5f],
    [1, 0, 2, 0, 0, 0, 0x80, 0x7f],
  ])

  values = [F32(19.99), 19.95, F32.infinity(), 20.05, 20.1, 20.0]
  expect compress(values).bytes == bytes
  expect round_trip(values) == [
    BlockReport { method: :decimal(2), count: 6, bits_per_value: 4, exception_count: 1, size: 22 },
  ]
}

test "a decimal block that counts hundreds, worked by hand" {
  // -2 places, 2 bits and a base of -1. The codes are 3, 0, 1 and 2.
  block: List<u8> = [
    1, 0xfe, 2, 0xff, 0xff, 0xff, 0xff, 0xff, 0xff, 0xff, 0xff, 0b10_01_00_11, 0, 0,
  ]
  expect decompress<F32>(concat([['F', 'P', 1, 4, 4], block])) == [200.0, -100.0, 0.0, 100.0]
  expect decompress<F64>(concat([['F', 'P', 1, 8, 4], block])) == [200.0, -100.0, 0.0, 100.0]
}

test "a decimal is rounded to an F64, and then again to an F32" {
  // The F64 nearest to 1.00000661611557 is halfway between two F32s, so the tie goes to the even
  // one, though the decimal itself is nearer to the other.
  bytes: List<u8> = ['F', 'P', 1, 4, 1, 1, 14, 0, 0x25, 0xa4, 0xe9, 0x37, 0xf3, 0x5a, 0, 0, 0, 0]
  expect decompress<u32>(bytes) == [0x3f80_0038]
  expect singles(["1.00000661611557"])[0].bits() == 0x3f80_0037
}

test "decimals of up to 15 digits are all found, at every power of ten" {
  for places in -22..=22 {
    for largest in [999, 999_999_999_999_999] {
      [found] = round_trip(doubles(typed(64, -largest, largest, places))) else panic("one block")
      expect found.method == :decimal(places) and found.exception_count == 0
    }

    [found] = round_trip(singles(typed(64, -9999, 9999, places))) else panic("one block")
    expect found.method == :decimal(places) and found.exception_count == 0
  }
}

test "odd values among prices become exceptions, and cost the prices nothing" {
  prices = typed(1000, 1000, 1255, 2)
  wide = round_trip(odd_doubles[1..] + doubles(prices).map(price => price.bits()))
  narrow = round_trip(odd_singles[1..] + singles(prices).map(price => price.bits()))
  for found in wide + narrow {
    expect found.method == :decimal(2) and found.bits_per_value == 8 and found.exception_count == 9
  }
}

test "a decimal that's far from the rest widens every code, unless it's the filler" {
  near = typed(100, 100, 355, 2)
  [one] = round_trip(doubles(near + ["50.0"])) else panic("one block")
  expect one.method == :decimal(2)
    and one.bits_per_value == 8
    and one.filler?.pattern == 50.0.bits()

  [two] = round_trip(doubles(near + ["50.0", "51.0"])) else panic("one block")
  expect two.method == :decimal(2) and two.bits_per_value == 13 and two.exception_count == 0
}

test "a float that's one step from a decimal isn't taken for it" {
  values = doubles(typed(100, 1, 9, 1)) + [0.1 + 0.2, 0.3.nextafter(0.0)]
  expect round_trip(values).map(each => (each.method, each.exception_count)) == [(:decimal(1), 2)]
}

test "each block finds its own power of ten" {
  values = doubles(typed(1024, 0, 500, 3) + typed(1024, 0, 500, -6) + typed(50, 0, 500, 1))
  expect round_trip(values).map(each => each.method) == [:decimal(3), :decimal(-6), :decimal(1)]
}

test "a decimal block that's impossible or cut short is refused" {
  // The places at both ends, the width, the base, the exception count and a position.
  for (at, byte) in [(6, 23), (6, 233), (7, 52), (15, 0x7f), (15, 0x80), (18, 5), (20, 4)] {
    var bytes = copy decimal_sample
    bytes[at] = u8(byte)
    expect decompress<F64>(bytes) fails :bad_block(0)
  }

  for size in 0..decimal_sample.size { expect inspect(decimal_sample[..size]) fails :truncated }
}

// Two F64s with no places and a 51-bit width, whose codes are 0 and this one.
fn with_digits(base: Int, code: u64) -> List<u8> {
  var bytes: List<u8> = ['F', 'P', 1, 8, 2, 1, 0, 51]
  bytes.put_le64(u64.wrap(base))
  bytes.put_le64(code <<% 51)
  bytes.extend((code >> 13).le_bytes()[..5])
  bytes + [0, 0]
}

test "a base plus a code may have 15 digits, but not 16" {
  most = 999_999_999_999_999
  expect decompress<F64>(with_digits(most - 1, 1)) == [F64(most - 1), F64(most)]
  expect decompress<F64>(with_digits(-most, u64(2 * most))) == [F64(-most), F64(most)]

  expect decompress<F64>(with_digits(most, 1)) fails :bad_block(0)
  expect inspect(with_digits(-most, u64(2 * most + 1))) fails :bad_block(0)
  expect inspect(with_digits(0, (1 << 51) - 1)) fails :bad_block(0)
}

test "a float of 16 digits is an exception, even where a code could reach it" {
  // These span 5, so their 3-bit codes could go on to 10^15 + 1.
  values = List.filled_by(60, i => F64(999_999_999_999_994 + i % 6)) + [1e15, 1e15 + 1.0]
  [found] = round_trip(values) else panic("one block")
  expect found.method == :decimal(0) and found.bits_per_value == 3 and found.exception_count == 2
}
