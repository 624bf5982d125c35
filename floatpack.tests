import random
import ./tests/calls { round_trip }

const negative_zero: u64 = 0x8000_0000_0000_0000

// Both zeros, the infinities, the ends of the range, and quiet and signaling NaNs of both signs.
const odd_doubles: List<u64> = [
  0,
  negative_zero,
  0x7ff0_0000_0000_0000,
  0xfff0_0000_0000_0000,
  1,
  0x7fef_ffff_ffff_ffff,
  0x7ff8_0000_0000_0000,
  0xfff8_0000_0000_0000,
  0x7ff0_0000_0000_07a2,
  0xffff_ffff_ffff_ffff,
]

const odd_singles: List<u32> = [
  0, 0x8000_0000, 0x7f80_0000, 0xff80_0000, 1, 0x7f7f_ffff,
  0x7fc0_0000, 0xffc0_0000, 0x7f80_07a2, 0xffff_ffff,
]

fn noise(count: Size) -> List<u64> {
  var rng = random.new(1)
  List.filled_by(count, _ => rng.next())
}

// Decimals as they come from a file: by parsing, and not by the package's own arithmetic.
fn typed(count: Size, low: Int, high: Int, places: Int) -> List<Text> {
  var rng = random.new(2)
  List.filled_by(count, _ => "{low + rng.below(high - low + 1)}e{-places}")
}

fn doubles(texts: [Text]) -> List<F64> { texts.map(text => text.to_float() else panic("{text}")) }
fn singles(texts: [Text]) -> List<F32> { texts.map(text => text.to_f32() else panic("{text}")) }

test "a raw block, worked by hand" {
  expect compress([F32(1.0)]).bytes == ['F', 'P', 1, 4, 1, 0, 0x00, 0x00, 0x80, 0x3f, 0, 0]
  expect compress(List<F64>()).bytes == ['F', 'P', 1, 8, 0]
}

test "any floats come back" (wide: List<F64>, narrow: List<F32>) {
  _ = round_trip(wide)
  _ = round_trip(narrow)
}

test "any bit patterns come back" (wide: List<u64>, narrow: List<u32>) {
  _ = round_trip(wide)
  _ = round_trip(narrow)
}

test "zeros, infinities and NaNs keep their bits" {
  _ = round_trip(odd_doubles)
  _ = round_trip(odd_singles)
  _ = round_trip(odd_doubles.map(bits => F64.from_bits(bits)))
  _ = round_trip(odd_singles.map(bits => F32.from_bits(bits)))
}

test "floats are cut into blocks of 1,024" {
  expect round_trip(noise(0)) == []
  expect round_trip(noise(1023)).map(each => each.count) == [1023]
  expect round_trip(noise(1024)).map(each => each.count) == [1024]
  expect round_trip(noise(2049)).map(each => each.count) == [1024, 1024, 1]
}

test "floats and their bit patterns have the same bytes" {
  bytes = compress([2.5, -0.0]).bytes
  expect decompress<u64>(bytes) == [0x4004_0000_0000_0000, negative_zero]
  expect compress(decompress<u64>(bytes)).bytes == bytes
}

test "a type that would change a float is refused" {
  expect decompress<F32>(compress([0.1]).bytes) fails :wrong_precision(:double)
  expect decompress<u64>(compress([F32(0.1)]).bytes) fails :wrong_precision(:single)

  late_nans = List.filled(1024, u64(0)) + odd_doubles
  expect decompress<F64>(compress(late_nans).bytes) fails :nan_would_change(1031)
  expect decompress<F32>(compress(odd_singles).bytes) fails :nan_would_change(7)
}

test "bytes that are cut short anywhere, or go on too long, are refused" {
  bytes = compress(odd_doubles).bytes
  for size in 0..bytes.size { expect decompress<u64>(bytes[..size]) fails :truncated }
  expect decompress<u64>(bytes + [0]) fails :trailing_bytes
  expect inspect(bytes + [0]) fails :trailing_bytes
}

test "an impossible header is refused" {
  expect inspect("hello") fails :unknown_format
  expect inspect("he") fails :truncated
  expect inspect(['F', 'P', 0, 8, 0]) fails :unknown_format
  expect inspect(['F', 'P', 3, 8, 0]) fails :unknown_format
  expect inspect(['F', 'P', 1, 2, 0]) fails :unknown_format
  expect inspect(concat([['F', 'P', 1, 8], [u8(0xff); 10]])) fails :unknown_format
  expect inspect(['F', 'P', 1, 8, 1, 9]) fails :bad_block(0)
}

test "a count in more bytes than it needs is refused" {
  expect inspect(['F', 'P', 1, 8, 0x80, 0]) fails :unknown_format
  expect decompress<F64>(concat([
    ['F', 'P', 1, 8, 0x84, 0],
    decimal_sample[5..],
  ])) fails :unknown_format

  // 128 needs both of its bytes, though the first holds only zeros.
  expect compress(noise(128)).bytes.starts_with(['F', 'P', 1, 8, 0x80, 1])
  _ = round_trip(noise(128))
}

test "a count that the bytes can't back up allocates nothing" {
  expect decompress<F64>(concat([['F', 'P', 1, 8], [u8(0xff); 7], [0x7f]])) fails :truncated
}

// 2 places, 3 bits and a base of -2. The codes are 0, 7, 2 and 3, and -0.0 is at position 2.
const decimal_sample: List<u8> = concat([
  ['F', 'P', 1, 8, 4],
  [1, 2, 3, 0xfe, 0xff, 0xff, 0xff, 0xff, 0xff, 0xff, 0xff],
  [0b10_111_000, 0b011_0],
  [1, 0, 2, 0, 0, 0, 0, 0, 0, 0, 0, 0x80],
])

test "a decimal block, worked by hand" {
  values = [-0.02, 0.05, -0.0, 0.01]
  expect compress(values).bytes == decimal_sample
  expect round_trip(values) == [
    BlockReport { method: :decimal(2), count: 4, bits_per_value: 3, exception_count: 1, size: 25 },
  ]
}

test "a decimal block of F32s, worked by hand" {
  // 2 places, 4 bits and a base of 1995. The codes are 4, 0, 0, 10, 15 and 5, and the infinity is
  // at position 2.
  bytes = concat([
    ['F', 'P', 1, 4, 6],
    [1, 2, 4, 0xcb, 0x07, 0, 0, 0, 0, 0, 0],
    [0x04, 0xa0, 0x5f],
    [1, 0, 2, 0, 0, 0, 0x80, 0x7f],
  ])

  values = [F32(19.99), 19.95, F32.infinity(), 20.05, 20.1, 20.0]
  expect compress(values).bytes == bytes
  expect round_trip(values) == [
    BlockReport { method: :decimal(2), count: 6, bits_per_value: 4, exception_count: 1, size: 22 },
  ]
}

test "a decimal block that counts hundreds, worked by hand" {
  // -2 places, 2 bits and a base of -1. The codes are 3, 0, 1 and 2.
  block: List<u8> = [
    1, 0xfe, 2, 0xff, 0xff, 0xff, 0xff, 0xff, 0xff, 0xff, 0xff, 0b10_01_00_11, 0, 0,
  ]
  expect decompress<F32>(concat([['F', 'P', 1, 4, 4], block])) == [200.0, -100.0, 0.0, 100.0]
  expect decompress<F64>(concat([['F', 'P', 1, 8, 4], block])) == [200.0, -100.0, 0.0, 100.0]
}

test "a decimal is rounded to an F64, and then again to an F32" {
  // The F64 nearest to 1.00000661611557 is halfway between two F32s, so the tie goes to the even
  // one, though the decimal itself is nearer to the other.
  bytes: List<u8> = ['F', 'P', 1, 4, 1, 1, 14, 0, 0x25, 0xa4, 0xe9, 0x37, 0xf3, 0x5a, 0, 0, 0, 0]
  expect decompress<u32>(bytes) == [0x3f80_0038]
  expect singles(["1.00000661611557"])[0].bits() == 0x3f80_0037
}

test "decimals of up to 15 digits are all found, at every power of ten" {
  for places in -22..=22 {
    for largest in [999, 999_999_999_999_999] {
      [found] = round_trip(doubles(typed(64, -largest, largest, places))) else panic("one block")
      expect found.method == :decimal(places) and found.exception_count == 0
    }

    [found] = round_trip(singles(typed(64, -9999, 9999, places))) else panic("one block")
    expect found.method == :decimal(places) and found.exception_count == 0
  }
}

test "odd values among prices become exceptions, and cost the prices nothing" {
  prices = typed(1000, 1000, 1255, 2)
  wide = round_trip(odd_doubles[1..] + doubles(prices).map(price => price.bits()))
  narrow = round_trip(odd_singles[1..] + singles(prices).map(price => price.bits()))
  for found in wide + narrow {
    expect found.method == :decimal(2) and found.bits_per_value == 8 and found.exception_count == 9
  }
}

test "a decimal that's far from the rest widens every code, unless it's the filler" {
  near = typed(100, 100, 355, 2)
  [one] = round_trip(doubles(near + ["50.0"])) else panic("one block")
  expect one.method == :decimal(2)
    and one.bits_per_value == 8
    and one.filler?.pattern == 50.0.bits()

  [two] = round_trip(doubles(near + ["50.0", "51.0"])) else panic("one block")
  expect two.method == :decimal(2) and two.bits_per_value == 13 and two.exception_count == 0
}

test "a float that's one step from a decimal isn't taken for it" {
  values = doubles(typed(100, 1, 9, 1)) + [0.1 + 0.2, 0.3.nextafter(0.0)]
  expect round_trip(values).map(each => (each.method, each.exception_count)) == [(:decimal(1), 2)]
}

test "each block finds its own power of ten" {
  values = doubles(typed(1024, 0, 500, 3) + typed(1024, 0, 500, -6) + typed(50, 0, 500, 1))
  expect round_trip(values).map(each => each.method) == [:decimal(3), :decimal(-6), :decimal(1)]
}

test "a decimal block that's impossible or cut short is refused" {
  // The places at both ends, the width, the base, the exception count and a position.
  for (at, byte) in [(6, 23), (6, 233), (7, 52), (15, 0x7f), (15, 0x80), (18, 5), (20, 4)] {
    var bytes = copy decimal_sample
    bytes[at] = u8(byte)
    expect decompress<F64>(bytes) fails :bad_block(0)
  }

  for size in 0..decimal_sample.size { expect inspect(decimal_sample[..size]) fails :truncated }
}

// Three raw F32s of zero, with an exception at each of these positions whose pattern counts from 1.
fn with_exceptions_at(positions: [u8]) -> List<u8> {
  var bytes = concat([['F', 'P', 1, 4, 3, 0], [u8(0); 12], [u8(positions.size), 0]])
  for i, position in positions { bytes.extend([position, 0, u8(i + 1), 0, 0, 0]) }
  bytes
}

test "exceptions may come in any order, but two at one position are refused" {
  expect decompress<u32>(with_exceptions_at([0, 2])) == [1, 0, 2]
  expect decompress<u32>(with_exceptions_at([2, 0, 1])) == [2, 3, 1]

  expect decompress<u32>(with_exceptions_at([1, 1])) fails :bad_block(0)
  expect inspect(with_exceptions_at([1, 1])) fails :bad_block(0)
  expect inspect(with_exceptions_at([2, 0, 2])) fails :bad_block(0)
}

// Two F64s with no places and a 51-bit width, whose codes are 0 and this one.
fn with_digits(base: Int, code: u64) -> List<u8> {
  var bytes: List<u8> = ['F', 'P', 1, 8, 2, 1, 0, 51]
  bytes.put_le64(u64.wrap(base))
  bytes.put_le64(code <<% 51)
  bytes.extend((code >> 13).le_bytes()[..5])
  bytes + [0, 0]
}

test "a base plus a code may have 15 digits, but not 16" {
  most = 999_999_999_999_999
  expect decompress<F64>(with_digits(most - 1, 1)) == [F64(most - 1), F64(most)]
  expect decompress<F64>(with_digits(-most, u64(2 * most))) == [F64(-most), F64(most)]

  expect decompress<F64>(with_digits(most, 1)) fails :bad_block(0)
  expect inspect(with_digits(-most, u64(2 * most + 1))) fails :bad_block(0)
  expect inspect(with_digits(0, (1 << 51) - 1)) fails :bad_block(0)
}

test "a float of 16 digits is an exception, even where a code could reach it" {
  // These span 5, so their 3-bit codes could go on to 10^15 + 1.
  values = List.filled_by(60, i => F64(999_999_999_999_994 + i % 6)) + [1e15, 1e15 + 1.0]
  [found] = round_trip(values) else panic("one block")
  expect found.method == :decimal(0) and found.bits_per_value == 3 and found.exception_count == 2
}

test "padding that isn't zero is refused" {
  // The codes end halfway through byte 17 of one sample, and after one bit of byte 16 of the other.
  for (sample, at, used) in [(decimal_sample, 17, 4), (dictionary_sample, 16, 1)] {
    for bit in 0..8 {
      var bytes = copy sample
      bytes[at] ^= u8(1) << bit
      if bit < used {
        expect inspect(bytes) succeeds
      } else {
        expect inspect(bytes) fails :bad_block(0)
        expect decompress<u64>(bytes) fails :bad_block(0)
      }
    }
  }
}

// A 1-bit index, a 4-bit suffix and 48 zeros, with the prefixes 0x7e0 and 0x010. The codes are
// 0b0_0001, 0b0_1110, 0b1_0111, 0b0_1001 and 0b1_1000.
const dictionary_sample: List<u8> = concat([
  ['F', 'P', 1, 8, 5],
  [2, 1, 4, 48, 0xe0, 0x07, 0x10, 0x00],
  [0b110_00001, 0b1_10111_01, 0b1000_0100, 0b1],
  [0, 0],
])

test "a dictionary block, worked by hand" {
  patterns = [u64(0x7e01), 0x7e0e, 0x0107, 0x7e09, 0x0108].map(top => top << 48)
  expect decompress<u64>(dictionary_sample) == patterns
  expect compress(patterns).bytes == dictionary_sample
}

test "a dictionary block of F32s, worked by hand" {
  // A 1-bit index, a 23-bit suffix and no zeros. The prefixes are a sign and an exponent: 0x07f for
  // the floats from 1 to 2, and 0x180 for those from -2 to -4. Each code takes three bytes.
  bytes = concat([
    ['F', 'P', 1, 4, 8],
    [2, 1, 23, 0, 0x7f, 0x00, 0x80, 0x01],
    [0xf3, 0x04, 0x35, 0xd7, 0xb3, 0x5d, 0xdb, 0x0f, 0xc9, 0xbd, 0x1b, 0x4f],
    [0x54, 0xf8, 0xad, 0x00, 0xdd, 0x19, 0xbd, 0x1b, 0x8f, 0x91, 0x89, 0x0a],
    [0, 0],
  ])

  patterns: List<u32> = [
    0x3fb5_04f3, 0x3fdd_b3d7, 0xc049_0fdb, 0x3fcf_1bbd,
    0xc02d_f854, 0x3f99_dd00, 0xc00f_1bbd, 0x3f8a_8991,
  ]

  expect compress(patterns).bytes == bytes
  expect round_trip(patterns) == [
    BlockReport {
      method: :dictionary(9),
      count: 8,
      bits_per_value: 24,
      exception_count: 0,
      size: 34,
    },
  ]
}

test "two blocks of F32s, worked by hand" {
  // The count is 1,025. The first block has one prefix, no suffix, 16 zeros and two exceptions,
  // which are at positions 1 and 1,023. The second is raw.
  bytes = concat([
    ['F', 'P', 1, 4, 0x81, 0x08],
    [2, 0, 0, 16, 0xc0, 0xff],
    [2, 0, 1, 0, 0, 0, 0x80, 0x3f, 0xff, 0x03, 0, 0, 0, 0x80],
    [0, 0xdb, 0x0f, 0x49, 0x40, 0, 0],
  ])

  var patterns = List.filled(1025, u32(0xffc0_0000))
  (patterns[1], patterns[1023], patterns[1024]) = (0x3f80_0000, 0x8000_0000, 0x4049_0fdb)
  expect compress(patterns).bytes == bytes
  expect round_trip(patterns).map(each => each.method) == [:dictionary(16), :raw]
}

fn bell_curve(count: Size) -> List<F64> {
  var rng = random.new(3)
  List.filled_by(count, _ => rng.normal())
}

test "full-precision values take a dictionary, and rare prefixes become exceptions" {
  values = bell_curve(1000).map(value => 1.0 + value.abs() / 10.0) + [1e300, -1e-300, F64.nan()]
  expect round_trip(values).all(each => each.method is :dictionary(_) and each.bits_per_value <= 52)
  expect round_trip(values)[0].exception_count >= 3

  [narrow] = round_trip(bell_curve(1024).map(value => F32(value * 1e-30))) else panic("one block")
  expect narrow.method is :dictionary(_) and narrow.size < 1024 * 29 / 8
}

test "low bits that are always zero aren't stored" {
  expect round_trip(List.filled(1024, F64.nan())).map(each => each.size) == [8]
  expect round_trip(bell_curve(1024).map(value => F64(F32(value))))[0].size < 1024 * 29 / 8
}

test "one float with low bits is an exception, and the rest still drop their zeros" {
  mostly_missing = List.filled(1023, F64.nan()) + [19.99]
  expect round_trip(mostly_missing).map(each => (each.size, each.exception_count)) == [(18, 1)]

  widened = bell_curve(1023).map(value => F64(F32(value))) + [0.1]
  expect round_trip(widened)[0].size < 1024 * 29 / 8
}

test "an F32 can drop more than 16 zeros" {
  // Each of 16 exponents has all 8 fractions of 3 bits, which leaves 20 zeros.
  patterns = List.filled_by(1024, i => u32(0x100 + i % 128) << 20)
  expect round_trip(patterns).map(each => (each.bits_per_value, each.exception_count)) == [(7, 0)]
}

test "noise is stored raw, and grows by three bytes a block" {
  expect round_trip(noise(2048)).all(each => each.method == :raw and each.size == 8192 + 3)
}

test "a dictionary block that's impossible or cut short is refused" {
  // The index's width, prefixes of 0 and 1 bits, the suffix's width, prefixes of 17 bits, too many
  // zeros, and a prefix that's too large for its 12 bits.
  for (at, byte) in [(6, 5), (7, 16), (7, 15), (7, 64), (8, 43), (8, 49), (10, 0x10)] {
    var bytes = copy dictionary_sample
    bytes[at] = u8(byte)
    expect decompress<F64>(bytes) fails :bad_block(0)
  }

  expect inspect(['F', 'P', 1, 8, 1, 2, 2, 63, 0]) fails :bad_block(0)  // A code of 65 bits.
  for size in 0..dictionary_sample.size {
    expect inspect(dictionary_sample[..size]) fails :truncated
  }
}

test "a failure names the block that's damaged" {
  var bytes = compress(noise(2048)).bytes
  bytes[6 + 8195] = 3
  expect inspect(bytes) fails :bad_block(1)
}

test "reports and failures print in words" {
  expect "{round_trip(noise(1))[0]}" == "1 float in 11 bytes: raw, 64 bits each, 0 exceptions"
  expect "{Error.unknown_format}"
    == "these bytes aren't compressed floats, or are from a later version"
  expect "{Error.truncated}" == "the compressed floats are cut short"
  expect "{Error.trailing_bytes}" == "there's more data after the last block"
  expect "{Error.bad_block(1)}" == "block 1 is damaged"
  expect "{Error.wrong_precision(:single)}" == "these floats have 32 bits, so ask for such a type"
  expect "{Error.nan_would_change(7)}" == "float 7 is a NaN that only a u64 or a u32 can keep"
}
