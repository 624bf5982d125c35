import floatpack { BlockReport, compress, decompress, inspect }
import random
import ./calls { round_trip }

// A 1-bit index, a 4-bit suffix and 48 zeros, with the prefixes 0x7e0 and 0x010. The codes are
// 0b0_0001, 0b0_1110, 0b1_0111, 0b0_1001 and 0b1_1000.
pub const dictionary_sample: List<u8> = concat([
  ['F', 'P', 1, 8, 5],
  [2, 1, 4, 48, 0xe0, 0x07, 0x10, 0x00],
  [0b110_00001, 0b1_10111_01, 0b1000_0100, 0b1],
  [0, 0],
])

test "a dictionary block, worked by hand" {
  patterns = [u64(0x7e01), 0x7e0e, 0x0107, 0x7e09, 0x0108].map(top => top << 48)
  expect decompress<u64>(dictionary_sample) == patterns
  expect compress(patterns).bytes == dictionary_sample
}

test "a dictionary block of F32s, worked by hand" {
  // A 1-bit index, a 23-bit suffix and no zeros. The prefixes are a sign and an exponent: 0x07f for
  // the floats from 1 to 2, and 0x180 for those from -2 to -4. Each code takes three bytes.
  bytes = concat([
    ['F', 'P', 1, 4, 8],
    [2, 1, 23, 0, 0x7f, 0x00, 0x80, 0x01],
    [0xf3, 0x04, 0x35, 0xd7, 0xb3, 0x5d, 0xdb, 0x0f, 0xc9, 0xbd, 0x1b, 0x4f],
    [0x54, 0xf8, 0xad, 0x00, 0xdd, 0x19, 0xbd, 0x1b, 0x8f, 0x91, 0x89, 0x0a],
    [0, 0],
  ])

  patterns: List<u32> = [
    0x3fb5_04f3, 0x3fdd_b3d7, 0xc049_0fdb, 0x3fcf_1bbd,
    0xc02d_f854, 0x3f99_dd00, 0xc00f_1bbd, 0x3f8a_8991,
  ]

  expect compress(patterns).bytes == bytes
  expect round_trip(patterns) == [
    BlockReport {
      method: :dictionary(9),
      count: 8,
      bits_per_value: 24,
      exception_count: 0,
      size: 34,
    },
  ]
}

fn bell_curve(count: Size) -> List<F64> {
  var rng = random.new(3)
  List.filled_by(count, _ => rng.normal())
}

test "full-precision values take a dictionary, and rare prefixes become exceptions" {
  values = bell_curve(1000).map(value => 1.0 + value.abs() / 10.0) + [1e300, -1e-300, F64.nan()]
  expect round_trip(values).all(each => each.method is :dictionary(_) and each.bits_per_value <= 52)
  expect round_trip(values)[0].exception_count >= 3

  [narrow] = round_trip(bell_curve(1024).map(value => F32(value * 1e-30))) else panic("one block")
  expect narrow.method is :dictionary(_) and narrow.size < 1024 * 29 / 8
}

test "low bits that are always zero aren't stored" {
  expect round_trip(List.filled(1024, F64.nan())).map(each => each.size) == [8]
  expect round_trip(bell_curve(1024).map(value => F64(F32(value))))[0].size < 1024 * 29 / 8
}

test "one float with low bits is an exception, and the rest still drop their zeros" {
  mostly_missing = List.filled(1023, F64.nan()) + [19.99]
  expect round_trip(mostly_missing).map(each => (each.size, each.exception_count)) == [(18, 1)]

  widened = bell_curve(1023).map(value => F64(F32(value))) + [0.1]
  expect round_trip(widened)[0].size < 1024 * 29 / 8
}

test "an F32 can drop more than 16 zeros" {
  // Each of 16 exponents has all 8 fractions of 3 bits, which leaves 20 zeros.
  patterns = List.filled_by(1024, i => u32(0x100 + i % 128) << 20)
  expect round_trip(patterns).map(each => (each.bits_per_value, each.exception_count)) == [(7, 0)]
}

test "a dictionary block that's impossible or cut short is refused" {
  // The index's width, prefixes of 0 and 1 bits, the suffix's width, prefixes of 17 bits, too many
  // zeros, and a prefix that's too large for its 12 bits.
  for (at, byte) in [(6, 5), (7, 16), (7, 15), (7, 64), (8, 43), (8, 49), (10, 0x10)] {
    var bytes = copy dictionary_sample
    bytes[at] = u8(byte)
    expect decompress<F64>(bytes) fails :bad_block(0)
  }

  expect inspect(['F', 'P', 1, 8, 1, 2, 2, 63, 0]) fails :bad_block(0)  // A code of 65 bits.
  for size in 0..dictionary_sample.size {
    expect inspect(dictionary_sample[..size]) fails :truncated
  }
}
