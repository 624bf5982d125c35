import floatpack { BlockReport, compress, decompress, inspect }
import ./calls { lines, round_trip }
import ./columns { clock, meter, meter_in_version_1 }

// 1 place, 2 bits, a base of 50 and a least step of -1. The codes are 1, 3, 1, 0 and 2, so the
// integers are 51, 53, 53, 52 and 53. -0.0 is at position 2.
const sample: List<u8> = concat([
  ['F', 'P', 2, 8, 5],
  [3, 1, 2, 50, 0, 0, 0, 0, 0, 0, 0, 0xff, 0xff, 0xff, 0xff, 0xff, 0xff, 0xff, 0xff],
  [0b00_01_11_01, 0b10],
  [1, 0, 2, 0, 0, 0, 0, 0, 0, 0, 0, 0x80],
])

test "a series, read by hand" {
  expect decompress<u64>(sample) == [5.1, 5.3, -0.0, 5.2, 5.3].map(value => value.bits())
  [block] = inspect(sample).blocks else panic("one block")
  expect block
    == BlockReport { method: :series(1), count: 5, bits_per_value: 2, exception_count: 1, size: 33 }
  expect "{block}"
    == "5 floats in 33 bytes: a series of integers times 1e-1, 2 bits each, 1 exception"
}

test "version 1 has no series, even one that's cut short" {
  var bytes = copy sample
  bytes[2] = 1
  for size in 6..=bytes.size {
    expect inspect(bytes[..size]) fails :bad_block(0)
    expect decompress<F64>(bytes[..size]) fails :bad_block(0)
  }
}

test "a series that's impossible or cut short is refused" {
  // The places at both ends, the width, the base, the least step and the padding.
  for (at, byte) in [(6, 23), (6, 233), (7, 53), (15, 1), (23, 0), (23, 0xfe), (25, 0b110)] {
    var bytes = copy sample
    bytes[at] = u8(byte)
    expect decompress<F64>(bytes) fails :bad_block(0)
  }

  for size in 0..sample.size { expect inspect(sample[..size]) fails :truncated }
}

const most = 999_999_999_999_999

// Some F64s with no places, whose codes take no bits.
fn even_steps(count: u8, base: Int, step: Int) -> List<u8> {
  var bytes: List<u8> = ['F', 'P', 2, 8, count, 3, 0, 0]
  bytes.put_le64(u64.wrap(base))
  bytes.put_le64(u64.wrap(step))
  bytes + [0, 0]
}

test "a series may climb or fall to 15 digits, but not to 16" {
  sign = each(1, -1)
  expect decompress<F64>(even_steps(3, sign * (most - 2), sign))[2] == F64(sign * most)
  expect decompress<F64>(even_steps(4, sign * (most - 2), sign)) fails :bad_block(0)
  expect inspect(even_steps(4, sign * (most - 2), sign)) fails :bad_block(0)

  // An exception in its place doesn't help.
  var bytes = even_steps(2, sign * most, sign)
  bytes[24] = 1
  expect inspect(bytes + [1, 0, 0, 0, 0, 0, 0, 0, 0, 0]) fails :bad_block(0)
}

test "a step may span all the integers, and no more, even if it's never taken" {
  sign = each(1, -1)
  expect decompress<F64>(even_steps(2, -sign * most, sign * 2 * most))[1] == F64(sign * most)
  expect inspect(even_steps(1, 0, sign * 2 * most)) succeeds
  expect inspect(even_steps(1, 0, sign * (2 * most + 1))) fails :bad_block(0)
  expect inspect(even_steps(1, sign * (most + 1), 0)) fails :bad_block(0)
}

test "a series of F32s, written by hand" {
  // 2 places, 3 bits, a base of 900,005 and a least step of -7. The exception at each end makes a
  // step of zero, whose code is 7.
  var values = List.filled_by(32, i => F32(F64(900_012 - 7 * i) / 100.0))
  (values[0], values[31]) = (F32.infinity(), F32.nan())
  expect compress(values).bytes == concat([
    ['F', 'P', 2, 4, 32],
    [3, 2, 3, 0xa5, 0xbb, 0x0d, 0, 0, 0, 0, 0, 0xf9, 0xff, 0xff, 0xff, 0xff, 0xff, 0xff, 0xff],
    [0b00_111_000, 0, 0, 0, 0, 0, 0, 0, 0, 0, 0, 0b111_000_00],
    [2, 0, 0, 0, 0, 0, 0x80, 0x7f, 31, 0, 0, 0, 0xc0, 0x7f],
  ])
}

test "a clock takes no bits, and each block starts afresh" {
  full = BlockReport {
    method: :series(2),
    count: 1024,
    bits_per_value: 0,
    exception_count: 0,
    size: 21,
  }

  expect round_trip(clock(1024)) == [full]
  expect round_trip(clock(2049)) == [
    full,
    full,
    BlockReport { method: :raw, count: 1, bits_per_value: 64, exception_count: 0, size: 11 },
  ]
}

test "a meter takes the bits that its steps vary by, in either direction" {
  expected = BlockReport {
    method: :series(3),
    count: 1024,
    bits_per_value: 3,
    exception_count: 0,
    size: 405,
  }

  expect round_trip(meter(1024)) == [expected]
  expect round_trip(meter(1024).reversed()) == [expected]
}

test "a meter that was stored as decimals is still read, and reported as it was" {
  bytes = meter_in_version_1()
  expect bytes.size == 2323 and decompress<F64>(bytes) == meter(1024)
  expect lines(inspect(bytes).blocks)
    == ["1,024 floats in 2317 bytes: integers times 1e-3, 18 bits each, 0 exceptions"]
}

fn summary(values: [F64]) -> List<(floatpack.Method, Int, Int)> {
  round_trip(values).map(each => (each.method, each.bits_per_value, Int(each.exception_count)))
}

test "among series the fewest places win, and they needn't be decimal's" {
  expect summary(List.filled_by(1024, i => F64(7000 * i))) == [(:series(-3), 0, 0)]

  // Decimal would count thousands, and list the 20 floats that need a place as exceptions.
  values = List.filled_by(1024, i => F64(10_000 * i + Int(i % 50 == 49)) / 10.0)
  expect summary(values) == [(:series(1), 2, 0)]
}

test "a series can run from the lowest integers to the highest" {
  values = List.filled_by(60, i => F64(-most + i * (2 * most / 59)))
  expect summary(values) == [(:series(0), 0, 0)]
  expect summary(values.reversed()) == [(:series(0), 0, 0)]
}

test "a float of 16 digits is an exception, even where a step could reach it" {
  values = List.filled_by(1024, i => F64(most - 1021 + i))
  expect summary(values) == [(:series(0), 1, 2)]
}
