import floatpack { BlockReport, decompress, inspect }

// 1 place, 2 bits, a base of 50 and a least step of -1. The codes are 1, 3, 1, 0 and 2, so the
// integers are 51, 53, 53, 52 and 53. -0.0 is at position 2.
const sample: List<u8> = concat([
  ['F', 'P', 2, 8, 5],
  [3, 1, 2, 50, 0, 0, 0, 0, 0, 0, 0, 0xff, 0xff, 0xff, 0xff, 0xff, 0xff, 0xff, 0xff],
  [0b00_01_11_01, 0b10],
  [1, 0, 2, 0, 0, 0, 0, 0, 0, 0, 0, 0x80],
])

test "a series, read by hand" {
  expect decompress<u64>(sample) == [5.1, 5.3, -0.0, 5.2, 5.3].map(value => value.bits())
  [block] = inspect(sample).blocks else panic("one block")
  expect block
    == BlockReport { method: :series(1), count: 5, bits_per_value: 2, exception_count: 1, size: 33 }
  expect "{block}"
    == "5 floats in 33 bytes: a series of integers times 1e-1, 2 bits each, 1 exception"
}

test "version 1 has no series, even one that's cut short" {
  var bytes = copy sample
  bytes[2] = 1
  for size in 6..=bytes.size {
    expect inspect(bytes[..size]) fails :bad_block(0)
    expect decompress<F64>(bytes[..size]) fails :bad_block(0)
  }
}

test "a series that's impossible or cut short is refused" {
  // The places at both ends, the width, the base, the least step and the padding.
  for (at, byte) in [(6, 23), (6, 233), (7, 53), (15, 1), (23, 0), (23, 0xfe), (25, 0b110)] {
    var bytes = copy sample
    bytes[at] = u8(byte)
    expect decompress<F64>(bytes) fails :bad_block(0)
  }

  for size in 0..sample.size { expect inspect(sample[..size]) fails :truncated }
}

const most = 999_999_999_999_999

// Some F64s with no places, whose codes take no bits.
fn even_steps(count: u8, base: Int, step: Int) -> List<u8> {
  var bytes: List<u8> = ['F', 'P', 2, 8, count, 3, 0, 0]
  bytes.put_le64(u64.wrap(base))
  bytes.put_le64(u64.wrap(step))
  bytes + [0, 0]
}

test "a series may climb or fall to 15 digits, but not to 16" {
  sign = each(1, -1)
  expect decompress<F64>(even_steps(3, sign * (most - 2), sign))[2] == F64(sign * most)
  expect decompress<F64>(even_steps(4, sign * (most - 2), sign)) fails :bad_block(0)
  expect inspect(even_steps(4, sign * (most - 2), sign)) fails :bad_block(0)

  // An exception in its place doesn't help.
  var bytes = even_steps(2, sign * most, sign)
  bytes[24] = 1
  expect inspect(bytes + [1, 0, 0, 0, 0, 0, 0, 0, 0, 0]) fails :bad_block(0)
}

test "a step may span all the integers, and no more, even if it's never taken" {
  sign = each(1, -1)
  expect decompress<F64>(even_steps(2, -sign * most, sign * 2 * most))[1] == F64(sign * most)
  expect inspect(even_steps(1, 0, sign * 2 * most)) succeeds
  expect inspect(even_steps(1, 0, sign * (2 * most + 1))) fails :bad_block(0)
  expect inspect(even_steps(1, sign * (most + 1), 0)) fails :bad_block(0)
}
