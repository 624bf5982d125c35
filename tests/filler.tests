import floatpack { BlockReport, Filler, decompress, inspect }

// Ten F32s, of which those at 0, 3, 4 and 9 are -9999. The others are a series with 1 place, 0
// bits, a base of 5 and a step of 2, whose fourth is replaced by an infinity.
const sample: List<u8> = concat([
  ['F', 'P', 2, 4, 10],
  [4, 0x00, 0x3c, 0x1c, 0xc6, 0b0001_1001, 0b10],
  [3, 1, 0, 5, 0, 0, 0, 0, 0, 0, 0, 2, 0, 0, 0, 0, 0, 0, 0],
  [1, 0, 3, 0, 0, 0, 0x80, 0x7f],
])

test "a filler makes no step and takes no position, read by hand" {
  gap = F32(-9999.0)
  expect decompress<F32>(sample) == [gap, 0.5, 0.7, gap, gap, 0.9, F32.infinity(), 1.3, 1.5, gap]
  [block] = inspect(sample).blocks else panic("one block")
  expect block == BlockReport {
    method: :series(1),
    count: 10,
    bits_per_value: 0,
    exception_count: 1,
    size: 34,
    filler: Filler { pattern: 0xc61c_3c00, precision: :single, count: 4 },
  }

  expect "{block}"
    == "10 floats in 34 bytes: a series of integers times 1e-1, 0 bits each, "
      + "1 exception, filler -9999 for 4 floats"
}

test "version 1 has no filler, even one that's cut short" {
  var bytes = copy sample
  bytes[2] = 1
  for size in 6..=bytes.size {
    expect inspect(bytes[..size]) fails :bad_block(0)
    expect decompress<F32>(bytes[..size]) fails :bad_block(0)
  }
}

test "a filler that's impossible or cut short is refused" {
  // A first byte that's unknown, a mark in the padding, a second filler, more exceptions than other
  // floats, and a position past the last of those.
  for (at, byte) in [(5, 5), (11, 0b110), (12, 4), (31, 7), (33, 6)] {
    var bytes = copy sample
    bytes[at] = u8(byte)
    expect decompress<F32>(bytes) fails :bad_block(0)
    expect inspect(bytes) fails :bad_block(0)
  }

  for size in 0..sample.size { expect inspect(sample[..size]) fails :truncated }
}

test "a filler may mark every float, or none" {
  start: List<u8> = ['F', 'P', 2, 4, 1, 4, 7, 0, 0, 0]
  expect decompress<u32>(start + [1, 0, 0, 0]) == [7]
  expect decompress<u32>(start + [0, 0, 9, 0, 0, 0, 0, 0]) == [9]
}

test "a filler that's a NaN is refused by a type that would change it" {
  var bytes = copy sample
  (bytes[8], bytes[9], bytes[10]) = (0xc0, 0x7f, 0b0001_1100)
  expect decompress<u32>(bytes)[2] == 0x7fc0_3c00
  expect decompress<F32>(bytes) fails :nan_would_change(2)
}

fn printed<T: floatpack.Value>(value: T) -> Text {
  "{Filler { pattern: value.pattern(), precision: T.precision, count: 1 }}"
}

test "a filler prints as a float of its own precision" {
  expect printed(F32(-999.9)) == "filler -999.9 for 1 float"
  expect printed(3.141592653589793) == "filler 3.141592653589793 for 1 float"
  expect printed(u64(0xfff0_0000_0000_07a2)) == "filler NaN for 1 float"
  expect printed(-F32.infinity()) == "filler -Infinity for 1 float"
  expect printed(0.0) == "filler 0 for 1 float"
  expect printed(-0.0) == "filler -0 for 1 float"
  expect printed(F32(-0.0)) == "filler -0 for 1 float"
}
