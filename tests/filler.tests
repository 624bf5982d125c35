import floatpack { BlockReport, Filler, compress, decompress, inspect }
import ./calls { lines, round_trip }
import ./columns { meter, temperatures }

// Ten F32s, of which those at 0, 3, 4 and 9 are -9999. The others are a series with 1 place, 0
// bits, a base of 5 and a step of 2, whose fourth is replaced by an infinity.
const sample: List<u8> = concat([
  ['F', 'P', 2, 4, 10],
  [4, 0x00, 0x3c, 0x1c, 0xc6, 0b0001_1001, 0b10],
  [3, 1, 0, 5, 0, 0, 0, 0, 0, 0, 0, 2, 0, 0, 0, 0, 0, 0, 0],
  [1, 0, 3, 0, 0, 0, 0x80, 0x7f],
])

test "a filler makes no step and takes no position, read by hand" {
  gap = F32(-9999.0)
  expect decompress<F32>(sample) == [gap, 0.5, 0.7, gap, gap, 0.9, F32.infinity(), 1.3, 1.5, gap]
  [block] = inspect(sample).blocks else panic("one block")
  expect block == BlockReport {
    method: :series(1),
    count: 10,
    bits_per_value: 0,
    exception_count: 1,
    size: 34,
    filler: Filler { pattern: 0xc61c_3c00, precision: :single, count: 4 },
  }

  expect "{block}"
    == "10 floats in 34 bytes: a series of integers times 1e-1, 0 bits each, "
      + "1 exception, filler -9999 for 4 floats"
}

test "version 1 has no filler, even one that's cut short" {
  var bytes = copy sample
  bytes[2] = 1
  for size in 6..=bytes.size {
    expect inspect(bytes[..size]) fails :bad_block(0)
    expect decompress<F32>(bytes[..size]) fails :bad_block(0)
  }
}

test "a filler that's impossible or cut short is refused" {
  // A first byte that's unknown, a mark in the padding, a second filler, more exceptions than other
  // floats, and a position past the last of those.
  for (at, byte) in [(5, 5), (11, 0b110), (12, 4), (31, 7), (33, 6)] {
    var bytes = copy sample
    bytes[at] = u8(byte)
    expect decompress<F32>(bytes) fails :bad_block(0)
    expect inspect(bytes) fails :bad_block(0)
  }

  for size in 0..sample.size { expect inspect(sample[..size]) fails :truncated }
}

test "a filler may mark every float, or none" {
  start: List<u8> = ['F', 'P', 2, 4, 1, 4, 7, 0, 0, 0]
  expect decompress<u32>(start + [1, 0, 0, 0]) == [7]
  expect decompress<u32>(start + [0, 0, 9, 0, 0, 0, 0, 0]) == [9]
}

test "a filler that's a NaN is refused by a type that would change it" {
  var bytes = copy sample
  (bytes[8], bytes[9], bytes[10]) = (0xc0, 0x7f, 0b0001_1100)
  expect decompress<u32>(bytes)[2] == 0x7fc0_3c00
  expect decompress<F32>(bytes) fails :nan_would_change(2)
}

fn printed<T: floatpack.Value>(value: T) -> Text {
  "{Filler { pattern: value.pattern(), precision: T.precision, count: 1 }}"
}

test "a filler prints as a float of its own precision" {
  expect printed(F32(-999.9)) == "filler -999.9 for 1 float"
  expect printed(3.141592653589793) == "filler 3.141592653589793 for 1 float"
  expect printed(u64(0xfff0_0000_0000_07a2)) == "filler NaN for 1 float"
  expect printed(-F32.infinity()) == "filler -Infinity for 1 float"
  expect printed(0.0) == "filler 0 for 1 float"
  expect printed(-0.0) == "filler -0 for 1 float"
  expect printed(F32(-0.0)) == "filler -0 for 1 float"
}

const nan: u64 = 0x7ff8_0000_0000_0000

fn with_gaps<T: Plain + Copy>(values: [T], gap: T, period: Int) -> List<T> {
  List.filled_by(values.size, i => if i % period == 0 { gap } else { values[i] })
}

test "temperatures that jump about have the bytes and the line that version 1 gave them" {
  // 1 place, 6 bits and a base of 200.
  var bytes: List<u8> = ['F', 'P', 1, 8, 0x80, 8, 1, 1, 6, 200, 0, 0, 0, 0, 0, 0, 0]
  for i in 0..1024 by 4 {
    codes = [0, 1, 2, 3].sum(k => (37 * (i + k) % 64) << (6 * k))
    bytes.extend(u32(codes).le_bytes()[..3])
  }

  expect compress(temperatures(1024)).bytes == bytes + [0, 0]
  expect lines(round_trip(temperatures(1024)))
    == ["1,024 floats in 781 bytes: integers times 1e-1, 6 bits each, 0 exceptions"]
}

test "NaNs among temperatures are the filler" {
  values = with_gaps(temperatures(1024), F64.nan(), 3)
  expect round_trip(values)[0].filler == Filler { pattern: nan, precision: :double, count: 342 }
  expect lines(round_trip(values)) == [
    "1,024 floats in 662 bytes: integers times 1e-1, 6 bits each, 0 exceptions, "
      + "filler NaN for 342 floats",
  ]
}

test "a few -9999s are the filler, and widen nothing" {
  values = with_gaps(temperatures(1024).map(value => F32(value)), F32(-9999.0), 100)
  expect lines(round_trip(values)) == [
    "1,024 floats in 906 bytes: integers times 1e-1, 6 bits each, 0 exceptions, "
      + "filler -9999 for 11 floats",
  ]
}

test "infinities in a series of F32s are the filler, and a block of one float is raw" {
  values = with_gaps(List.filled_by(1025, i => F32(1000.0 + F64(i) / 4.0)), F32.infinity(), 100)
  expect compress(values).bytes.size == 801
  expect lines(round_trip(values)) == [
    "1,024 floats in 788 bytes: a series of integers times 1e-2, 5 bits each, 0 exceptions, "
      + "filler Infinity for 11 floats",
    "1 float in 7 bytes: raw, 32 bits each, 0 exceptions",
  ]
}

fn meter_with_gaps() -> List<u64> {
  var patterns = with_gaps(meter(1024).map(value => value.bits()), nan, 10)
  (patterns[7], patterns[501]) = ((-0.0).bits(), nan + 1)
  patterns
}

test "a filler stands only for its own pattern, and other odd floats are exceptions" {
  expect round_trip(meter_with_gaps()) == [
    BlockReport {
      method: :series(3),
      count: 1024,
      bits_per_value: 10,
      exception_count: 2,
      size: 1330,
      filler: Filler { pattern: nan, precision: :double, count: 103 },
    },
  ]

  expect decompress<F64>(compress(meter_with_gaps()).bytes) fails :nan_would_change(501)
}

test "bytes with a filler and a series are a later version, and can't be cut or added to" {
  bytes = compress(meter_with_gaps()).bytes
  expect bytes.starts_with(['F', 'P', 2])
  for size in 0..bytes.size {
    expect decompress<u64>(bytes[..size]) fails :truncated
    expect inspect(bytes[..size]) fails :truncated
  }

  expect decompress<u64>(bytes + [0]) fails :trailing_bytes
  expect inspect(bytes + [0]) fails :trailing_bytes
}

test "one float over and over is the filler, unless a method takes less" {
  pies = List.filled(1024, 3.141592653589793)
  expect compress(pies).bytes == concat([
    ['F', 'P', 2, 8, 0x80, 8],
    [4, 0x18, 0x2d, 0x44, 0x54, 0xfb, 0x21, 0x09, 0x40],
    [u8(0xff); 128],
    [0, 0, 0],
  ])

  expect lines(round_trip(pies)) == [
    "1,024 floats in 140 bytes: raw, 64 bits each, 0 exceptions, "
      + "filler 3.141592653589793 for 1,024 floats",
  ]

  expect compress(List.filled(1024, nan)).bytes
    == ['F', 'P', 1, 8, 0x80, 8, 2, 0, 0, 48, 0xf8, 0x7f, 0, 0]
}

test "one block with a filler makes the array version 2, wherever it is" {
  (plain, filled) = (temperatures(1024), with_gaps(temperatures(1024), F64.nan(), 3))
  expect compress(plain + plain).bytes[2] == 1
  for values in [filled + plain, plain + filled] {
    expect compress(values).bytes[2] == 2 and round_trip(values).size == 2
  }
}
