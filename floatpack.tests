import random

const negative_zero: u64 = 0x8000_0000_0000_0000

// Both zeros, the infinities, the ends of the range, and quiet and signaling NaNs of both signs.
const odd_doubles: List<u64> = [
  0,
  negative_zero,
  0x7ff0_0000_0000_0000,
  0xfff0_0000_0000_0000,
  1,
  0x7fef_ffff_ffff_ffff,
  0x7ff8_0000_0000_0000,
  0xfff8_0000_0000_0000,
  0x7ff0_0000_0000_07a2,
  0xffff_ffff_ffff_ffff,
]

const odd_singles: List<u32> = [
  0, 0x8000_0000, 0x7f80_0000, 0xff80_0000, 1, 0x7f7f_ffff,
  0x7fc0_0000, 0xffc0_0000, 0x7f80_07a2, 0xffff_ffff,
]

fn noise(count: Size) -> List<u64> {
  var rng = random.new(1)
  List.filled_by(count, _ => rng.next())
}

// Checks all that should be true of any input, and returns the blocks' reports.
fn round_trip<T: Value>(values: [T]) -> List<BlockReport> {
  Compressed { bytes, report } = compress(values)
  expect decompress<T>(bytes).map(value => value.pattern()) == values.map(value => value.pattern())
  expect inspect(bytes) == report
  expect report.blocks.sum(each => each.count) == values.size

  header_size = if values.size < 128 { 5 } else if values.size < 16_384 { 6 } else { 7 }
  expect bytes.size == header_size + report.blocks.sum(each => each.size)
  report.blocks
}

test "a raw block, worked by hand" {
  expect compress([F32(1.0)]).bytes == ['F', 'P', 1, 4, 1, 0, 0x00, 0x00, 0x80, 0x3f]
  expect compress(List<F64>()).bytes == ['F', 'P', 1, 8, 0]
}

test "any floats come back" (doubles: List<F64>, singles: List<F32>) {
  _ = round_trip(doubles)
  _ = round_trip(singles)
}

test "any bit patterns come back" (doubles: List<u64>, singles: List<u32>) {
  _ = round_trip(doubles)
  _ = round_trip(singles)
}

test "zeros, infinities and NaNs keep their bits" {
  _ = round_trip(odd_doubles)
  _ = round_trip(odd_singles)
  _ = round_trip(odd_doubles.map(bits => F64.from_bits(bits)))
  _ = round_trip(odd_singles.map(bits => F32.from_bits(bits)))
}

test "floats are cut into blocks of 1,024" {
  expect round_trip(noise(0)) == []
  expect round_trip(noise(1023)).map(each => each.count) == [1023]
  expect round_trip(noise(1024)).map(each => each.count) == [1024]
  expect round_trip(noise(2049)).map(each => each.count) == [1024, 1024, 1]
}

test "floats and their bit patterns have the same bytes" {
  bytes = compress([2.5, -0.0]).bytes
  expect decompress<u64>(bytes) == [0x4004_0000_0000_0000, negative_zero]
  expect compress(decompress<u64>(bytes)).bytes == bytes
}

test "a type that would change a float is refused" {
  expect decompress<F32>(compress([0.1]).bytes) fails :wrong_precision(:double)
  expect decompress<u64>(compress([F32(0.1)]).bytes) fails :wrong_precision(:single)

  late_nans = List.filled(1024, u64(0)) + odd_doubles
  expect decompress<F64>(compress(late_nans).bytes) fails :nan_would_change(1031)
  expect decompress<F32>(compress(odd_singles).bytes) fails :nan_would_change(7)
}

test "bytes that are cut short anywhere, or go on too long, are refused" {
  bytes = compress(odd_doubles).bytes
  for size in 0..bytes.size { expect decompress<u64>(bytes[..size]) fails :truncated }
  expect decompress<u64>(bytes + [0]) fails :trailing_bytes
}

test "an impossible header is refused" {
  expect inspect("hello") fails :unknown_format
  expect inspect(['F', 'P', 2, 8, 0]) fails :unknown_format
  expect inspect(['F', 'P', 1, 2, 0]) fails :unknown_format
  expect inspect(concat([['F', 'P', 1, 8], [u8(0xff); 10]])) fails :unknown_format
  expect inspect(['F', 'P', 1, 8, 1, 9]) fails :bad_block(0)
}

test "a count that the bytes can't back up allocates nothing" {
  expect decompress<F64>(concat([['F', 'P', 1, 8], [u8(0xff); 7], [0x7f]])) fails :truncated
}
