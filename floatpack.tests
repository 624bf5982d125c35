// What's true of the calls whichever method a block takes. tests/ has a file for each other topic.

import ./tests/calls { round_trip }
import ./tests/columns { negative_zero, noise, odd_doubles, odd_singles, temperatures }

test "a raw block, worked by hand" {
  expect compress([F32(1.0)]).bytes == ['F', 'P', 1, 4, 1, 0, 0x00, 0x00, 0x80, 0x3f, 0, 0]
  expect compress(List<F64>()).bytes == ['F', 'P', 1, 8, 0]
}

test "two blocks of F32s, worked by hand" {
  // The count is 1,025. The first block has one prefix, no suffix, 16 zeros and two exceptions,
  // which are at positions 1 and 1,023. The second is raw.
  bytes = concat([
    ['F', 'P', 1, 4, 0x81, 0x08],
    [2, 0, 0, 16, 0xc0, 0xff],
    [2, 0, 1, 0, 0, 0, 0x80, 0x3f, 0xff, 0x03, 0, 0, 0, 0x80],
    [0, 0xdb, 0x0f, 0x49, 0x40, 0, 0],
  ])

  var patterns = List.filled(1025, u32(0xffc0_0000))
  (patterns[1], patterns[1023], patterns[1024]) = (0x3f80_0000, 0x8000_0000, 0x4049_0fdb)
  expect compress(patterns).bytes == bytes
  expect round_trip(patterns).map(each => each.method) == [:dictionary(16), :raw]
}

test "noise is stored raw, and grows by three bytes a block" {
  expect round_trip(noise(2048)).all(each => each.method == :raw and each.size == 8192 + 3)
}

test "any floats come back" (wide: List<F64>, narrow: List<F32>) {
  _ = round_trip(wide)
  _ = round_trip(narrow)
}

test "any bit patterns come back" (wide: List<u64>, narrow: List<u32>) {
  _ = round_trip(wide)
  _ = round_trip(narrow)
}

test "zeros, infinities and NaNs keep their bits" {
  _ = round_trip(odd_doubles)
  _ = round_trip(odd_singles)
  _ = round_trip(odd_doubles.map(bits => F64.from_bits(bits)))
  _ = round_trip(odd_singles.map(bits => F32.from_bits(bits)))
}

test "floats are cut into blocks of 1,024" {
  expect round_trip(noise(0)) == []
  expect round_trip(noise(1023)).map(each => each.count) == [1023]
  expect round_trip(noise(1024)).map(each => each.count) == [1024]
  expect round_trip(noise(2049)).map(each => each.count) == [1024, 1024, 1]
}

test "floats and their bit patterns have the same bytes" {
  bytes = compress([2.5, -0.0]).bytes
  expect decompress<u64>(bytes) == [0x4004_0000_0000_0000, negative_zero]
  expect compress(decompress<u64>(bytes)).bytes == bytes
}

test "a type that would change a float is refused" {
  expect decompress<F32>(compress([0.1]).bytes) fails :wrong_precision(:double)
  expect decompress<u64>(compress([F32(0.1)]).bytes) fails :wrong_precision(:single)

  late_nans = List.filled(1024, u64(0)) + odd_doubles
  expect decompress<F64>(compress(late_nans).bytes) fails :nan_would_change(1031)
  expect decompress<F32>(compress(odd_singles).bytes) fails :nan_would_change(7)
}

test "bytes that are cut short anywhere, or go on too long, are refused" {
  bytes = compress(odd_doubles).bytes
  for size in 0..bytes.size { expect decompress<u64>(bytes[..size]) fails :truncated }
  expect decompress<u64>(bytes + [0]) fails :trailing_bytes
  expect inspect(bytes + [0]) fails :trailing_bytes
}

test "a NaN that would change is refused before a later block that's cut short" {
  var patterns = temperatures(2048).map(value => value.bits())
  patterns[1000] = 0xfff8_0000_0000_0000
  bytes = compress(patterns).bytes
  expect bytes.size == 1578

  cut = bytes[..bytes.size - 1]
  expect decompress<F64>(cut) fails :nan_would_change(1000)
  expect decompress<u64>(cut) fails :truncated
  expect inspect(cut) fails :truncated
  expect append(cut, [20.0]) fails :truncated
}

test "a failure names the block that's damaged" {
  // No version has a method 5, and version 1 doesn't have the series, which is method 3.
  (version, method) = each((1, 5), (2, 5), (1, 3))
  var bytes = compress(noise(2048)).bytes
  (bytes[2], bytes[6 + 8195]) = (u8(version), u8(method))
  expect inspect(bytes) fails :bad_block(1)
}

test "reports and failures print in words" {
  expect "{round_trip(noise(1))[0]}" == "1 float in 11 bytes: raw, 64 bits each, 0 exceptions"
  expect "{Error.unknown_format}"
    == "these bytes aren't compressed floats, or are from a later version"
  expect "{Error.truncated}" == "the compressed floats are cut short"
  expect "{Error.trailing_bytes}" == "there's more data after the last block"
  expect "{Error.bad_block(1)}" == "block 1 is damaged"
  expect "{Error.wrong_precision(:single)}" == "these floats have 32 bits, so ask for such a type"
  expect "{Error.nan_would_change(7)}" == "float 7 is a NaN that only a u64 or a u32 can keep"
}
