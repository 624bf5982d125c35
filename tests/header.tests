import floatpack { compress, decompress, inspect }
import ./calls { round_trip }
import ./columns { noise }
import ./decimal { decimal_sample }

test "an impossible header is refused" {
  expect inspect("hello") fails :unknown_format
  expect inspect("he") fails :truncated
  expect inspect(['F', 'P', 0, 8, 0]) fails :unknown_format
  expect inspect(['F', 'P', 3, 8, 0]) fails :unknown_format
  expect inspect(['F', 'P', 1, 2, 0]) fails :unknown_format
  expect inspect(concat([['F', 'P', 1, 8], [u8(0xff); 10]])) fails :unknown_format
  expect inspect(['F', 'P', 1, 8, 1, 9]) fails :bad_block(0)
}

test "the version is checked at once, and the precision only once the header is whole" {
  expect decompress<F64>([70, 80, 3]) fails :unknown_format
  expect decompress<F64>([70, 80, 1, 4]) fails :truncated
  expect decompress<F64>([70, 80, 1, 4, 1]) fails :wrong_precision(:single)
  expect inspect([70, 80, 1, 4, 1]) fails :truncated
}

test "a count in more bytes than it needs is refused" {
  expect inspect(['F', 'P', 1, 8, 0x80, 0]) fails :unknown_format
  expect decompress<F64>(concat([
    ['F', 'P', 1, 8, 0x84, 0],
    decimal_sample[5..],
  ])) fails :unknown_format

  // 128 needs both of its bytes, though the first holds only zeros.
  expect compress(noise(128)).bytes.starts_with(['F', 'P', 1, 8, 0x80, 1])
  _ = round_trip(noise(128))
}

test "a count that the bytes can't back up allocates nothing" {
  expect decompress<F64>(concat([['F', 'P', 1, 8], [u8(0xff); 7], [0x7f]])) fails :truncated
}
