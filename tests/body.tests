// The rules for exceptions and padding, which every method's body shares.

import floatpack { decompress, inspect }
import ./decimal { decimal_sample }
import ./dictionary { dictionary_sample }

// Three raw F32s of zero, with an exception at each of these positions whose pattern counts from 1.
fn with_exceptions_at(positions: [u8]) -> List<u8> {
  var bytes = concat([['F', 'P', 1, 4, 3, 0], [u8(0); 12], [u8(positions.size), 0]])
  for i, position in positions { bytes.extend([position, 0, u8(i + 1), 0, 0, 0]) }
  bytes
}

test "exceptions may come in any order, but two at one position are refused" {
  expect decompress<u32>(with_exceptions_at([0, 2])) == [1, 0, 2]
  expect decompress<u32>(with_exceptions_at([2, 0, 1])) == [2, 3, 1]

  expect decompress<u32>(with_exceptions_at([1, 1])) fails :bad_block(0)
  expect inspect(with_exceptions_at([1, 1])) fails :bad_block(0)
  expect inspect(with_exceptions_at([2, 0, 2])) fails :bad_block(0)
}

test "padding that isn't zero is refused" {
  // The codes end halfway through byte 17 of one sample, and after one bit of byte 16 of the other.
  for (sample, at, used) in [(decimal_sample, 17, 4), (dictionary_sample, 16, 1)] {
    for bit in 0..8 {
      var bytes = copy sample
      bytes[at] ^= u8(1) << bit
      if bit < used {
        expect inspect(bytes) succeeds
      } else {
        expect inspect(bytes) fails :bad_block(0)
        expect decompress<u64>(bytes) fails :bad_block(0)
      }
    }
  }
}
