import random

fn packed(numbers: [u64], width: Width) -> List<u8> {
  var bytes = List<u8>()
  pack(numbers, width, edit bytes)
  bytes
}

// A round trip would pass if pack and unpack shared a mistake, so this sets one bit at a time.
fn packed_slowly(numbers: [u64], width: Width) -> List<u8> {
  var bytes = List<u8>(), position = 0
  for number in numbers {
    for bit in 0..width {
      if position % 8 == 0 { bytes.push(0) }
      bytes[position / 8] |= u8((number >> bit) & 1) << (position % 8)
      position += 1
    }
  }

  bytes
}

test "numbers are packed lowest bit first" {
  expect packed([5, 0, 7], 3) == [0b11_000_101, 0b1]
  expect packed([0, 0, 0], 0) == []
  expect packed([], 64) == []
}

test "packing leaves the bytes before it alone" {
  var bytes: List<u8> = [9, 9]
  pack([1, 2], 4, edit bytes)
  expect bytes == [9, 9, 0x21]
}

test "every width packs as the slow version does, and unpacks again" {
  var rng = random.new(1)
  for width in 0..=64 {
    for count in [1, 7, 8, 9, 65, 1024] {
      noise = List.filled_by(count, _ => rng.next() & mask(width))
      for numbers in [noise, List.filled(count, mask(width))] {
        bytes = packed(numbers, width)
        expect bytes == packed_slowly(numbers, width)
        expect unpack(bytes, count, width) == numbers
      }
    }
  }
}
