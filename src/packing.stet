// Packs numbers of one width into bytes, lowest bit first, and pads the last byte with zeros.

must not panic

pub type Width = Int where 0 <= it <= 64

// Returns how many bytes `count` numbers take.
pub fn size(count: Size, width: Width) -> Int { (count * width + 7) / 8 }

// Returns the largest number that fits in `width` bits.
pub inline fn mask(width: Width) -> u64 {
  if width == 64 { u64.max_value() } else { (u64(1) << width) - 1 }
}

pub spec fn all_fit(numbers: [u64], width: Width) -> Bool {
  every number in numbers { number <= mask(width) }
}

// Appends the numbers.
pub fn pack(numbers: [u64], width: Width, edit out: List<u8>) {
  proved require all_fit(numbers, width)  // A wider one would spoil its neighbor.

  claim out.size == old out.size + size(numbers.size, width)

  var word = u64(0), used = 0
  for done, number in numbers {
    invariant 0 <= used < 64 and 8 * (out.size - old out.size) + used == done * width

    word |= number <<% used
    used += width
    if used >= 64 {
      out.put_le64(word)
      used -= 64
      word = if used == 0 { 0 } else { number >> (width - used) }
    }
  }

  out.extend(word.le_bytes()[..(used + 7) / 8])
}

pub fn unpack(bytes: [u8], count: Size, width: Width) -> List<u64> {
  require bytes.size == size(count, width)

  claim result.size == count and all_fit(result, width)

  List.filled_by(count, i => {
    (at, shift) = (i * width / 8, i * width % 8)
    var number = bytes[at..].load_le64_padded() >> shift
    if shift + width > 64 { number |= u64(bytes[at + 8]) <<% (64 - shift) }
    number & mask(width)
  })
}
