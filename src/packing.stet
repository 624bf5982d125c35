// Packs numbers of one width into bytes, lowest bit first, and pads the last byte with zeros.

must not panic

part proofs/packing

pub type Width = Int where 0 <= it <= 64

// Returns how many bytes `count` numbers take.
pub fn size(count: Size, width: Width) -> Int { (count * width + 7) / 8 }

// Returns the largest number that fits in `width` bits.
pub inline fn mask(width: Width) -> u64 {
  if width == 64 { u64.max_value() } else { (u64(1) << width) - 1 }
}

pub spec fn all_fit(numbers: [u64], width: Width) -> Bool {
  every number in numbers { number <= mask(width) }
}

spec fn bit_at(bytes: [u8], position: Int) -> Bool {
  0 <= position < 8 * bytes.size and has_bit(bytes[position / 8], position % 8)
}

// Whether the bytes have these numbers in them, one after the other.
pub spec fn holds(bytes: [u8], numbers: [u64], width: Width) -> Bool {
  all_fit(numbers, width) and every i in 0..numbers.size {
    every k in 0..width { has_bit(numbers[i], k) == bit_at(bytes, i * width + k) }
  }
}

pub spec fn has_zeros_from(bytes: [u8], position: Int) -> Bool {
  every at in position..8 * bytes.size { not bit_at(bytes, at) }
}

// Appends the numbers.
pub fn pack(numbers: [u64], width: Width, edit out: List<u8>) {
  proved require all_fit(numbers, width)  // A wider one would spoil its neighbor.

  claim out.size == old out.size + size(numbers.size, width) and out.starts_with(old out)
  claim holds(out[old out.size..], numbers, width)
  claim has_zeros_from(out[old out.size..], numbers.size * width)

  var word = u64(0), used = 0
  spec start = out.size
  for done, number in numbers {
    invariant 0 <= used < 64 and 8 * (out.size - start) + used == done * width
    invariant word <= mask(used) and out.starts_with(old out)
    invariant every i in 0..done {
      every k in 0..width {
        has_bit(numbers[i], k) == written_bit(out, word, 8 * start + i * width + k)
      }
    }

    put(number, width, edit out, edit word, edit used)
  }

  flush(edit out, word, used)
}

// Adds a number to the `used` bits that are waiting in `word`, and writes the word if that fills
// it.
inline fn put(number: u64, width: Width, edit out: List<u8>, edit word: u64, edit used: Int) {
  proved require 0 <= used < 64, word <= mask(used), number <= mask(width)

  spec end = 8 * old out.size + old used
  claim 0 <= used < 64 and word <= mask(used) and 8 * out.size + used == end + width
  claim out.starts_with(old out)
  claim every at in 0..end {
    written_bit(out, word, at) == written_bit(old out, old word, at)
  }

  claim every k in 0..width { written_bit(out, word, end + k) == has_bit(number, k) }

  proof adding_bits(word, used, number, width)
  word |= number <<% used
  used += width
  if used >= 64 {
    spec before = out
    out.put_le64(word)
    proof word_is_written(before, word, 8, out)
    used -= 64
    word = if used == 0 { 0 } else { number >> (width - used) }
  }
}

inline fn flush(edit out: List<u8>, word: u64, used: Int) {
  proved require 0 <= used < 64, word <= mask(used)

  claim out.size == old out.size + (used + 7) / 8 and out.starts_with(old out)
  claim every at in 0..8 * old out.size + used { bit_at(out, at) == written_bit(old out, word, at) }
  claim has_zeros_from(out, 8 * old out.size + used)

  out.extend(word.le_bytes()[..(used + 7) / 8])
  proof high_bits_are_clear(word, used)
}

// Whether the bits after the last number are all zeros.
pub fn is_padded(bytes: [u8], count: Size, width: Width) -> Bool {
  require bytes.size == size(count, width)

  claim result == has_zeros_from(bytes, count * width)

  used = count * width % 8
  used == 0 or bytes[bytes.size - 1] >> used == 0
}

pub fn unpack(bytes: [u8], count: Size, width: Width) -> List<u64> {
  require bytes.size == size(count, width)

  claim result.size == count and holds(bytes, result, width)
  claim every packed: List<u64> {
    if packed.size == count and holds(bytes, packed, width) { result == packed }
  } by {
    holds_only_one(bytes, result, packed, width)
  }

  // A filler's marks come this way, and one bit never spans two bytes.
  if width == 1 {
    return List.filled_by(count, i => u64((bytes[i / 8] >> (i % 8)) & 1))
  }

  List.filled_by(count, i => number_at(bytes, i * width, width))
}

inline fn number_at(bytes: [u8], position: Int, width: Width) -> u64 {
  proved require 0 <= position, position + width <= 8 * bytes.size

  claim result <= mask(width)
  claim every k in 0..width { has_bit(result, k) == bit_at(bytes, position + k) }

  (at, shift) = (position / 8, position % 8)
  word = bytes[at..].load_le64_padded()
  spill = if shift + width > 64 { bytes[at + 8] } else { 0 }
  proof word_is_read(bytes, at, word)
  ((word >> shift) | (u64(spill) <<% (63 - shift) <<% 1)) & mask(width)
}
