part of packing

// A bit of the bytes that have been written, or of the word that's waiting to follow them.
spec fn written_bit(out: [u8], word: u64, position: Int) -> Bool {
  if position < 8 * out.size {
    bit_at(out, position)
  } else {
    has_bit(word, position - 8 * out.size)
  }
}

proof fn adding_bits(word: u64, used: Int, number: u64, width: Width) {
  require 0 <= used < 64, word <= mask(used), number <= mask(width)

  claim every k in 0..64 {
    has_bit(word | (number <<% used), k)
      == if k < used { has_bit(word, k) } else { has_bit(number, k - used) }
  } by bits

  claim if used + width < 64 { (word | (number <<% used)) <= mask(used + width) } by bits
  claim if used + width > 64 { number >> (64 - used) <= mask(used + width - 64) } by bits
  claim if used > 0 {
    every k in 0..64 {
      has_bit(number >> (64 - used), k) == has_bit(number, k + 64 - used)
    }
  } by bits
}

proof fn word_is_written(before: [u8], word: u64, count: Int, after: [u8]) {
  require 0 <= count <= 8, after.size == before.size + count, after.starts_with(before)
  require every k in 0..count { after[before.size + k] == u8.wrap(word >> (8 * k)) }

  claim every at in 0..8 * after.size { bit_at(after, at) == written_bit(before, word, at) }
}

proof fn word_is_read(bytes: [u8], at: Int, word: u64) {
  require 0 <= at <= bytes.size
  require every k in 0..8 { u8.wrap(word >> (8 * k)) == (bytes[at..].get(k) else 0) }

  claim every k in 0..64 { has_bit(word, k) == bit_at(bytes, 8 * at + k) }
}

proof fn high_bits_are_clear(word: u64, used: Int) {
  require 0 <= used < 64, word <= mask(used)

  claim every k in 0..64 { k < used or not has_bit(word, k) } by bits
}

proof fn same_bits(a: u64, b: u64, width: Width) {
  require a <= mask(width), b <= mask(width)
  require every k in 0..64 {
    if k < width { has_bit(a, k) == has_bit(b, k) }
  }

  claim a == b by bits
}

// Some bytes hold only one list of a given length.
proof fn holds_only_one(bytes: [u8], a: [u64], b: [u64], width: Width) {
  claim if holds(bytes, a, width) and holds(bytes, b, width) and a.size == b.size { a == b }

  if holds(bytes, a, width) and holds(bytes, b, width) and a.size == b.size {
    prove every i in 0..a.size { a[i] == b[i] } by { same_bits(a[i], b[i], width) }
  }
}
