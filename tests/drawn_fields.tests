// Draws arrays field by field, as FORMAT.md lays them out, for the other tests.

import random { Rng }

// Returns a number from `low` to `high`. It's often one of the ends, and sometimes just past one.
fn draw(edit rng: Rng, low: Int, high: Int) -> Int {
  match rng.below(32) {
    0 => low - 1
    1 => high + 1
    2..=5 => low
    6..=9 => high
    else => low + rng.below(max(high - low + 1, 1))
  }
}

// Appends a method's number and parameters, and returns the width of its codes.
fn draw_method(edit rng: Rng, float_width: Int, version: Int, edit out: List<u8>) -> Int {
  method = draw(edit rng, 0, if version == 1 { 2 } else { 3 })
  out.push(u8.wrap(method))
  match method {
    1 => {
      (width, most) = (draw(edit rng, 0, 51), 10.pow(1 + rng.below(15)) - 1)
      out.extend([u8.wrap(draw(edit rng, -22, 22)), u8.wrap(width)])
      out.put_le64(u64.wrap(draw(edit rng, -most, most)))
      width
    }
    2 => {
      (index_width, prefix_width) = (draw(edit rng, 0, 4), draw(edit rng, 1, 16))
      zeros = draw(edit rng, 0, min(float_width - prefix_width, 48))
      suffix_width = float_width - prefix_width - zeros
      out.extend([u8.wrap(index_width), u8.wrap(suffix_width), u8.wrap(zeros)])
      for _ in 0..1 << max(index_width, 0) {
        out.put_le16(u16.wrap(draw(edit rng, 0, (1 << prefix_width) - 1)))
      }

      index_width + suffix_width
    }
    3 => {
      (width, most) = (draw(edit rng, 0, 52), 10.pow(1 + rng.below(15)) - 1)
      out.extend([u8.wrap(draw(edit rng, -22, 22)), u8.wrap(width)])
      out.put_le64(u64.wrap(draw(edit rng, -most, most)))
      out.put_le64(u64.wrap(draw(edit rng, -2 * most, 2 * most)))
      width
    }
    else => float_width
  }
}

// Appends a filler, and returns how many floats it marks. That's often none of them, or all.
fn draw_filler(edit rng: Rng, count: Int, float_width: Int, edit out: List<u8>) -> Int {
  out.push(4)
  out.extend(rng.next().le_bytes()[..float_width / 8])
  marks = u64.wrap(draw(edit rng, 0, (1 << count) - 1))
  out.extend(marks.le_bytes()[..count.ceil_div(8)])
  (marks % (u64(1) << count)).count_ones()
}

// Returns one block of drawn fields, which mostly keeps the rules, though no search would make it.
pub fn draw_stream(edit rng: Rng, version: Int) -> List<u8> {
  float_width = 32 << rng.below(2)
  var count = 1 + rng.below(20)
  var out: List<u8> = ['F', 'P', u8(version), u8(float_width / 8), u8(count)]
  if version == 2 and rng.below(2) == 0 {
    count -= draw_filler(edit rng, count, float_width, edit out)
  }

  bit_count = count * max(draw_method(edit rng, float_width, version, edit out), 0)
  for _ in 0..bit_count / 8 { out.push(u8.wrap(rng.next())) }
  if bit_count % 8 != 0 {
    out.push(u8.wrap(draw(edit rng, 0, (1 << (bit_count % 8)) - 1)))
  }

  exception_count = if count == 0 { rng.below(2) } else { rng.below(4) }
  out.put_le16(u16(exception_count))
  for _ in 0..exception_count {
    out.put_le16(u16.wrap(draw(edit rng, 0, count - 1)))
    out.extend(rng.next().le_bytes()[..float_width / 8])
  }

  out
}
