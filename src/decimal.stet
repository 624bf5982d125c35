// The decimal method, which stores 19.99 as the digits 1999, in a body that has two places.

must not panic

import cursor { Cursor }
import ./float { Precision }
import ./layout { Impossible }
import ./packing
import ./scaling { Digits, Places, Power, is_short, max_digits, to_float, to_int }
import ./sweep { Spread, Stride, Sweep }

// This many bits hold the difference between any two Digits.
const max_width = 51

pub const parameter_size: u8 = 10

type Width = Int where 0 <= it <= max_width

// A code is how far a value's digits are above `base`.
pub data Scale { places: Places, base: Digits, width: Width }

// Returns the scale that gives the smallest body, if that's under `limit` bytes.
pub fn search(sweep: Sweep, precision: Precision, limit: Int) -> Scale? {
  claim never panics
  claim terminates

  (places, range) = try sweep.smallest(Range {}, precision, limit, :first_tried)
  Scale { places, base: range.lowest, width: range.code_width() }
}

// The lowest and the highest digits among the floats that convert.
type Range { lowest: Digits = max_digits, highest: Digits = -max_digits }

fn Range.code_width(self) -> Width { max(@highest - @lowest, 0).bit_width() }

Range is Spread {
  parameter_size = parameter_size
  fn width(self) -> packing.Width { @code_width() }

  simd fn add(edit self, stride: Stride) {
    if stride.exact_count == 0 { return }

    var lowest = @lowest, highest = @highest
    for digits in stride.digits {
      is_exact = (-max_digits <= digits) & (digits <= max_digits)
      lowest = min(lowest, if is_exact { digits } else { max_digits })
      highest = max(highest, if is_exact { digits } else { -max_digits })
    }

    self = Range { lowest, highest }
  }
}

// Returns the largest code that fits the width, and doesn't give a 16th digit.
fn Scale.largest_code(self) -> u64 { min(packing.mask(@width), u64(max_digits - @base)) }

// Whether the base plus each code has at most 15 digits.
pub spec fn Scale.gives_short_digits(self, codes: [u64]) -> Bool {
  every code in codes { @base + Int(code) < 1_000_000_000_000_000 }
}

pub fn Scale.allows(self, codes: [u64]) -> Bool {
  proved require packing.all_fit(codes, @width)

  claim result == @gives_short_digits(codes)

  largest = @largest_code()
  largest == packing.mask(@width) or codes.all(code => code <= largest)
}

// Proposes a code for each value. It's for the caller to check that they give the values back.
pub simd fn Scale.codes(self, patterns: [u64], precision: Precision) -> List<u64> {
  claim result.size == patterns.size and packing.all_fit(result, @width)
  claim @gives_short_digits(result)

  power = Power.new(@places)
  (base, largest) = (@base, @largest_code())
  patterns.map(pattern => {
    digits = power.nearest_digits(precision.value(pattern))
    code = u64.wrap(to_int(digits) -% base)
    if is_short(digits) & (code <= largest) { code } else { 0 }
  })
}

pub simd fn Scale.patterns(self, codes: [u64], precision: Precision) -> List<u64> {
  (power, base) = (Power.new(@places), @base)
  codes.map(code => precision.pattern(power.value(to_float(base +% Int.wrap(code)))))
}

pub spec fn Scale.is_written_as(self, bytes: [u8]) -> Bool {
  bytes.size == parameter_size
    and bytes[0] == u8.wrap(@places)
    and bytes[1] == @width
    and bytes.load_le64(2) == u64.wrap(@base)
}

pub fn Scale.write(self, edit out: List<u8>) {
  claim out.starts_with(old out) and @is_written_as(out[old out.size..])

  out.extend([u8.wrap(@places), u8(@width)])
  out.put_le64(u64.wrap(@base))
}

pub fn read(edit input: Cursor) -> Scale {
  spec bytes = old input.rest
  claim if succeeds {
    bytes.size >= parameter_size
      and result.is_written_as(bytes[..parameter_size])
      and input.rest == bytes[parameter_size..]
  }

  claim every written: Scale {
    if bytes.size >= parameter_size and written.is_written_as(bytes[..parameter_size]) {
      succeeds and result == written
    }
  }

  places = Places.of(i8.wrap(input.u8())) else fail Impossible {}
  width = Width.of(input.u8()) else fail Impossible {}
  base = Digits.of(Int.wrap(input.le64())) else fail Impossible {}
  Scale { places, base, width }
}
