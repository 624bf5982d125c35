// The series method, which turns floats into digits as the decimal method does, and then stores the
// step from each to the next.

must not panic

import cursor { Cursor }
import ./decimal { Digits, Places, Power, max_digits, to_float }
import ./float { Precision }
import ./layout { Impossible }
import ./packing

// From the lowest Digits to the highest.
const max_step = 2 * max_digits

// This many bits hold the difference between any two Steps.
const max_width = 52

pub const parameter_size: u8 = 18

type Step = Int where -max_step <= it <= max_step
type Width = Int where 0 <= it <= max_width

// A code is how far a step is above `least_step`. The first float has no step, so its code is how
// far its digits are above `base`.
pub data Series { places: Places, base: Digits, least_step: Step, width: Width }

// Returns the digits that the last of these codes reaches.
spec fn Series.reach(self, codes: [u64]) -> Int {
  last = codes.last() else return @base - @least_step
  @reach(codes[..codes.size - 1]) + @least_step + last
}

// Whether each code reaches at most 15 digits.
pub spec fn Series.gives_short_digits(self, codes: [u64]) -> Bool {
  every at in 0..codes.size { @reach(codes[..at + 1]).abs() < 1_000_000_000_000_000 }
}

pub fn Series.allows(self, codes: [u64]) -> Bool {
  proved require packing.all_fit(codes, @width)

  claim result == @gives_short_digits(codes)

  var digits = @base - @least_step
  for at, code in codes {
    invariant digits == @reach(codes[..at]) and digits.abs() <= max_digits + max_step
    invariant @gives_short_digits(codes[..at])

    digits += @least_step + Int(code)
    if digits.abs() > max_digits { return false }
  }

  true
}

pub simd fn Series.patterns(self, codes: [u64], precision: Precision) -> List<u64> {
  power = Power.new(@places)
  @digits(codes).map(digits => precision.pattern(power.value(to_float(digits))))
}

// The sums only wrap for codes that `allows` refuses.
fn Series.digits(self, codes: [u64]) -> List<Int> {
  claim result.size == codes.size

  var all = List.filled(codes.size, 0), digits = @base - @least_step
  for at, code in codes {
    digits +%= @least_step +% Int.wrap(code)
    all[at] = digits
  }

  all
}

pub spec fn Series.is_written_as(self, bytes: [u8]) -> Bool {
  bytes.size == parameter_size
    and bytes[0] == u8.wrap(@places)
    and bytes[1] == @width
    and bytes.load_le64(2) == u64.wrap(@base)
    and bytes.load_le64(10) == u64.wrap(@least_step)
}

pub fn Series.write(self, edit out: List<u8>) {
  claim out.starts_with(old out) and @is_written_as(out[old out.size..])

  out.extend([u8.wrap(@places), u8(@width)])
  out.put_le64(u64.wrap(@base))
  out.put_le64(u64.wrap(@least_step))
}

pub fn read(edit input: Cursor) -> Series {
  spec bytes = old input.rest
  claim if succeeds {
    bytes.size >= parameter_size
      and result.is_written_as(bytes[..parameter_size])
      and input.rest == bytes[parameter_size..]
  }

  claim every written: Series {
    if bytes.size >= parameter_size and written.is_written_as(bytes[..parameter_size]) {
      succeeds and result == written
    }
  }

  places = Places.of(i8.wrap(input.u8())) else fail Impossible {}
  width = Width.of(input.u8()) else fail Impossible {}
  base = Digits.of(Int.wrap(input.le64())) else fail Impossible {}
  least_step = Step.of(Int.wrap(input.le64())) else fail Impossible {}
  Series { places, base, least_step, width }
}
