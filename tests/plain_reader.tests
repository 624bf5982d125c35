// A slow reader that's written from FORMAT.md alone. It calls none of the package's code, and only
// borrows the report's types, so a change that the package makes to both its writer and its reader
// still shows. Change it only when FORMAT.md changes.

import floatpack { BlockReport, Filler, Method, Report }

pub data Contents { patterns: List<u64>, report: Report }

// Returns none if the bytes break a rule.
pub fn read(bytes: [u8]) -> Contents? {
  read_all(bytes) catch Refused(_) { return none }
}

data Refused {}

fn insist(rule: Bool) {
  if not rule { fail Refused {} }
}

type Bits { bytes: [u8], position: Int = 0 }

// Reads lowest bit first, which also makes a number of several bytes little-endian.
fn Bits.next(edit self, width: Int) -> u64 {
  var number = u64(0)
  for bit in 0..width {
    byte = @bytes.get(@position / 8) else fail Refused {}
    number |= u64((byte >> (@position % 8)) & 1) << bit
    @position += 1
  }

  number
}

fn Bits.byte(edit self) -> Int { Int(@next(8)) }

fn read_all(bytes: [u8]) -> Contents {
  var input = Bits { bytes }
  for expected in [Int('F'), Int('P')] { insist(input.byte() == expected) }
  version = input.byte()
  insist(version == 1 or version == 2)
  float_width = 8 * input.byte()
  insist(float_width == 32 or float_width == 64)

  count = read_count(edit input)
  var patterns = List<u64>(), blocks = List<BlockReport>()
  while patterns.size < count {
    (floats, block) = read_block(edit input, min(count - patterns.size, 1024), float_width, version)
    patterns.extend(floats)
    blocks.push(block)
  }

  insist(input.position == 8 * bytes.size)
  Contents {
    patterns,
    report: Report { precision: if float_width == 32 { :single } else { :double }, blocks },
  }
}

fn read_count(edit input: Bits) -> Int {
  var count = 0
  for group in 0..9 {
    bits = Int(input.next(7))
    count += bits << (7 * group)
    if input.next(1) == 0 {
      insist(group == 0 or bits != 0)
      return count
    }
  }

  fail Refused {}
}

// What a body's method makes of its codes.
data Decoded { method: Method, width: Int, patterns: List<u64> }

fn read_block(
  edit input: Bits,
  count: Size,
  float_width: Int,
  version: Int,
) -> (List<u64>, BlockReport) {
  start = input.position
  if version == 1 or input.bytes.get(start / 8) != 4 {
    return read_body(edit input, count, float_width, version)
  }

  _ = input.byte()
  pattern = input.next(float_width)
  marks = read_codes(edit input, count, 1)
  (others, body) = read_body(edit input, marks.count(mark => mark == 0), float_width, version)

  var patterns = copy others
  for at, mark in marks {
    if mark == 1 { patterns.insert(at, pattern) }
  }

  filler = Filler {
    pattern,
    precision: if float_width == 32 { :single } else { :double },
    count: count - others.size,
  }

  (patterns, BlockReport { ..body, count, size: (input.position - start) / 8, filler })
}

fn read_body(
  edit input: Bits,
  count: Size,
  float_width: Int,
  version: Int,
) -> (List<u64>, BlockReport) {
  start = input.position
  var decoded = match input.byte() {
    0 => Decoded {
      method: :raw,
      width: float_width,
      patterns: read_codes(edit input, count, float_width),
    }
    1 => read_decimals(edit input, count, float_width)
    2 => read_dictionary(edit input, count, float_width)
    3 if version == 2 => read_series(edit input, count, float_width)
    else => fail Refused {}
  }

  exception_count = Int(input.next(16))
  insist(exception_count <= count)
  var positions = List<Int>()
  for _ in 0..exception_count {
    position = Int(input.next(16))
    insist(position < count and not positions.has(position))
    positions.push(position)
    decoded.patterns[position] = input.next(float_width)
  }

  report = BlockReport {
    method: decoded.method,
    count,
    bits_per_value: decoded.width,
    exception_count,
    size: (input.position - start) / 8,
  }

  (decoded.patterns, report)
}

fn read_codes(edit input: Bits, count: Size, width: Int) -> List<u64> {
  var codes = List<u64>()
  for _ in 0..count { codes.push(input.next(width)) }
  while input.position % 8 != 0 { insist(input.next(1) == 0) }
  codes
}

fn is_short(digits: Int) -> Bool { -1_000_000_000_000_000 < digits < 1_000_000_000_000_000 }

fn float_for(digits: Int, places: Int, float_width: Int) -> u64 {
  insist(is_short(digits))
  nearest = F64.from_decimal(digits, -places)
  if float_width == 32 { F32(nearest).bits() } else { nearest.bits() }
}

fn read_decimals(edit input: Bits, count: Size, float_width: Int) -> Decoded {
  places = Int(i8.wrap(input.byte()))
  width = input.byte()
  base = Int.wrap(input.next(64))
  insist(-22 <= places <= 22 and width <= 51 and is_short(base))

  var patterns = List<u64>()
  for code in read_codes(edit input, count, width) {
    patterns.push(float_for(base + Int(code), places, float_width))
  }

  Decoded { method: :decimal(places), width, patterns }
}

fn read_dictionary(edit input: Bits, count: Size, float_width: Int) -> Decoded {
  index_width = input.byte()
  suffix_width = input.byte()
  zeros = input.byte()
  prefix_width = float_width - suffix_width - zeros
  insist(1 <= prefix_width <= 16 and index_width <= min(4, prefix_width) and zeros <= 48)

  var prefixes = List<u64>()
  for _ in 0..1 << index_width { prefixes.push(input.next(16)) }
  insist(prefixes.all(prefix => prefix.bit_width() <= prefix_width))

  width = index_width + suffix_width
  patterns = read_codes(edit input, count, width).map(code => {
    (index, suffix) = (code >> suffix_width, code % (u64(1) << suffix_width))
    ((prefixes[Int(index)] << suffix_width) + suffix) << zeros
  })

  Decoded { method: :dictionary(prefix_width), width, patterns }
}

fn read_series(edit input: Bits, count: Size, float_width: Int) -> Decoded {
  places = Int(i8.wrap(input.byte()))
  width = input.byte()
  base = Int.wrap(input.next(64))
  least_step = Int.wrap(input.next(64))
  insist(-22 <= places <= 22 and width <= 52 and is_short(base))
  insist(-1_999_999_999_999_998 <= least_step <= 1_999_999_999_999_998)

  var patterns = List<u64>(), digits = base
  for at, code in read_codes(edit input, count, width) {
    digits += Int(code) + if at == 0 { 0 } else { least_step }
    patterns.push(float_for(digits, places, float_width))
  }

  Decoded { method: :series(places), width, patterns }
}
