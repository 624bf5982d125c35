// Holds the package to FORMAT.md, so that bytes which were stored stay readable.

import floatpack
import random { Rng }
import ./calls { after_header, append_as, compress_as }
import ./columns { Source, Sources, mixture }
import ./plain_reader { Contents }

fn check_written(sources: [Source], count: Size, seed: Int) {
  var rng = random.new(seed)
  for float_width in [32, 64] {
    patterns = mixture(sources, count, float_width, edit rng)
    floatpack.Compressed { bytes, report } = compress_as(patterns, float_width)
    expect plain_reader.read(bytes) == Contents { patterns, report }
  }
}

test "FORMAT.md is enough to read drawn floats, and their report" (
  sources: Sources,
  count: u8,
  seed: u16,
) {
  check_written(sources, count, seed)
}

test "FORMAT.md is enough to read several blocks of each method" {
  prices = Source.decimals(2, 5)
  check_written([prices, :constant(F64.nan())], 2100, 1)
  check_written([:decimals(-9, 3), :constant(-0.0)], 2048, 2)
  check_written([:decimals(22, 15)], 1025, 3)
  check_written([:bell_curve(0)], 2100, 4)
  check_written([:binary_fractions, :binary_fractions, :binary_fractions, :noise], 2100, 5)
  check_written([:noise], 16_384, 6)
  check_written([:series(3, 5, 2)], 2100, 7)
  check_written([:series(2, 6, 1), :constant(-9999.0), :constant(F64.nan())], 2100, 8)
}

test "a block's bytes don't depend on the blocks around it" (
  first: Sources,
  second: Sources,
  count: u8,
  seed: u16,
) {
  var rng = random.new(seed)
  for float_width in [32, 64] {
    full = mixture(first, 1024, float_width, edit rng)
    rest = mixture(second, count, float_width, edit rng)
    expect after_header(compress_as(full + rest, float_width))
      == after_header(compress_as(full, float_width)) + after_header(compress_as(rest, float_width))
  }
}

test "drawn floats and their bit patterns give the same bytes" (
  sources: Sources,
  count: u8,
  seed: u16,
) {
  var rng = random.new(seed)
  wide = mixture(sources, count, 64, edit rng).map(bits => F64.from_bits(bits))
  narrow = mixture(sources, count, 32, edit rng).map(bits => F32.from_bits(u32(bits)))
  expect floatpack.compress(wide) == floatpack.compress(wide.map(value => value.bits()))
  expect floatpack.compress(narrow) == floatpack.compress(narrow.map(value => value.bits()))
}

// Expects the package to read just what the plain reader does, and returns whether that's anything.
fn readers_agree(bytes: [u8]) -> Bool {
  Contents { patterns, report } = plain_reader.read(bytes) else {
    expect floatpack.inspect(bytes) fails _
    expect floatpack.decompress<u32>(bytes) fails _
    expect floatpack.decompress<u64>(bytes) fails _
    return false
  }

  expect floatpack.inspect(bytes) == report
  expect patterns == match report.precision {
    :single => floatpack.decompress<u32>(bytes).map(pattern => u64(pattern))
    :double => floatpack.decompress<u64>(bytes)
  }

  true
}

test "both readers agree after any bit is flipped, and refuse bytes that are cut short" (
  sources: Sources,
  seed: u16,
) {
  set_time_limit(120s)
  var rng = random.new(seed)
  for float_width in [32, 64] {
    bytes = compress_as(mixture(sources, rng.below(14), float_width, edit rng), float_width).bytes
    for at in 0..bytes.size {
      expect floatpack.inspect(bytes[..at]) fails :truncated
      for bit in 0..8 {
        var damaged = copy bytes
        damaged[at] ^= u8(1) << bit
        _ = readers_agree(damaged)
      }
    }
  }
}

// Returns a number from `low` to `high`. It's often one of the ends, and sometimes just past one.
fn draw(edit rng: Rng, low: Int, high: Int) -> Int {
  match rng.below(32) {
    0 => low - 1
    1 => high + 1
    2..=5 => low
    6..=9 => high
    else => low + rng.below(max(high - low + 1, 1))
  }
}

// Appends a method's number and parameters, and returns the width of its codes.
fn draw_method(edit rng: Rng, float_width: Int, version: Int, edit out: List<u8>) -> Int {
  method = draw(edit rng, 0, if version == 1 { 2 } else { 3 })
  out.push(u8.wrap(method))
  match method {
    1 => {
      (width, most) = (draw(edit rng, 0, 51), 10.pow(1 + rng.below(15)) - 1)
      out.extend([u8.wrap(draw(edit rng, -22, 22)), u8.wrap(width)])
      out.put_le64(u64.wrap(draw(edit rng, -most, most)))
      width
    }
    2 => {
      (index_width, prefix_width) = (draw(edit rng, 0, 4), draw(edit rng, 1, 16))
      zeros = draw(edit rng, 0, min(float_width - prefix_width, 48))
      suffix_width = float_width - prefix_width - zeros
      out.extend([u8.wrap(index_width), u8.wrap(suffix_width), u8.wrap(zeros)])
      for _ in 0..1 << max(index_width, 0) {
        out.put_le16(u16.wrap(draw(edit rng, 0, (1 << prefix_width) - 1)))
      }

      index_width + suffix_width
    }
    3 => {
      (width, most) = (draw(edit rng, 0, 52), 10.pow(1 + rng.below(15)) - 1)
      out.extend([u8.wrap(draw(edit rng, -22, 22)), u8.wrap(width)])
      out.put_le64(u64.wrap(draw(edit rng, -most, most)))
      out.put_le64(u64.wrap(draw(edit rng, -2 * most, 2 * most)))
      width
    }
    else => float_width
  }
}

// Appends a filler, and returns how many floats it marks. That's often none of them, or all.
fn draw_filler(edit rng: Rng, count: Int, float_width: Int, edit out: List<u8>) -> Int {
  out.push(4)
  out.extend(rng.next().le_bytes()[..float_width / 8])
  marks = u64.wrap(draw(edit rng, 0, (1 << count) - 1))
  out.extend(marks.le_bytes()[..count.ceil_div(8)])
  (marks % (u64(1) << count)).count_ones()
}

// Returns one block of drawn fields, which mostly keeps the rules, though no search would make it.
fn draw_stream(edit rng: Rng, version: Int) -> List<u8> {
  float_width = 32 << rng.below(2)
  var count = 1 + rng.below(20)
  var out: List<u8> = ['F', 'P', u8(version), u8(float_width / 8), u8(count)]
  if version == 2 and rng.below(2) == 0 {
    count -= draw_filler(edit rng, count, float_width, edit out)
  }

  bit_count = count * max(draw_method(edit rng, float_width, version, edit out), 0)
  for _ in 0..bit_count / 8 { out.push(u8.wrap(rng.next())) }
  if bit_count % 8 != 0 {
    out.push(u8.wrap(draw(edit rng, 0, (1 << (bit_count % 8)) - 1)))
  }

  exception_count = if count == 0 { rng.below(2) } else { rng.below(4) }
  out.put_le16(u16(exception_count))
  for _ in 0..exception_count {
    out.put_le16(u16.wrap(draw(edit rng, 0, count - 1)))
    out.extend(rng.next().le_bytes()[..float_width / 8])
  }

  out
}

test "both readers agree on blocks of drawn fields" (seed: u16) {
  for version in [1, 2] {
    var rng = random.new(seed), read_count = 0
    for _ in 0..200 {
      read_count += Int(readers_agree(draw_stream(edit rng, version)))
    }

    expect 50 < read_count < 180  // Both verdicts are common.
  }
}

// Returns the error that decompressing as this precision gives. With patterns, that's the wrong
// precision, or else the one that the report gives.
fn refusal(bytes: [u8], float_width: Int) -> floatpack.Error? {
  {
    if float_width == 32 {
      _ = floatpack.decompress<u32>(bytes)
    } else {
      _ = floatpack.decompress<u64>(bytes)
    }
  } catch error {
    return error
  }

  none
}

// Expects appending to do what README.md says, as the plain reader sees it.
fn check_appended(bytes: [u8], patterns: [u64], float_width: Int) {
  longer = append_as(bytes, patterns, float_width) catch error {
    expect refusal(bytes, float_width) == error
    if error is not :wrong_precision(_) {
      expect floatpack.inspect(bytes) fails same and same == error
    }

    return
  }

  before = plain_reader.read(bytes) else panic("impossible bytes were appended to")
  expect before.report.precision.width() == float_width
  all = before.patterns + patterns
  expect plain_reader.read(longer.bytes) == Contents { patterns: all, report: longer.report }
  if patterns.is_empty() {
    expect longer.bytes == bytes
    return
  }

  full = before.report.blocks.filter(each => each.count == 1024)
  stored = after_header(floatpack.Compressed { bytes, report: before.report })
  carried = stored[..full.sum(each => each.size)]
  searched = compress_as(all[1024 * full.size..], float_width)
  expect after_header(longer) == carried + after_header(searched)

  is_new = longer.report.blocks.any(each => each.method is :series(_) or each.filler is not none)
  expect longer.bytes[2] == if is_new { 2 } else { 1 }
}

// Puts a full block of raw noise before the only block. It lists a float that its code gives back,
// so searching it again would change its bytes.
fn after_wasteful_block(stream: [u8], edit rng: Rng) -> List<u8> {
  float_size = Int(stream[3])
  codes = List.filled_by(1024 * float_size, _ => u8.wrap(rng.next()))
  concat([
    stream[..4],
    [0x80 | stream[4], 8, 0],
    codes,
    [1, 0, 0, 0],
    codes[..float_size],
    stream[5..],
  ])
}

test "appending to blocks of drawn fields agrees with the plain reader" (
  sources: Sources,
  seed: u16,
) {
  var rng = random.new(seed)
  for round in 0..20 {
    stream = draw_stream(edit rng, 1 + rng.below(2))
    bytes = if round < 2 { after_wasteful_block(stream, edit rng) } else { stream }
    for float_width in [32, 64] {
      check_appended(bytes, mixture(sources, rng.below(5), float_width, edit rng), float_width)
    }
  }
}

test "appending agrees with the plain reader after any bit is flipped, or the bytes are cut" {
  var rng = random.new(1)
  float_width = each(32, 64)
  patterns = mixture([:series(2, 6, 1), :constant(F64.nan())], 40, float_width, edit rng)
  bytes = compress_as(patterns, float_width).bytes
  added = patterns[..each(0, 2)]
  for at in 0..bytes.size {
    check_appended(bytes[..at], added, float_width)
    for bit in 0..8 {
      var damaged = copy bytes
      damaged[at] ^= u8(1) << bit
      check_appended(damaged, added, float_width)
    }
  }
}
