import floatpack { Compressed, append, compress, decompress, inspect }
import random { Rng }
import ./calls { after_header, append_as, compress_as, inspected, lines }
import ./columns { Sources, clock, meter, meter_in_version_1, mixture, temperatures }
import ./drawn_fields { draw_stream }
import ./plain_reader { Contents }

const full_line = "1,024 floats in 781 bytes: integers times 1e-1, 6 bits each, 0 exceptions"

test "new floats fill up a short block" {
  stored = compress(temperatures(1000)).bytes
  longer = append(stored, temperatures(1024)[1000..])
  expect stored.size == 769 and longer.bytes.size == 787
  expect lines(inspected(longer)) == [full_line]
  expect decompress<F64>(longer.bytes) == temperatures(1024)
}

test "the floats that don't fit go into new blocks" {
  longer = append(compress(temperatures(1000)).bytes, temperatures(2100)[1000..])
  expect longer.bytes.size == 1620
  expect lines(inspected(longer)) == [
    full_line,
    full_line,
    "52 floats in 52 bytes: integers times 1e-1, 6 bits each, 0 exceptions",
  ]
  expect decompress<F64>(longer.bytes) == temperatures(2100)
}

test "a clock that grows by one float at a time stays one series" {
  var array = compress(clock(100))
  expect array.bytes.size == 26
  for time in clock(200)[100..] { array = append(array.bytes, [time]) }

  expect array.bytes.size == 27
  expect lines(inspected(array))
    == ["200 floats in 21 bytes: a series of integers times 1e-2, 0 bits each, 0 exceptions"]
  expect decompress<F64>(array.bytes) == clock(200)
}

test "a full block from an earlier release isn't searched again" {
  readings = meter(2048)
  stored = meter_in_version_1()
  longer = append(stored, readings[1024..])
  expect longer.bytes.size == 2728 and longer.bytes[6..2323] == stored[6..]
  expect lines(inspected(longer)) == [
    "1,024 floats in 2317 bytes: integers times 1e-3, 18 bits each, 0 exceptions",
    "1,024 floats in 405 bytes: a series of integers times 1e-3, 3 bits each, 0 exceptions",
  ]
  expect decompress<F64>(longer.bytes) == readings
}

// Two zeros, raw, in a version that they don't need. No release would write either.
const wasteful: List<u8> = concat([['F', 'P', 2, 8, 2, 0], [u8(0); 18]])

test "appending no floats gives back the bytes that went in" {
  for stored in [meter_in_version_1(), wasteful, compress(List<F64>()).bytes] {
    expect append(stored, List<F64>()) == Compressed { bytes: stored, report: inspect(stored) }
  }
}

test "the stored array may be empty" {
  empty = compress(List<F64>()).bytes
  expect empty.size == 5
  expect append(empty, temperatures(1000)) == compress(temperatures(1000))
}

test "patterns can follow floats, but the other precision can't" {
  narrow = temperatures(600).map(value => F32(value))
  longer = append(compress(narrow[..500]).bytes, narrow[500..].map(value => value.bits()))
  expect longer.bytes.size == 469
  expect lines(inspected(longer))
    == ["600 floats in 463 bytes: integers times 1e-1, 6 bits each, 0 exceptions"]
  expect decompress<F32>(longer.bytes) == narrow

  expect append(longer.bytes, [20.0]) fails :wrong_precision(:single)
  expect append(longer.bytes, List<u64>()) fails :wrong_precision(:single)
  expect append(compress(List<F64>()).bytes, List<F32>()) fails :wrong_precision(:double)
}

test "bytes that are cut short, or go on too long, are refused" {
  stored = compress(temperatures(1000)).bytes
  for values in [copy temperatures(1001)[1000..], List<F64>()] {
    expect append(stored[..768], values) fails :truncated
    expect append(stored + [0], values) fails :trailing_bytes
  }

  // As in decompressing, the precision comes first.
  expect append(stored[..768], [F32(20.0)]) fails :wrong_precision(:double)
}

test "a full block that's damaged is refused, and not carried over" {
  var stored = compress(temperatures(3000)).bytes
  stored[6 + 781 + 1] = 23  // Too many places.
  expect append(stored, [20.0]) fails :bad_block(1)
}

test "a count of 2^56 that the bytes can't back up is refused" {
  expect append(concat([['F', 'P', 1, 8], [u8(0x80); 8], [1]]), [20.0]) fails :truncated
}

test "floats can follow a stored NaN that their type would change" {
  count = each(3, 1024, 1027)
  wide = List.filled(count, u64(0xfff0_0000_0000_07a2))
  expect decompress<u64>(append(compress(wide).bytes, [2.5]).bytes) == wide + [2.5.bits()]

  narrow = List.filled(count, u32(0xff80_07a2))
  expect decompress<u32>(append(compress(narrow).bytes, [F32(2.5)]).bytes)
    == narrow + [F32(2.5).bits()]
}

test "the version is the first that has all of the longer array's blocks" {
  // A new block raises it, and a block that's carried over keeps it up.
  expect append(compress(temperatures(1024)).bytes, clock(100)).bytes[2] == 2
  expect append(compress(clock(1024)).bytes, temperatures(100)).bytes[2] == 2

  // It falls if the only series was the short block, and that's now something else.
  stored = compress(temperatures(1024) + List.filled_by(64, i => F64(200 + i) / 10.0)).bytes
  expect stored[2] == 2 and append(stored, temperatures(900)).bytes[2] == 1
  expect append(wasteful, [0.0]) == compress([0.0, 0.0, 0.0])
}

test "the version falls when a filler no longer pays for its marks" {
  stored = compress([19.99, 5.25, 120.0, -0.0, 74.5, 3.1, 42.42, 8.0])
  expect stored.bytes.size == 41 and stored.bytes[2] == 2
  expect stored.report.blocks[0].filler?.pattern == (-0.0).bits()

  longer = append(stored.bytes, List.filled_by(100, i => F64(7919 * i % 10_000) / 100.0))
  expect longer.bytes.size == 217 and longer.bytes[2] == 1
  expect lines(inspected(longer))
    == ["108 floats in 212 bytes: integers times 1e-2, 14 bits each, 1 exception"]
}

test "an empty array stays in version 2 until a float is appended" {
  empty: List<u8> = [70, 80, 2, 8, 0]
  expect decompress<F64>(empty) == [] and append(empty, List<F64>()).bytes == empty

  longer = append(empty, [20.0])
  expect longer.bytes == [70, 80, 1, 8, 1, 2, 0, 0, 48, 52, 64, 0, 0]
  expect lines(inspected(longer))
    == ["1 float in 8 bytes: a dictionary of 16 leading bits, 0 bits each, 0 exceptions"]
}

test "appending in pieces gives what compressing the whole column does" (
  sources: Sources,
  seed: u16,
) {
  var rng = random.new(seed)
  for float_width in [32, 64] {
    var patterns = List<u64>(), array = compress_as([], float_width)
    for _ in 0..4 {
      // A piece often ends within a float of a block's end.
      room = 1024 - patterns.size % 1024
      count = [rng.below(4), rng.below(1500), room - 1 + rng.below(3)][rng.below(3)]
      piece = mixture(sources[rng.below(sources.size)..], count, float_width, edit rng)
      patterns.extend(piece)
      array = append_as(array.bytes, piece, float_width)
      expect array == compress_as(patterns, float_width)
    }
  }
}

test "the blocks move along when the count needs another byte" {
  (before, after) = each((127, 128), (16_383, 16_384), (15_360, 16_384), (100, 16_385))
  stored = compress(temperatures(before)).bytes
  expect append(stored, temperatures(after)[before..]) == compress(temperatures(after))
}

// Returns the error that decompressing as this precision gives. With patterns, that's the wrong
// precision, or else the one that the report gives.
fn refusal(bytes: [u8], float_width: Int) -> floatpack.Error? {
  {
    if float_width == 32 { _ = decompress<u32>(bytes) } else { _ = decompress<u64>(bytes) }
  } catch error {
    return error
  }

  none
}

// Expects appending to do what README.md says, as the plain reader sees it.
fn check_appended(bytes: [u8], patterns: [u64], float_width: Int) {
  longer = append_as(bytes, patterns, float_width) catch error {
    expect refusal(bytes, float_width) == error
    if error is not :wrong_precision(_) { expect inspect(bytes) fails same and same == error }

    return
  }

  before = plain_reader.read(bytes) else panic("impossible bytes were appended to")
  expect before.report.precision.width() == float_width
  all = before.patterns + patterns
  expect plain_reader.read(longer.bytes) == Contents { patterns: all, report: longer.report }
  if patterns.is_empty() {
    expect longer.bytes == bytes
    return
  }

  full = before.report.blocks.filter(each => each.count == 1024)
  stored = after_header(Compressed { bytes, report: before.report })
  carried = stored[..full.sum(each => each.size)]
  searched = compress_as(all[1024 * full.size..], float_width)
  expect after_header(longer) == carried + after_header(searched)

  is_new = longer.report.blocks.any(each => each.method is :series(_) or each.filler is not none)
  expect longer.bytes[2] == if is_new { 2 } else { 1 }
}

// Puts a full block of raw noise before the only block. It lists a float that its code gives back,
// so searching it again would change its bytes.
fn after_wasteful_block(stream: [u8], edit rng: Rng) -> List<u8> {
  float_size = Int(stream[3])
  codes = List.filled_by(1024 * float_size, _ => u8.wrap(rng.next()))
  concat([
    stream[..4],
    [0x80 | stream[4], 8, 0],
    codes,
    [1, 0, 0, 0],
    codes[..float_size],
    stream[5..],
  ])
}

test "appending to blocks of drawn fields agrees with the plain reader" (
  sources: Sources,
  seed: u16,
) {
  var rng = random.new(seed)
  for round in 0..20 {
    stream = draw_stream(edit rng, 1 + rng.below(2))
    bytes = if round < 2 { after_wasteful_block(stream, edit rng) } else { stream }
    for float_width in [32, 64] {
      check_appended(bytes, mixture(sources, rng.below(5), float_width, edit rng), float_width)
    }
  }
}

test "appending agrees with the plain reader after any bit is flipped, or the bytes are cut" {
  var rng = random.new(1)
  float_width = each(32, 64)
  patterns = mixture([:series(2, 6, 1), :constant(F64.nan())], 40, float_width, edit rng)
  bytes = compress_as(patterns, float_width).bytes
  added = patterns[..each(0, 2)]
  for at in 0..bytes.size {
    check_appended(bytes[..at], added, float_width)
    for bit in 0..8 {
      var damaged = copy bytes
      damaged[at] ^= u8(1) << bit
      check_appended(damaged, added, float_width)
    }
  }
}
