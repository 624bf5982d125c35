// Shrinks arrays of floats, and gives every one back bit for bit. FORMAT.md describes the bytes.
//
// The floats can be F64s or F32s, or their bit patterns as u64s or u32s. Use the patterns if a
// NaN's sign or payload matters, since F64 and F32 have only one NaN.

pub module

must not panic

part src/proofs/append, src/proofs/stream

import cursor { Cursor }
import leb128
import ./src/block { Block }
import ./src/float
import ./src/layout { Impossible }
import ./src/packing
import ./src/scaling

// F64, F32, u64 and u32 are Values.
pub trait Value = float.Value
pub type Precision = float.Precision

// From -22 to 22.
pub type Places = scaling.Places

// Every block but the last holds this many floats.
pub const block_length = layout.block_length

const signature: [u8; 2] = ['F', 'P']

type Version = u8 where 1 <= it <= 2

// Returns the first version of the format in which a block can start with this byte.
fn version_for(first_byte: u8) -> Version {
  if first_byte <= 2 { 1 } else { 2 }
}

pub data Compressed { bytes: List<u8>, report: Report }

pub data Report { precision: Precision, blocks: List<BlockReport> }

// The count and the size include the fillers. The method, bits and exceptions are the others'.
pub data BlockReport {
  method: Method,
  count: Size,            // The number of floats.
  bits_per_value: Int,    // Not counting the header or the exceptions.
  exception_count: Size,  // The floats that the method couldn't hold, which are stored whole.
  size: Int,              // In bytes, with the block's header.
  filler: Filler? = none,
}

// A bit pattern that a block stores once, and the number of floats that it stands for.
pub data Filler { pattern: u64, precision: Precision, count: Size }

Filler is Shown {
  fn text(self) -> Text {
    "filler {@precision.show(@pattern)} for {@count.with_noun("float", "floats")}"
  }
}

pub type Method =
  | raw
  | decimal(Places)  // The number of decimal places. With -3, the integers count thousands.
  | dictionary(Int)  // The number of leading bits that are looked up.
  | series(Places)   // The number of decimal places, as for `decimal`.

Method is Shown {
  fn text(self) -> Text {
    match self {
      :raw => "raw"
      :decimal(places) => "integers times 1e{-places}"
      :dictionary(width) => "a dictionary of {width} leading bits"
      :series(places) => "a series of integers times 1e{-places}"
    }
  }
}

BlockReport is Shown {
  fn text(self) -> Text {
    exceptions = @exception_count.with_noun("exception", "exceptions")
    filler = if @filler is some(found) { ", {found}" } else { "" }
    "{@count.with_noun("float", "floats")} in {@size} bytes: {@method}, "
      + "{@bits_per_value.with_noun("bit", "bits")} each, {exceptions}{filler}"
  }
}

pub type Error =
  | unknown_format
  | truncated
  | bad_block(Size)  // Which block, counting from 0.
  | trailing_bytes
  | wrong_precision(Precision)  // The one that was stored.
  | nan_would_change(Size)      // Which float, counting from 0.

Error is Shown {
  fn text(self) -> Text {
    match self {
      :unknown_format => "these bytes aren't compressed floats, or are from a later version"
      :truncated => "the compressed floats are cut short"
      :bad_block(index) => "block {index} is damaged"
      :trailing_bytes => "there's more data after the last block"
      :wrong_precision(stored) => "these floats have {stored.width()} bits, so ask for such a type"
      :nan_would_change(index) => "float {index} is a NaN that only a u64 or a u32 can keep"
    }
  }
}

// Returns the compressed bytes, and a report of each block's method.
pub fn compress<T: Value>(values: [T]) -> Compressed {
  claim terminates

  // The bytes hold the floats, which proved.stet joins to what `decompress` claims. And each of
  // their blocks is the smallest that was tried for its floats.
  claim any starts: List<Int> {
    is_stream(result.bytes, patterns_of(values), T.precision, starts)
      and has_best_blocks(result.bytes, patterns_of(values), T.precision, starts)
  }

  // The bytes are version 1 unless that lacks one of their blocks.
  claim any starts: List<Int> {
    is_stream(result.bytes, patterns_of(values), T.precision, starts)
      and (result.bytes[2] == 1) == has_version(result.bytes, 1, starts)
  }

  // Each block's report says what's in that block's bytes.
  claim any starts: List<Int> { result.report.describes(result.bytes, values.size, starts) }

  // The floats grow by at most a header, and three bytes a block. The limits are README.md's, and
  // are written out so that they can't move with the code's.
  claim result.bytes.size <= 14 + values.size * T.precision.size() + 3 * values.size.ceil_div(1024)

  // The report accounts for every float, and for every byte after the header.
  claim result.report.blocks.sum(each => each.count) == values.size
  claim 0 < result.bytes.size - result.report.blocks.sum(each => each.size) <= 14

  write_array([], [], values)
}

// Returns the bytes of an array that holds the stored floats and then these, and a report of all
// its blocks. Full blocks are carried over as they are. T has to have the stored floats' precision,
// but needn't be the type that they came in.
pub fn append<T: Value>(bytes: [u8], values: [T]) -> Compressed fails Error {
  claim terminates

  // The bytes hold the stored floats and then the new ones. If there are any new ones, each block
  // after the stored full ones is the smallest that was tried, and the version is the first that
  // has them all.
  claim every original: List<u64> {
    every starts: List<Int> {
      if is_stream(bytes, original, T.precision, starts) {
        succeeds and any new_starts: List<Int> {
          all = original + patterns_of(values)
          is_stream(result.bytes, all, T.precision, new_starts)
            and (values.is_empty()
              or is_searched_from(original.size / 1024, result.bytes, all, T.precision, new_starts))
        }
      }
    }
  }

  // Any bytes that give a report are appended to, if they have T's precision. The new report says
  // what's in the new bytes, and each full block has the bytes that it had.
  claim every report: Report {
    every count: Size {
      every starts: List<Int> {
        if report.describes(bytes, count, starts) and report.precision == T.precision {
          succeeds and count + values.size <= 1 << 56 and any new_starts: List<Int> {
            result.report.describes(result.bytes, count + values.size, new_starts)
              and every i in 0..count / 1024 {
                result.bytes[new_starts[i]..new_starts[i + 1]] == bytes[starts[i]..starts[i + 1]]
              }
          }
        }
      }
    }
  }

  // It takes no other bytes, so that covers every result.
  claim if succeeds {
    any report: Report {
      any count: Size {
        any starts: List<Int> {
          report.describes(bytes, count, starts) and report.precision == T.precision
        }
      }
    }
  }

  claim if succeeds and values.is_empty() { result.bytes == bytes }

  // A header with the other precision is always refused as that. Otherwise it succeeds just when
  // `inspect` does, and fails with the same error.
  claim if header_of(bytes) returns header and header.precision != T.precision {
    fails :wrong_precision(said) and said == header.precision
  } else {
    (if inspect(bytes) fails problem { fails problem })
      and (if inspect(bytes) succeeds { succeeds })
  }

  // As in `decompress`, the wrong precision is refused before any block is read.
  var input = cursor.new(bytes)
  header = read_header(edit input)
  if header.precision != T.precision { fail :wrong_precision(header.precision) }

  report = inspect(bytes)
  if values.is_empty() { return Compressed { bytes, report } }

  header_size = bytes.size - input.remaining()
  proof same_header(bytes, header, header_size)
  proof count_fits(bytes, report, header.count)
  (full, leftover) = take_apart(bytes, header, header_size, report)
  longer = write_array(full, leftover, values)
  proof joins_floats(bytes, full, leftover, patterns_of(values), longer)
  longer
}

// Returns the floats that were compressed. T has to have their precision, but needn't be the type
// that they came in.
pub fn decompress<T: Value>(bytes: [u8]) -> List<T> fails Error {
  claim terminates

  // Bytes that hold some floats give just those floats, if a T can keep their bits.
  claim every original: List<u64> {
    every starts: List<Int> {
      if is_stream(bytes, original, T.precision, starts) and can_hold<T>(original) {
        succeeds and patterns_of(result) == original
      }
    }
  }

  // Nothing may follow them. So no part of them is read either, which proved.stet shows.
  claim every original: List<u64> {
    every starts: List<Int> {
      if has_stream(bytes, original, T.precision, starts) and starts[starts.size - 1] < bytes.size {
        fails
      }
    }
  }

  // Floats of the other precision are refused, even where they could be converted exactly.
  claim every original: List<u64> {
    every starts: List<Int> {
      every stored: Precision {
        if stored != T.precision and is_stream(bytes, original, stored, starts) {
          fails :wrong_precision(said) and said == stored
        }
      }
    }
  }

  // It only reads bytes that keep the format's rules, and changes no float to fit a T.
  claim if succeeds {
    any starts: List<Int> { is_stream(bytes, patterns_of(result), T.precision, starts) }
  }

  var input = cursor.new(bytes), values = List<T>()
  header = read_header(edit input)
  if header.precision != T.precision { fail :wrong_precision(header.precision) }

  spec header_size = bytes.size - input.rest.size
  spec var seen: List<Int> = [header_size]  // Where each block so far starts, and then the next.

  // The header's count may be a lie, so nothing is allocated for it.
  for index in 0..block_count(header.count) {
    invariant seen.size == index + 1 and seen[0] == header_size and 0 <= seen[index] <= bytes.size
    invariant input.rest == bytes[seen[index]..]
    invariant values.size == floats_before(index, header.count)
    invariant has_blocks(bytes, patterns_of(values), T.precision, seen)
    invariant has_version(bytes, header.version, seen)
    invariant every original: List<u64> {
      every starts: List<Int> {
        if has_stream(bytes, original, T.precision, starts) {
          header.count == original.size
            and input.rest == bytes[starts[index]..]
            and patterns_of(values) == original[..floats_before(index, original.size)]
        }
      }
    }

    proof next_block(bytes, T.precision, index, input.rest)
    stored = read_block(edit input, header, index)
    patterns = stored.patterns()

    // This block gave its own floats, and left the input at the next one.
    prove every original: List<u64> {
      every starts: List<Int> {
        if has_stream(bytes, original, T.precision, starts) {
          patterns == block_of(original, index) and input.rest == bytes[starts[index + 1]..]
        }
      }
    }

    add_floats(edit values, patterns)
    spec seen = seen + [bytes.size - input.rest.size]
  }

  if not input.is_at_end() { fail :trailing_bytes }
  values
}

// Returns the report that `compress` gave with these bytes.
pub fn inspect(bytes: [u8]) -> Report fails Error {
  claim terminates

  // It only reads bytes that keep the format's rules, and then says what's in them.
  claim if succeeds {
    any count: Size {
      any starts: List<Int> { result.describes(bytes, count, starts) }
    }
  }

  // It reads all such bytes, and they have only one report.
  claim every report: Report {
    every count: Size {
      every starts: List<Int> {
        if report.describes(bytes, count, starts) { succeeds and result == report }
      }
    }
  }

  claim if header_of(bytes) fails problem { fails problem }

  // It reads any bytes that hold some floats, and finds their blocks where they are.
  claim every original: List<u64> {
    every precision: Precision {
      every starts: List<Int> {
        if is_stream(bytes, original, precision, starts) {
          succeeds and result.describes(bytes, original.size, starts)
        }
      }
    }
  }

  // Nothing may follow them. So no part of them is read either, which proved.stet shows.
  claim every report: Report {
    every count: Size {
      every starts: List<Int> {
        if report.describes_start(bytes, count, starts) and starts[starts.size - 1] < bytes.size {
          fails :trailing_bytes
        }
      }
    }
  }

  var input = cursor.new(bytes), blocks = List<BlockReport>()
  header = read_header(edit input)

  spec header_size = bytes.size - input.rest.size
  spec var seen: List<Int> = [header_size]  // Where each block so far starts, and then the next.
  for index in 0..block_count(header.count) {
    invariant seen.size == index + 1 and seen[0] == header_size and 0 <= seen[index] <= bytes.size
    invariant input.rest == bytes[seen[index]..]
    invariant has_reports(bytes, blocks, header, seen)
    invariant has_version(bytes, header.version, seen)
    invariant every report: Report {
      every count: Size {
        every starts: List<Int> {
          if report.describes_start(bytes, count, starts) {
            header == Header { version: bytes[2], precision: report.precision, count }
              and input.rest == bytes[starts[index]..]
              and blocks == report.blocks[..index]
          }
        }
      }
    }

    invariant every original: List<u64> {
      every starts: List<Int> {
        if has_stream(bytes, original, header.precision, starts) {
          header.count == original.size and seen == starts[..index + 1]
        }
      }
    }

    proof next_block(bytes, header.precision, index, input.rest)
    proof next_report(bytes, header, index, input.rest)
    blocks.push(read_report(edit input, header, index))
    spec seen = seen + [bytes.size - input.rest.size]
  }

  if not input.is_at_end() { fail :trailing_bytes }
  Report { precision: header.precision, blocks }
}

// An importer's release proves a generic function's guards again, and can't count on a claim or a
// `proved require`. So what those guards need has to be in a type, as here, or a plain `require`.
data StoredBlock { bytes: [u8], report: BlockReport } where bytes.size > 0
type BlockPatterns = List<u64> where it.size <= block_length
type Leftover = List<u64> where it.size < block_length

// Returns an array's full blocks, and the floats that are left over after them. Those stay as bit
// patterns, since the new floats' type might change a NaN among them.
fn take_apart(
  bytes: [u8],
  header: Header,
  header_size: Size,
  report: Report,
) -> (List<StoredBlock>, Leftover) fails Error {
  proved require report.follows(header, header_size, bytes)

  claim succeeds
    and result.0.size == header.count / block_length
    and (every stored in result.0 { stored.is_full(header.precision) })
    and result.1.size == header.count % block_length
    and packing.all_fit(result.1, header.precision.width())

  claim every starts: List<Int> {
    if report.describes(bytes, header.count, starts) and starts[0] == header_size {
      succeeds and has_copies(bytes, result.0, starts) and every original: List<u64> {
        if original.size == header.count and has_blocks(bytes, original, header.precision, starts) {
          result.1 == original[result.0.size * block_length..]
        }
      }
    }
  }

  var blocks = split_blocks(bytes, header, header_size, report)
  full_count = header.count / block_length
  if full_count == blocks.size { return (blocks, []) }

  var input = cursor.new(blocks[full_count].bytes)
  leftover = read_block(edit input, header, full_count).patterns()
  blocks.truncate(full_count)
  (blocks, leftover)
}

// Cuts an array into the blocks that its report describes.
fn split_blocks(
  bytes: [u8],
  header: Header,
  header_size: Size,
  report: Report,
) -> List<StoredBlock> {
  proved require report.follows(header, header_size, bytes)

  claim are_blocks_of(header, result)
  claim every starts: List<Int> {
    if report.describes(bytes, header.count, starts) and starts[0] == header_size {
      has_copies(bytes, result, starts)
    }
  }

  var blocks = List<StoredBlock>(), start = header_size
  for done, each in report.blocks {
    invariant blocks.size == done
      and every i, stored in blocks { stored.report == report.blocks[i] }
    invariant every starts: List<Int> {
      if report.describes(bytes, header.count, starts) and starts[0] == header_size {
        start == starts[done] and has_copies(bytes, blocks, starts)
      }
    }

    blocks.push(StoredBlock { bytes: bytes[start..start + each.size], report: each })
    start += each.size
  }

  proof stored_blocks(bytes, header, report, blocks)
  blocks
}

// Writes an array that starts with these full blocks, just as they are. Then come the leftover bit
// patterns and the values, in the smallest blocks that hold them.
fn write_array<T: Value>(full: [StoredBlock], leftover: Leftover, values: [T]) -> Compressed {
  proved require every stored in full { stored.is_full(T.precision) }
  proved require packing.all_fit(leftover, T.precision.width())
  proved require full.size * block_length + leftover.size + values.size <= 1 << 56

  spec added = leftover + patterns_of(values)
  claim result.report.precision == T.precision
  claim any starts: List<Int> { result.is_made_of(full, added, starts) }

  claim result.report.blocks.sum(each => each.count) == full.size * block_length + added.size
  claim 0 < result.bytes.size - result.report.blocks.sum(each => each.size) <= 14
  claim result.bytes.size
    <= 14
      + full.sum(stored => stored.bytes.size)
      + added.size * T.precision.size()
      + 3 * added.size.ceil_div(block_length)

  count = leftover.size + values.size
  var bytes: List<u8> = signature, blocks = List<BlockReport>(), version: Version = 1
  bytes.extend([version, u8(T.precision.size())])
  leb128.put(edit bytes, u64(full.size * block_length + count))

  spec header = Header {
    version: 1,
    precision: T.precision,
    count: full.size * block_length + count,
  }

  spec header_size = bytes.size
  spec var starts: List<Int> = [header_size]
  for done, stored in full {
    invariant starts.size == done + 1 and starts[0] == header_size and starts[done] == bytes.size
    invariant has_header(bytes, T.precision, header.count, header_size)
    invariant has_copies(bytes, full[..done], starts)
    invariant has_version(bytes, version, starts)
      and (version == 1) == has_version(bytes, 1, starts)
    invariant has_reports(bytes, blocks, header, starts)
    invariant blocks.sum(each => each.count) == done * block_length
    invariant bytes.size == header_size + blocks.sum(each => each.size)
    invariant bytes.size == header_size + full[..done].sum(each => each.bytes.size)

    version = max(version, version_for(stored.bytes[0]))
    bytes.extend(stored.bytes)
    blocks.push(stored.report)
    spec starts = starts + [bytes.size]
  }

  spec carried_end = bytes.size
  spec var new_starts: List<Int> = [carried_end]
  for index in 0..block_count(count) {
    invariant starts.size == full.size + index + 1 and starts[0] == header_size
    invariant starts[full.size + index] == bytes.size
    invariant new_starts == starts[full.size..]
    invariant has_header(bytes, T.precision, header.count, header_size)
    invariant has_copies(bytes, full, starts)
    invariant has_blocks(bytes, added, T.precision, new_starts)
    invariant has_best_blocks(bytes, added, T.precision, new_starts)
    invariant has_version(bytes, version, starts)
      and (version == 1) == has_version(bytes, 1, starts)
    invariant has_reports(bytes, blocks, header, starts)
    invariant blocks.sum(each => each.count)
      == full.size * block_length + floats_before(index, count)
    invariant bytes.size == header_size + blocks.sum(each => each.size)
    invariant bytes.size
      <= carried_end + floats_before(index, count) * T.precision.size() + 3 * index

    chosen = block.smallest(patterns_for(index, leftover, values), T.precision)
    version = max(version, version_for(chosen.first_byte()))
    chosen.write(edit bytes)
    blocks.push(describe(chosen))
    spec starts = starts + [bytes.size]
    spec new_starts = new_starts + [bytes.size]
  }

  // Only bytes that need a later version are kept from the releases before it.
  spec unmarked = bytes
  bytes[2] = version
  array = Compressed { bytes, report: Report { precision: T.precision, blocks } }
  proof same_array(unmarked, array, full, added, starts)
  array
}

// Returns one block's share of the leftover patterns and the values that follow them.
fn patterns_for<T: Value>(index: Size, leftover: Leftover, values: [T]) -> BlockPatterns {
  require index < block_count(leftover.size + values.size)
  proved require packing.all_fit(leftover, T.precision.width())

  claim result == block_of(leftover + patterns_of(values), index)
  claim result.size == min(leftover.size + values.size - index * block_length, block_length)
    and packing.all_fit(result, T.precision.width())

  start = index * block_length - leftover.size
  end = min(start + block_length, values.size)
  patterns = values[max(start, 0)..end].map(value => value.pattern())
  if index == 0 { leftover + patterns } else { patterns }
}

fn add_floats<T: Value>(edit values: List<T>, patterns: [u64]) fails Error {
  claim succeeds == can_hold<T>(patterns)
  claim if succeeds { patterns_of(values) == patterns_of(old values) + patterns }

  if patterns.find_where(pattern => T.from_pattern(pattern).pattern() != pattern) is some(at) {
    fail :nan_would_change(values.size + at)
  }

  values.append(patterns.map(pattern => T.from_pattern(pattern)))
}

fn describe(stored: Block) -> BlockReport {
  proved require stored.count() > 0

  claim result.count == stored.count() and result.size == stored.size()
  claim every bytes: List<u8> {
    if stored.is_written_as(bytes) { result.describes(bytes, stored.precision()) }
  }

  shape = stored.body.shape()
  method: Method = match stored.body.method {
    :raw => :raw
    :decimal(scale) => :decimal(scale.places)
    :dictionary(entries) => :dictionary(entries.prefix_width(shape.precision))
    :series(steps) => :series(steps.places)
  }

  BlockReport {
    method,
    count: stored.count(),
    bits_per_value: shape.width,
    exception_count: shape.exception_count,
    size: stored.size(),
    filler: stored.filler.map(found => Filler {
      pattern: found.pattern,
      precision: shape.precision,
      count: found.count,
    }),
  }
}

data Header { version: Version, precision: Precision, count: Size }

// For claims, which can't make a call that edits its argument.
fn header_of(bytes: [u8]) -> Header fails Error {
  var input = cursor.new(bytes)
  read_header(edit input)
}

fn read_header(edit input: Cursor) -> Header fails Error {
  spec bytes = old input.rest
  claim if succeeds {
    end = bytes.size - input.rest.size
    has_header(bytes, result.precision, result.count, end)
      and result.version == bytes[2]
      and input.rest == bytes[end..]
  }

  claim every header: Header {
    every end: Size {
      if has_header(bytes, header.precision, header.count, end) and header.version == bytes[2] {
        succeeds and result == header and input.rest == bytes[end..]
      }
    }
  }

  {
    start = input.bytes(signature.size + 1)
    if start[..signature.size] != signature { fail Error.unknown_format }
    version = Version.of(start[signature.size]) else fail Error.unknown_format
    precision: Precision = match input.u8() {
      4 => :single
      8 => :double
      else => fail Error.unknown_format
    }

    Header { version, precision, count: read_count(edit input) }
  } catch cursor.Error(problem) {
    fail if problem.kind is :truncated { Error.truncated } else { Error.unknown_format }
  }
}

// A count that's longer than it needs to be is refused. One flipped bit can make it so, and it has
// then swallowed the first byte of a block.
fn read_count(edit input: Cursor) -> Size {
  claim if succeeds { old input.rest == leb128.encoding(result) + input.rest }
  claim every count: Size {
    every end: Size {
      if end <= (old input.rest).size and (old input.rest)[..end] == leb128.encoding(count) {
        succeeds and result == count and input.rest == (old input.rest)[end..]
      }
    }
  }

  bytes = input.rest
  count = input.varint_size()
  var shortest = List<u8>()
  leb128.put(edit shortest, u64(count))
  if bytes[..bytes.size - input.remaining()] != shortest { fail Error.unknown_format }
  count
}

fn read_block(edit input: Cursor, header: Header, index: Size) -> Block fails Error {
  proved require index < block_count(header.count)

  spec bytes = old input.rest
  spec length = min(header.count - index * block_length, block_length)
  claim if succeeds {
    result.count() == length
      and result.precision() == header.precision
      and result.size() <= bytes.size
      and result.is_written_as(bytes[..result.size()])
      and version_has(header.version, bytes)
      and input.rest == bytes[result.size()..]
  }

  claim every end: Size {
    if end <= bytes.size
        and version_has(header.version, bytes)
        and block.is_valid(bytes[..end], length, header.precision) {
      succeeds and result.size() == end
    }
  }

  claim every end: Size {
    every patterns: List<u64> {
      if patterns.size == length
          and end <= bytes.size
          and version_has(header.version, bytes)
          and block.stores(bytes[..end], patterns, header.precision) {
        succeeds and result.holds(patterns) and input.rest == bytes[end..]
      }
    }
  }

  if input.rest.first() is some(first) and version_for(first) > header.version {
    fail Error.bad_block(index)
  }

  count = min(header.count - index * block_length, block_length)
  block.read(edit input, count, header.precision) catch problem {
    match problem {
      cursor.Error(_) => fail Error.truncated
      Impossible(_) => fail Error.bad_block(index)
    }
  }
}

fn read_report(edit input: Cursor, header: Header, index: Size) -> BlockReport fails Error {
  proved require index < block_count(header.count)

  spec bytes = old input.rest
  spec count = min(header.count - index * block_length, block_length)
  claim if succeeds {
    result.count == count
      and 0 <= result.size <= bytes.size
      and version_has(header.version, bytes)
      and result.describes(bytes[..result.size], header.precision)
      and input.rest == bytes[result.size..]
  }

  claim every end: Size {
    every report: BlockReport {
      if report.count == count
          and end <= bytes.size
          and version_has(header.version, bytes)
          and report.describes(bytes[..end], header.precision) {
        succeeds and result == report and input.rest == bytes[end..]
      }
    }
  }

  claim every end: Size {
    every patterns: List<u64> {
      if patterns.size == count
          and end <= bytes.size
          and version_has(header.version, bytes)
          and block.stores(bytes[..end], patterns, header.precision) {
        succeeds and result.size == end
      }
    }
  }

  describe(read_block(edit input, header, index))
}

fn block_count(float_count: Size) -> Size { float_count.ceil_div(block_length) }

// Whether the bytes hold these bit patterns. `starts` has each block's offset, and then their end.
pub spec fn is_stream(bytes: [u8], patterns: [u64], precision: Precision, starts: [Int]) -> Bool {
  has_stream(bytes, patterns, precision, starts) and starts[starts.size - 1] == bytes.size
}

// The same, though other bytes may follow the last block.
pub spec fn has_stream(bytes: [u8], patterns: [u64], precision: Precision, starts: [Int]) -> Bool {
  starts.size == patterns.size.ceil_div(block_length) + 1
    and has_header(bytes, precision, patterns.size, starts[0])
    and has_blocks(bytes, patterns, precision, starts)
    and has_version(bytes, bytes[2], starts)
}

spec fn has_header(bytes: [u8], precision: Precision, count: Int, end: Int) -> Bool {
  4 < end <= bytes.size
    and bytes[..2] == signature
    and 1 <= bytes[2] <= 2
    and bytes[3] == precision.size()
    and bytes[4..end] == leb128.encoding(count)
}

spec fn has_blocks(bytes: [u8], patterns: [u64], precision: Precision, starts: [Int]) -> Bool {
  every i in 0..starts.size - 1 {
    0 <= starts[i] <= starts[i + 1] <= bytes.size
      and block.stores(bytes[starts[i]..starts[i + 1]], block_of(patterns, i), precision)
  }
}

// Whether this version of the format has each of the blocks.
spec fn has_version(bytes: [u8], version: Int, starts: [Int]) -> Bool {
  every i in 0..starts.size - 1 {
    0 <= starts[i] <= bytes.size and version_has(version, bytes[starts[i]..])
  }
}

// Whether this version has the block that the bytes start with. Version 1 has methods 0 to 2.
spec fn version_has(version: Int, bytes: [u8]) -> Bool {
  bytes.size > 0 and (version == 2 or bytes[0] < 3)
}

spec fn has_best_blocks(bytes: [u8], patterns: [u64], precision: Precision, starts: [Int]) -> Bool {
  every i in 0..starts.size - 1 {
    0 <= starts[i] < bytes.size
      and block.is_best(
        bytes[starts[i]],
        starts[i + 1] - starts[i],
        block_of(patterns, i),
        precision,
      )
  }
}

spec fn StoredBlock.is_full(self, precision: Precision) -> Bool {
  @report.count == block_length and @report.describes(@bytes, precision)
}

// Whether this is the report of the blocks that follow this header in the bytes.
spec fn Report.follows(self, header: Header, header_size: Size, bytes: [u8]) -> Bool {
  header.precision == @precision and bytes.get(2) == header.version and any starts: List<Int> {
    @describes(bytes, header.count, starts) and starts[0] == header_size
  }
}

// Whether these are the blocks of an array that has this header, each with its own report.
spec fn are_blocks_of(header: Header, blocks: [StoredBlock]) -> Bool {
  blocks.size == header.count.ceil_div(block_length) and every i, stored in blocks {
    stored.report.count == min(header.count - i * block_length, block_length)
      and stored.report.describes(stored.bytes, header.precision)
      and version_has(header.version, stored.bytes)
  }
}

// Whether the first blocks in the bytes are these, byte for byte.
spec fn has_copies(bytes: [u8], blocks: [StoredBlock], starts: [Int]) -> Bool {
  blocks.size < starts.size and every i in 0..blocks.size {
    0 <= starts[i] <= starts[i + 1] <= bytes.size
      and bytes[starts[i]..starts[i + 1]] == blocks[i].bytes
  }
}

// Whether each block from this one on is the smallest that was tried, and the bytes are version 1
// unless that lacks one of their blocks.
spec fn is_searched_from(
  first: Int,
  bytes: [u8],
  patterns: [u64],
  precision: Precision,
  starts: [Int],
) -> Bool {
  0 <= first < starts.size
    and first * block_length <= patterns.size
    and bytes.size > 2
    and has_best_blocks(bytes, patterns[first * block_length..], precision, starts[first..])
    and (bytes[2] == 1) == has_version(bytes, 1, starts)
}

// Whether the array has these full blocks, and then the smallest blocks for these patterns, in the
// first version that has them all.
spec fn Compressed.is_made_of(self, full: [StoredBlock], added: [u64], starts: [Int]) -> Bool {
  count = full.size * block_length + added.size
  count <= 1 << 56
    and @report.describes(@bytes, count, starts)
    and has_copies(@bytes, full, starts)
    and has_blocks(@bytes, added, @report.precision, starts[full.size..])
    and has_best_blocks(@bytes, added, @report.precision, starts[full.size..])
    and (@bytes[2] == 1) == has_version(@bytes, 1, starts)
}

// Whether the bytes keep the format's rules for `count` floats, and this is their report.
pub spec fn Report.describes(self, bytes: [u8], count: Size, starts: [Int]) -> Bool {
  @describes_start(bytes, count, starts) and starts[starts.size - 1] == bytes.size
}

// The same, though other bytes may follow the last block.
pub spec fn Report.describes_start(self, bytes: [u8], count: Size, starts: [Int]) -> Bool {
  starts.size == count.ceil_div(block_length) + 1
    and has_header(bytes, @precision, count, starts[0])
    and has_reports(
      bytes,
      @blocks,
      Header { version: bytes[2], precision: @precision, count },
      starts,
    )
    and has_version(bytes, bytes[2], starts)
}

spec fn has_reports(bytes: [u8], blocks: [BlockReport], header: Header, starts: [Int]) -> Bool {
  starts.size == blocks.size + 1 and every i in 0..blocks.size {
    0 <= starts[i] <= starts[i + 1] <= bytes.size
      and blocks[i].count == min(header.count - i * block_length, block_length)
      and blocks[i].describes(bytes[starts[i]..starts[i + 1]], header.precision)
  }
}

// Whether these are the bytes of one block, and each of this report's fields is what they say. The
// fields are read as FORMAT.md lays them out. Keep the code's own helpers and constants out of
// that, or one slip would change both.
spec fn BlockReport.describes(self, bytes: [u8], precision: Precision) -> Bool {
  opaque

  if not block.is_valid(bytes, @count, precision) or @size != bytes.size { return false }
  filler = @filler else return @describes_body(bytes, @count, precision)

  marks_start = if precision is :single { 5 } else { 9 }
  body_start = marks_start + (@count + 7) / 8
  body_start <= bytes.size
    and bytes[0] == 4
    and filler.precision == precision
    and filler.pattern
      == (if precision is :single { u64(bytes.load_le32(1)) } else { bytes.load_le64(1) })
    and filler.count == ones_in(bytes[marks_start..body_start], @count)
    and @describes_body(bytes[body_start..], @count - filler.count, precision)
}

// Returns how many of the first `count` bits are set.
spec fn ones_in(bytes: [u8], count: Int) -> Int {
  require count <= 8 * bytes.size

  if count <= 0 { return 0 }
  ones_in(bytes, count - 1) + Int(has_bit(bytes[(count - 1) / 8], (count - 1) % 8))
}

// Whether this report's method, bits and exceptions are those in a body of `count` floats.
spec fn BlockReport.describes_body(self, bytes: [u8], count: Int, precision: Precision) -> Bool {
  if bytes.size < 3 or count < 0 or (@method is :dictionary(_) and bytes.size < 4) { return false }

  float_width = if precision is :single { 32 } else { 64 }
  (has_method, width, codes_start) = match @method {
    :raw => (bytes[0] == 0, float_width, 1)
    :decimal(places) => (bytes[0] == 1 and places == i8.wrap(bytes[1]), Int(bytes[2]), 11)
    :dictionary(prefix_width) => (
      bytes[0] == 2 and prefix_width == float_width - bytes[2] - bytes[3],
      Int(bytes[1]) + bytes[2],
      4 + 2 * (1 << bytes[1]),
    )
    :series(places) => (bytes[0] == 3 and places == i8.wrap(bytes[1]), Int(bytes[2]), 19)
  }

  codes_end = codes_start + (count * width + 7) / 8
  has_method
    and @bits_per_value == width
    and codes_end + 2 <= bytes.size
    and @exception_count == bytes.load_le16(codes_end)
}

spec fn block_of(patterns: [u64], index: Int) -> [u64] {
  require index >= 0

  patterns[floats_before(index, patterns.size)..floats_before(index + 1, patterns.size)]
}

spec fn floats_before(index: Int, count: Int) -> Int { min(index * block_length, count) }

pub spec fn patterns_of<T: Value>(values: [T]) -> [u64] { values.map(value => value.pattern()) }

pub spec fn can_hold<T: Value>(patterns: [u64]) -> Bool {
  every pattern in patterns { T.from_pattern(pattern).pattern() == pattern }
}
