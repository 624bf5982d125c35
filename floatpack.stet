// Shrinks arrays of floats, and gives every one back bit for bit. FORMAT.md describes the bytes.
//
// The floats can be F64s or F32s, or their bit patterns as u64s or u32s. Use the patterns if a
// NaN's sign or payload matters, since F64 and F32 have only one NaN.
//
// This file has the public types and the four calls, with what each claims. The claims' terms are
// in src/array/specs.stet. `stet doc floatpack.stet` lists the calls without their claims.

pub module

must not panic

part src/array/header, src/array/reader, src/array/specs, src/array/stored, src/array/wording
part src/array/writer
part src/proofs/append, src/proofs/stream, src/proofs/version

import cursor { Cursor }
import leb128
import ./src/block { Block }
import ./src/float
import ./src/layout { Impossible }
import ./src/packing
import ./src/scaling

// F64, F32, u64 and u32 are Values.
pub trait Value = float.Value
pub type Precision = float.Precision

// From -22 to 22.
pub type Places = scaling.Places

// Every block but the last holds this many floats.
pub const block_length = layout.block_length

pub data Compressed { bytes: List<u8>, report: Report }

pub data Report { precision: Precision, blocks: List<BlockReport> }

// The count and the size include the fillers. The method, bits and exceptions are the others'.
pub data BlockReport {
  method: Method,
  count: Size,            // The number of floats.
  bits_per_value: Int,    // Not counting the header or the exceptions.
  exception_count: Size,  // The floats that the method couldn't hold, which are stored whole.
  size: Int,              // In bytes, with the block's header.
  filler: Filler? = none,
}

// A bit pattern that a block stores once, and the number of floats that it stands for.
pub data Filler { pattern: u64, precision: Precision, count: Size }

pub type Method =
  | raw
  | decimal(Places)  // The number of decimal places. With -3, the integers count thousands.
  | dictionary(Int)  // The number of leading bits that are looked up.
  | series(Places)   // The number of decimal places, as for `decimal`.

pub type Error =
  | unknown_format
  | truncated
  | bad_block(Size)  // Which block, counting from 0.
  | trailing_bytes
  | wrong_precision(Precision)  // The one that was stored.
  | nan_would_change(Size)      // Which float, counting from 0.

// Returns the compressed bytes, and a report of each block's method.
pub fn compress<T: Value>(values: [T]) -> Compressed {
  claim terminates

  // The bytes hold the floats, which proved.stet joins to what `decompress` claims. And each of
  // their blocks is the smallest that was tried for its floats.
  claim any starts: List<Int> {
    is_stream(result.bytes, patterns_of(values), T.precision, starts)
      and has_best_blocks(result.bytes, patterns_of(values), T.precision, starts)
  }

  // The bytes are version 1 unless that lacks one of their blocks.
  claim any starts: List<Int> {
    is_stream(result.bytes, patterns_of(values), T.precision, starts)
      and (result.bytes[2] == 1) == has_version(result.bytes, 1, starts)
  }

  // Each block's report says what's in that block's bytes.
  claim any starts: List<Int> { result.report.describes(result.bytes, values.size, starts) }

  // The floats grow by at most a header, and three bytes a block. The limits are README.md's, and
  // are written out so that they can't move with the code's.
  claim result.bytes.size <= 14 + values.size * T.precision.size() + 3 * values.size.ceil_div(1024)

  // The report accounts for every float, and for every byte after the header.
  claim result.report.blocks.sum(each => each.count) == values.size
  claim 0 < result.bytes.size - result.report.blocks.sum(each => each.size) <= 14

  write_array([], [], values)
}

// Returns the bytes of an array that holds the stored floats and then these, and a report of all
// its blocks. Full blocks are carried over as they are. T has to have the stored floats' precision,
// but needn't be the type that they came in.
pub fn append<T: Value>(bytes: [u8], values: [T]) -> Compressed fails Error {
  claim terminates

  // The bytes hold the stored floats and then the new ones. If there are any new ones, each block
  // after the stored full ones is the smallest that was tried, and the version is the first that
  // has them all.
  claim every original: List<u64> {
    every starts: List<Int> {
      if is_stream(bytes, original, T.precision, starts) {
        succeeds and any new_starts: List<Int> {
          all = original + patterns_of(values)
          is_stream(result.bytes, all, T.precision, new_starts)
            and (values.is_empty()
              or is_searched_from(original.size / 1024, result.bytes, all, T.precision, new_starts))
        }
      }
    }
  }

  // Any bytes that give a report are appended to, if they have T's precision. The new report says
  // what's in the new bytes, and each full block has the bytes that it had.
  claim every report: Report {
    every count: Size {
      every starts: List<Int> {
        if report.describes(bytes, count, starts) and report.precision == T.precision {
          succeeds and count + values.size <= 1 << 56 and any new_starts: List<Int> {
            result.report.describes(result.bytes, count + values.size, new_starts)
              and every i in 0..count / 1024 {
                result.bytes[new_starts[i]..new_starts[i + 1]] == bytes[starts[i]..starts[i + 1]]
              }
          }
        }
      }
    }
  }

  // It takes no other bytes, so that covers every result.
  claim if succeeds {
    any report: Report {
      any count: Size {
        any starts: List<Int> {
          report.describes(bytes, count, starts) and report.precision == T.precision
        }
      }
    }
  }

  claim if succeeds and values.is_empty() { result.bytes == bytes }

  // A header with the other precision is always refused as that. Otherwise it succeeds just when
  // `inspect` does, and fails with the same error.
  claim if header_of(bytes) returns header and header.precision != T.precision {
    fails :wrong_precision(said) and said == header.precision
  } else {
    (if inspect(bytes) fails problem { fails problem })
      and (if inspect(bytes) succeeds { succeeds })
  }

  // As in `decompress`, the wrong precision is refused before any block is read.
  var input = cursor.new(bytes)
  header = read_header(edit input)
  if header.precision != T.precision { fail :wrong_precision(header.precision) }

  report = inspect(bytes)
  if values.is_empty() { return Compressed { bytes, report } }

  header_size = bytes.size - input.remaining()
  proof only_one_header(bytes, header, header_size)
  proof count_fits(bytes, report, header.count)
  (full, leftover) = take_apart(bytes, header, header_size, report)
  longer = write_array(full, leftover, values)
  proof joins_floats(bytes, full, leftover, patterns_of(values), longer)
  longer
}

// Returns the floats that were compressed. T has to have their precision, but needn't be the type
// that they came in.
pub fn decompress<T: Value>(bytes: [u8]) -> List<T> fails Error {
  claim terminates

  // Bytes that hold some floats give just those floats, if a T can keep their bits.
  claim every original: List<u64> {
    every starts: List<Int> {
      if is_stream(bytes, original, T.precision, starts) and can_hold<T>(original) {
        succeeds and patterns_of(result) == original
      }
    }
  }

  // Nothing may follow them. So no part of them is read either, which proved.stet shows.
  claim every original: List<u64> {
    every starts: List<Int> {
      if has_stream(bytes, original, T.precision, starts) and starts[starts.size - 1] < bytes.size {
        fails
      }
    }
  }

  // Floats of the other precision are refused, even where they could be converted exactly.
  claim every original: List<u64> {
    every starts: List<Int> {
      every stored: Precision {
        if stored != T.precision and is_stream(bytes, original, stored, starts) {
          fails :wrong_precision(said) and said == stored
        }
      }
    }
  }

  // It only reads bytes that keep the format's rules, and changes no float to fit a T.
  claim if succeeds {
    any starts: List<Int> { is_stream(bytes, patterns_of(result), T.precision, starts) }
  }

  var input = cursor.new(bytes), values = List<T>()
  header = read_header(edit input)
  if header.precision != T.precision { fail :wrong_precision(header.precision) }

  spec header_size = bytes.size - input.rest.size
  spec var seen: List<Int> = [header_size]  // Where each block so far starts, and then the next.

  // The header's count may be a lie, so nothing is allocated for it.
  for index in 0..block_count(header.count) {
    invariant seen.size == index + 1 and seen[0] == header_size and 0 <= seen[index] <= bytes.size
    invariant input.rest == bytes[seen[index]..]
    invariant values.size == floats_before(index, header.count)
    invariant has_blocks(bytes, patterns_of(values), T.precision, seen)
    invariant has_version(bytes, header.version, seen)
    invariant every original: List<u64> {
      every starts: List<Int> {
        if has_stream(bytes, original, T.precision, starts) {
          header.count == original.size
            and input.rest == bytes[starts[index]..]
            and patterns_of(values) == original[..floats_before(index, original.size)]
        }
      }
    }

    proof next_block(bytes, T.precision, index, input.rest)
    stored = read_block(edit input, header, index)
    patterns = stored.patterns()

    // This block gave its own floats, and left the input at the next one.
    prove every original: List<u64> {
      every starts: List<Int> {
        if has_stream(bytes, original, T.precision, starts) {
          patterns == block_of(original, index) and input.rest == bytes[starts[index + 1]..]
        }
      }
    }

    add_floats(edit values, patterns)
    spec seen = seen + [bytes.size - input.rest.size]
  }

  if not input.is_at_end() { fail :trailing_bytes }
  values
}

// Returns the report that `compress` gave with these bytes.
pub fn inspect(bytes: [u8]) -> Report fails Error {
  claim terminates

  // It only reads bytes that keep the format's rules, and then says what's in them.
  claim if succeeds {
    any count: Size {
      any starts: List<Int> { result.describes(bytes, count, starts) }
    }
  }

  // It reads all such bytes, and they have only one report.
  claim every report: Report {
    every count: Size {
      every starts: List<Int> {
        if report.describes(bytes, count, starts) { succeeds and result == report }
      }
    }
  }

  claim if header_of(bytes) fails problem { fails problem }

  // It reads any bytes that hold some floats, and finds their blocks where they are.
  claim every original: List<u64> {
    every precision: Precision {
      every starts: List<Int> {
        if is_stream(bytes, original, precision, starts) {
          succeeds and result.describes(bytes, original.size, starts)
        }
      }
    }
  }

  // Nothing may follow them. So no part of them is read either, which proved.stet shows.
  claim every report: Report {
    every count: Size {
      every starts: List<Int> {
        if report.describes_start(bytes, count, starts) and starts[starts.size - 1] < bytes.size {
          fails :trailing_bytes
        }
      }
    }
  }

  var input = cursor.new(bytes), blocks = List<BlockReport>()
  header = read_header(edit input)

  spec header_size = bytes.size - input.rest.size
  spec var seen: List<Int> = [header_size]  // Where each block so far starts, and then the next.
  for index in 0..block_count(header.count) {
    invariant seen.size == index + 1 and seen[0] == header_size and 0 <= seen[index] <= bytes.size
    invariant input.rest == bytes[seen[index]..]
    invariant has_reports(bytes, blocks, header.precision, header.count, seen)
    invariant has_version(bytes, header.version, seen)
    invariant every report: Report {
      every count: Size {
        every starts: List<Int> {
          if report.describes_start(bytes, count, starts) {
            header == Header { version: bytes[2], precision: report.precision, count }
              and input.rest == bytes[starts[index]..]
              and blocks == report.blocks[..index]
          }
        }
      }
    }

    invariant every original: List<u64> {
      every starts: List<Int> {
        if has_stream(bytes, original, header.precision, starts) {
          header.count == original.size and seen == starts[..index + 1]
        }
      }
    }

    proof next_block(bytes, header.precision, index, input.rest)
    proof next_report(bytes, header, index, input.rest)
    blocks.push(read_report(edit input, header, index))
    spec seen = seen + [bytes.size - input.rest.size]
  }

  if not input.is_at_end() { fail :trailing_bytes }
  Report { precision: header.precision, blocks }
}
