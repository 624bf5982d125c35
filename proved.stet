// The round trip and the report, for each type. The package's users can't import this file.

import ./floatpack

// Decompressing what was compressed never fails, and gives the same bits in the same order.

pub fn u64s_come_back(patterns: [u64]) -> Bool {
  claim succeeds and result

  floatpack.decompress<u64>(floatpack.compress(patterns).bytes) == patterns
}

pub fn u32s_come_back(patterns: [u32]) -> Bool {
  claim succeeds and result

  floatpack.decompress<u32>(floatpack.compress(patterns).bytes) == patterns
}

pub fn f64s_come_back(values: [F64]) -> Bool {
  claim succeeds and result

  // A float's own pattern is never a NaN that its type would change.
  prove floatpack.can_hold<F64>(floatpack.patterns_of(values))
  restored = floatpack.decompress<F64>(floatpack.compress(values).bytes)

  // Without this step, the search for a proof runs close to its limit.
  prove floatpack.patterns_of(restored) == floatpack.patterns_of(values)
  restored.map(value => value.bits()) == values.map(value => value.bits())
}

pub fn f32s_come_back(values: [F32]) -> Bool {
  claim succeeds and result

  // A float's own pattern is never a NaN that its type would change.
  prove floatpack.can_hold<F32>(floatpack.patterns_of(values))
  restored = floatpack.decompress<F32>(floatpack.compress(values).bytes)

  // Without this step, the search for a proof runs close to its limit.
  prove floatpack.patterns_of(restored) == floatpack.patterns_of(values)
  restored.map(value => value.bits()) == values.map(value => value.bits())
}

// `inspect` never fails on what was compressed, and gives the report that `compress` did.

pub fn f64s_keep_their_report(values: [F64]) -> Bool {
  claim succeeds and result

  keeps_report(values)
}

pub fn f32s_keep_their_report(values: [F32]) -> Bool {
  claim succeeds and result

  keeps_report(values)
}

pub fn u64s_keep_their_report(patterns: [u64]) -> Bool {
  claim succeeds and result

  keeps_report(patterns)
}

pub fn u32s_keep_their_report(patterns: [u32]) -> Bool {
  claim succeeds and result

  keeps_report(patterns)
}

fn keeps_report<T: floatpack.Value>(values: [T]) -> Bool {
  claim succeeds and result

  compressed = floatpack.compress(values)
  floatpack.inspect(compressed.bytes) == compressed.report
}

// Bytes that can be read are refused if they're cut short anywhere.

pub fn cut_bytes_give_no_report(bytes: [u8], size: Size) -> Bool {
  require size < bytes.size

  claim result

  _ = floatpack.inspect(bytes[..size]) catch _ { return true }
  _ = floatpack.inspect(bytes) catch _ { return true }
  false
}

pub fn cut_bytes_give_no_floats(bytes: [u8], size: Size) -> Bool {
  require size < bytes.size

  claim result

  refuses_one<F64>(bytes, size)
    and refuses_one<F32>(bytes, size)
    and refuses_one<u64>(bytes, size)
    and refuses_one<u32>(bytes, size)
}

// Whether `decompress` refuses the bytes, or else their first `size`.
fn refuses_one<T: floatpack.Value>(bytes: [u8], size: Size) -> Bool {
  require size < bytes.size

  claim result

  _ = floatpack.decompress<T>(bytes[..size]) catch _ { return true }
  _ = floatpack.decompress<T>(bytes) catch _ { return true }
  false
}
