// The round trip, the report and appending, for each type. Users can't import this file.

import ./floatpack

// Decompressing what was compressed never fails, and gives the same bits in the same order.

pub fn u64s_come_back(patterns: [u64]) -> Bool {
  claim succeeds and result

  floatpack.decompress<u64>(floatpack.compress(patterns).bytes) == patterns
}

pub fn u32s_come_back(patterns: [u32]) -> Bool {
  claim succeeds and result

  // Without this step, the search for a proof runs close to its limit.
  prove floatpack.can_hold<u32>(floatpack.patterns_of(patterns))
  restored = floatpack.decompress<u32>(floatpack.compress(patterns).bytes)
  restored == patterns
}

pub fn f64s_come_back(values: [F64]) -> Bool {
  claim succeeds and result

  // A float's own pattern is never a NaN that its type would change.
  prove floatpack.can_hold<F64>(floatpack.patterns_of(values))
  restored = floatpack.decompress<F64>(floatpack.compress(values).bytes)

  // Without this step, the search for a proof runs close to its limit.
  prove floatpack.patterns_of(restored) == floatpack.patterns_of(values)
  restored.map(value => value.bits()) == values.map(value => value.bits())
}

pub fn f32s_come_back(values: [F32]) -> Bool {
  claim succeeds and result

  // A float's own pattern is never a NaN that its type would change.
  prove floatpack.can_hold<F32>(floatpack.patterns_of(values))
  restored = floatpack.decompress<F32>(floatpack.compress(values).bytes)

  // Without this step, the search for a proof runs close to its limit.
  prove floatpack.patterns_of(restored) == floatpack.patterns_of(values)
  restored.map(value => value.bits()) == values.map(value => value.bits())
}

// `inspect` never fails on what was compressed, and gives the report that `compress` did.

pub fn f64s_keep_their_report(values: [F64]) -> Bool {
  claim succeeds and result

  keeps_report(values)
}

pub fn f32s_keep_their_report(values: [F32]) -> Bool {
  claim succeeds and result

  keeps_report(values)
}

pub fn u64s_keep_their_report(patterns: [u64]) -> Bool {
  claim succeeds and result

  keeps_report(patterns)
}

pub fn u32s_keep_their_report(patterns: [u32]) -> Bool {
  claim succeeds and result

  keeps_report(patterns)
}

fn keeps_report<T: floatpack.Value>(values: [T]) -> Bool {
  claim succeeds and result

  compressed = floatpack.compress(values)
  floatpack.inspect(compressed.bytes) == compressed.report
}

// Appending to bytes that hold some floats never fails, and gives those and then the new ones. They
// are read as bit patterns, so this covers every stored NaN.

pub fn f64s_are_appended(bytes: [u8], values: [F64]) -> Bool {
  claim succeeds and result

  follows<u64, F64>(bytes, values, values.map(value => value.bits()))
}

pub fn f32s_are_appended(bytes: [u8], values: [F32]) -> Bool {
  claim succeeds and result

  follows<u32, F32>(bytes, values, values.map(value => value.bits()))
}

pub fn u64s_are_appended(bytes: [u8], patterns: [u64]) -> Bool {
  claim succeeds and result

  follows<u64, u64>(bytes, patterns, patterns)
}

pub fn u32s_are_appended(bytes: [u8], patterns: [u32]) -> Bool {
  claim succeeds and result

  follows<u32, u32>(bytes, patterns, patterns)
}

// Whether appending the values puts these bit patterns after the stored ones.
fn follows<Bits: floatpack.Value + Equal, T: floatpack.Value>(
  bytes: [u8],
  values: [T],
  patterns: [Bits],
) -> Bool {
  proved require Bits.precision == T.precision
  proved require floatpack.patterns_of(patterns) == floatpack.patterns_of(values)

  claim succeeds and result

  stored = floatpack.decompress<Bits>(bytes) catch _ { return true }
  spec before = floatpack.patterns_of(stored)
  all = stored + patterns
  spec expected = floatpack.patterns_of(all)
  prove expected == before + floatpack.patterns_of(values)
  prove floatpack.can_hold<Bits>(expected)
  restored = floatpack.decompress<Bits>(floatpack.append(bytes, values).bytes)
  prove floatpack.patterns_of(restored) == expected
  restored == all
}

// `inspect` never fails on what appending gave, and gives the report that `append` did.

pub fn appended_bytes_keep_their_report(
  bytes: [u8],
  f64s: [F64],
  f32s: [F32],
  u64s: [u64],
  u32s: [u32],
) -> Bool {
  claim succeeds and result

  keeps_appended_report(bytes, f64s)
    and keeps_appended_report(bytes, f32s)
    and keeps_appended_report(bytes, u64s)
    and keeps_appended_report(bytes, u32s)
}

fn keeps_appended_report<T: floatpack.Value>(bytes: [u8], values: [T]) -> Bool {
  claim succeeds and result

  longer = floatpack.append(bytes, values) catch _ { return true }
  floatpack.inspect(longer.bytes) == longer.report
}

// Bytes that can be read are refused if they're cut short anywhere.

pub fn cut_bytes_give_no_report(bytes: [u8], size: Size) -> Bool {
  require size < bytes.size

  claim result

  _ = floatpack.inspect(bytes[..size]) catch _ { return true }
  _ = floatpack.inspect(bytes) catch _ { return true }
  false
}

pub fn cut_bytes_give_no_floats(bytes: [u8], size: Size) -> Bool {
  require size < bytes.size

  claim result

  refuses_one<F64>(bytes, size)
    and refuses_one<F32>(bytes, size)
    and refuses_one<u64>(bytes, size)
    and refuses_one<u32>(bytes, size)
}

// Whether `decompress` refuses the bytes, or else their first `size`.
fn refuses_one<T: floatpack.Value>(bytes: [u8], size: Size) -> Bool {
  require size < bytes.size

  claim result

  _ = floatpack.decompress<T>(bytes[..size]) catch _ { return true }
  _ = floatpack.decompress<T>(bytes) catch _ { return true }
  false
}
