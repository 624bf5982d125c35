// The round trip and the report, for each type. The package's users can't import this file.

import ./floatpack

// Decompressing what was compressed never fails, and gives the same bits in the same order.

pub fn u64s_come_back(patterns: [u64]) -> Bool {
  claim succeeds and result

  floatpack.decompress<u64>(floatpack.compress(patterns).bytes) == patterns
}

pub fn u32s_come_back(patterns: [u32]) -> Bool {
  claim succeeds and result

  floatpack.decompress<u32>(floatpack.compress(patterns).bytes) == patterns
}

pub fn f64s_come_back(values: [F64]) -> Bool {
  claim succeeds and result

  // A float's own pattern is never a NaN that its type would change.
  prove floatpack.can_hold<F64>(floatpack.patterns_of(values))
  restored = floatpack.decompress<F64>(floatpack.compress(values).bytes)

  // Without this step, the search for a proof runs close to its limit.
  prove floatpack.patterns_of(restored) == floatpack.patterns_of(values)
  restored.map(value => value.bits()) == values.map(value => value.bits())
}

pub fn f32s_come_back(values: [F32]) -> Bool {
  claim succeeds and result

  // A float's own pattern is never a NaN that its type would change.
  prove floatpack.can_hold<F32>(floatpack.patterns_of(values))
  restored = floatpack.decompress<F32>(floatpack.compress(values).bytes)

  // Without this step, the search for a proof runs close to its limit.
  prove floatpack.patterns_of(restored) == floatpack.patterns_of(values)
  restored.map(value => value.bits()) == values.map(value => value.bits())
}

// `inspect` never fails on what was compressed, and gives the report that `compress` did.

pub fn f64s_keep_their_report(values: [F64]) -> Bool {
  claim succeeds and result

  keeps_report(values)
}

pub fn f32s_keep_their_report(values: [F32]) -> Bool {
  claim succeeds and result

  keeps_report(values)
}

pub fn u64s_keep_their_report(patterns: [u64]) -> Bool {
  claim succeeds and result

  keeps_report(patterns)
}

pub fn u32s_keep_their_report(patterns: [u32]) -> Bool {
  claim succeeds and result

  keeps_report(patterns)
}

fn keeps_report<T: floatpack.Value>(values: [T]) -> Bool {
  claim succeeds and result

  compressed = floatpack.compress(values)
  floatpack.inspect(compressed.bytes) == compressed.report
}
