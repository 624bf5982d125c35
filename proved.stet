// The round trip, for each type that can be compressed. The package's users can't import this file.

import ./floatpack

// Decompressing what was compressed never fails, and gives the same bits in the same order.

pub fn u64s_come_back(patterns: [u64]) -> Bool {
  claim succeeds and result

  floatpack.decompress<u64>(floatpack.compress(patterns).bytes) == patterns
}

pub fn u32s_come_back(patterns: [u32]) -> Bool {
  claim succeeds and result

  floatpack.decompress<u32>(floatpack.compress(patterns).bytes) == patterns
}

pub fn f64s_come_back(values: [F64]) -> Bool {
  claim succeeds and result

  restored = floatpack.decompress<F64>(floatpack.compress(values).bytes)
  restored.map(value => value.bits()) == values.map(value => value.bits())
}

pub fn f32s_come_back(values: [F32]) -> Bool {
  claim succeeds and result

  restored = floatpack.decompress<F32>(floatpack.compress(values).bytes)
  restored.map(value => value.bits()) == values.map(value => value.bits())
}
