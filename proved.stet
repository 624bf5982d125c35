// Laws that involve more than one function. The package's users can't import this file.

import ./floatpack
import ./src/block
import ./src/float { Precision }
import ./src/layout { block_length }
import ./src/packing

// Whichever method wins, the block gives back the bits that it was made from.
pub fn block_gives_back(patterns: [u64], precision: Precision) -> Bool {
  require patterns.size <= block_length
  proved require packing.all_fit(patterns, precision.width())

  claim result

  block.smallest(patterns, precision).patterns() == patterns
}

// A generic function is only proved for the types that it's called with, so these call it with
// each.
pub fn use_f64(values: [F64]) -> List<F64> { there_and_back(values) }
pub fn use_f32(values: [F32]) -> List<F32> { there_and_back(values) }
pub fn use_u64(values: [u64]) -> List<u64> { there_and_back(values) }
pub fn use_u32(values: [u32]) -> List<u32> { there_and_back(values) }

fn there_and_back<T: floatpack.Value>(values: [T]) -> List<T> {
  floatpack.decompress<T>(floatpack.compress(values).bytes)
}
