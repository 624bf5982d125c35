// Runs a long column through the built package. Its count takes four bytes, which no test's does.

import floatpack
import random

const count = 3_000_001

// Takes turns at blocks of prices with gaps, of full-precision floats and of noise.
fn column() -> List<u64> {
  var rng = random.new(1)
  List.filled_by(count, at => match at / floatpack.block_length % 3 {
    0 => (if at % 97 == 1 { F64.nan() } else { F64(rng.below(10_000)) / 100.0 }).bits()
    1 => rng.normal().bits()
    else => rng.next()
  })
}

fn main() {
  patterns = column()
  floatpack.Compressed { bytes, report } = floatpack.compress(patterns)
  if not bytes.starts_with(['F', 'P', 1, 8, 0xc1, 0x8d, 0xb7, 0x01]) { panic("a wrong header") }
  if floatpack.decompress<u64>(bytes) != patterns { panic("the floats changed") }
  if floatpack.inspect(bytes) != report { panic("the reports differ") }

  for index, block in report.blocks {
    is_expected = match index % 3 {
      0 => block.method == :decimal(2)
      1 => block.method is :dictionary(_)
      else => block.method == :raw
    }

    if not is_expected { panic("block {index} is {block}") }
  }
}
