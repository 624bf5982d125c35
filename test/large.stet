// Runs a long column through the built package. Its count takes four bytes, which no test's does.

import floatpack
import random

const count = 3_000_001

// Takes turns at blocks of prices with gaps, of full-precision floats, of noise, and of a clock
// that often reads -9999.
fn column() -> List<u64> {
  var rng = random.new(1)
  List.filled_by(count, at => match at / floatpack.block_length % 4 {
    0 => (if at % 97 == 1 { F64.nan() } else { F64(rng.below(10_000)) / 100.0 }).bits()
    1 => rng.normal().bits()
    2 => rng.next()
    else => (if at % 10 == 0 { -9999.0 } else { 1_798_761_600.0 + F64(at) / 4.0 }).bits()
  })
}

fn main() {
  patterns = column()
  floatpack.Compressed { bytes, report } = floatpack.compress(patterns)
  if not bytes.starts_with(['F', 'P', 2, 8, 0xc1, 0x8d, 0xb7, 0x01]) { panic("a wrong header") }
  if floatpack.decompress<u64>(bytes) != patterns { panic("the floats changed") }
  if floatpack.inspect(bytes) != report { panic("the reports differ") }

  // The stored count takes three bytes, so its blocks have to move along.
  longer = floatpack.append(floatpack.compress(patterns[..2_000_000]).bytes, patterns[2_000_000..])
  if longer.bytes != bytes or longer.report != report { panic("appending and compressing differ") }

  for index, block in report.blocks {
    is_expected = match index % 4 {
      0 => block.method == :decimal(2)
      1 => block.method is :dictionary(_)
      2 => block.method == :raw
      else => block.method == :series(2) and block.filler?.pattern == (-9999.0).bits()
    }

    if not is_expected { panic("block {index} is {block}") }
  }
}
