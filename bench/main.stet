// Times the package on several kinds of column, of ten million floats each.

import floatpack
import random

const count = 10_000_000
const rounds = 3

fn time<T: floatpack.Value + Equal>(name: Str, values: [T]) {
  var compressing = 24h, decompressing = 24h, size = 0
  for _ in 0..rounds {
    start = Clock.monotonic()
    bytes = floatpack.compress(values).bytes
    middle = Clock.monotonic()
    restored = floatpack.decompress<T>(bytes)
    decompressing = min(decompressing, Clock.monotonic() - middle)
    compressing = min(compressing, middle - start)
    size = bytes.size
    if restored != values { panic("the floats changed") }
  }

  bits = (F64(8 * size) / F64(count)).to_fixed(1)
  Console.print(
    "{name.pad_end(24)}{bits.pad_start(6)}{per_float(compressing)}{per_float(decompressing)}"
  )
}

// Compares appending the prices after the first ten million with compressing them all.
fn time_appending(prices: [F64]) {
  stored = floatpack.compress(prices[..count]).bytes
  var appending = 24h, compressing = 24h
  for _ in 0..rounds {
    start = Clock.monotonic()
    appended = floatpack.append(stored, prices[count..])
    middle = Clock.monotonic()
    compressed = floatpack.compress(prices)
    compressing = min(compressing, Clock.monotonic() - middle)
    appending = min(appending, middle - start)
    if appended != compressed { panic("appending and compressing differ") }
  }

  Console.print(
    "Appending {(prices.size - count).with_commas()} prices takes {appending.ms()} ms, "
      + "and compressing all {prices.size.with_commas()} takes {compressing.ms()} ms."
  )
}

fn per_float(total: Duration) -> Text {
  (total.float_seconds() * 1e9 / F64(count)).to_fixed(1).pad_start(15)
}

fn main() {
  var rng = random.new(1)
  Console.print("For each float:           bits    compress ns  decompress ns")

  prices = List.filled_by(count, _ => F64(rng.below(10_000)) / 100.0)
  time("prices", prices)
  time("prices as F32s", prices.map(price => F32(price)))
  with_gaps = prices.map(price => if rng.below(20) == 0 { F64.nan() } else { price })
  time("prices, 5% missing", with_gaps.map(price => price.bits()))  // A NaN isn't == to itself.
  sparse = prices.map(price => if rng.below(20) == 0 { price } else { F64.nan() })
  time("prices, 95% missing", sparse.map(price => price.bits()))
  time("whole numbers", List.filled_by(count, _ => F64(rng.below(1000))))
  time("full precision", List.filled_by(count, _ => rng.normal()))
  time("full precision F32s", List.filled_by(count, _ => F32(rng.normal())))
  time("random bits", List.filled_by(count, _ => rng.next()))

  // About a second apart, to the millisecond.
  time(
    "timestamps",
    List.filled_by(count, i => F64(1_798_761_600_000 + 1000 * i + rng.below(8)) / 1000.0),
  )
  time("temperatures, 1% -9999", List.filled_by(count, _ => {
    if rng.below(100) == 0 { -9999.0 } else { F64(200 + rng.below(64)) / 10.0 }
  }))

  time_appending(prices + List.filled_by(1000, _ => F64(rng.below(10_000)) / 100.0))
}
