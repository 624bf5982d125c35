// Compresses three columns of floats, and prints what became of them.

import floatpack
import random

fn show(name: Str, values: [F64]) {
  compressed = floatpack.compress(values)
  restored = floatpack.decompress<F64>(compressed.bytes)
  is_same = restored.map(value => value.bits()) == values.map(value => value.bits())
  verdict = if is_same { "identical" } else { "CHANGED" }
  Console.print("{name}: {8 * values.size} bytes became {compressed.bytes.size}, {verdict}")
  for block in compressed.report.blocks { Console.print("  {block}") }
}

fn main() {
  var rng = random.new(7)
  show("prices", List.filled_by(2000, _ => F64(500 + rng.below(9500)) / 100.0))

  var temperatures = List.filled_by(1000, _ => F64(rng.below(400) - 100) / 10.0)
  temperatures[17] = F64.nan()  // The sensor missed a reading,
  temperatures[18] = -0.0       // and rounded one up from just below zero.
  show("temperatures", temperatures)

  show("square roots", List.filled_by(1000, i => F64(i).sqrt()))
}
