#!/bin/sh
# Releases the callers that test/importer.sh has no time for, one at a time, after a whole
# `stet add`. Run it from the package's top after changing a generic function.
. test/helpers/scratch_importer.sh

stet add "$package" local/floatpack

# Releases the program that's on standard input. Takes the lines that it should print.
release() {
  { printf 'import local/floatpack\n\n'; cat; } >src/main.stet
  stet release
  expect src/main.stet main "$@"
}

# Takes a program's only call, and the number that it should give.
release_alone() {
  printf 'fn main() { Console.print("{floatpack.%s}") }\n' "$1" | release "$2"
}

release_alone 'compress<F64>([19.99, 5.25]).bytes.size' 21
release_alone 'compress<u64>([F64(19.99).bits(), F64(5.25).bits()]).bytes.size' 21
release_alone 'compress<F32>([19.99, 5.25]).bytes.size' 16
release_alone 'compress<u32>([F32(19.99).bits(), F32(5.25).bits()]).bytes.size' 16
release_alone 'append([70, 80, 1, 8, 0], [19.99, 5.25]).bytes.size' 21
release_alone 'decompress<F64>([70, 80, 1, 8, 0]).size' 0
release_alone 'inspect([70, 80, 1, 8, 0]).blocks.size' 0

release 769 '1620 [781, 781, 52] true' 'the compressed floats are cut short' <<'END'
fn main() {
  temperatures = List.filled_by(2100, i => F64(200 + 37 * i % 64) / 10.0)
  stored = floatpack.compress(temperatures[..1000]).bytes
  Console.print("{stored.size}")

  floatpack.Compressed { bytes, report } = floatpack.append(stored, temperatures[1000..])
  sizes = report.blocks.map(block => block.size)
  Console.print("{bytes.size} {sizes} {floatpack.decompress<F64>(bytes) == temperatures}")

  _ = floatpack.append(stored[..stored.size - 1], temperatures[1000..]) catch problem {
    Console.print("{problem}")
  }
}
END
