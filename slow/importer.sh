#!/bin/sh
# Adds the package to a new project, and proves and runs a program there. An importer proves the
# generic calls for any type, and without proofs/found, so this can fail while `stet prove` passes.
# Run it from the package's top after changing a claim.
set -e
package=$(pwd)
project=$(mktemp -d)
trap 'rm -rf "$project"' EXIT
cd "$project"

stet new . tool empty >/dev/null
stet add "$package" local/floatpack
cat >src/main.stet <<'END'
must only panic explicitly

import local/floatpack

// This is the way that README.md gives to rule out a panic.
fn count_floats(bytes: [u8]) -> Size {
  claim never panics

  if floatpack.inspect(bytes).precision is :single {
    floatpack.decompress<F32>(bytes).size
  } else {
    floatpack.decompress<F64>(bytes).size
  }
}

fn comes_back(patterns: [u64]) -> Bool {
  claim never panics
  claim succeeds and result

  floatpack.decompress<u64>(floatpack.compress(patterns).bytes) == patterns
}

fn add_price(bytes: [u8], price: F64) -> List<u8> {
  claim never panics

  floatpack.append(bytes, [price]).bytes
}

fn main() -> u8 {
  prices = [19.99, 5.25, 120.0, -0.0, 74.5, 3.1, 42.42, 8.0]
  compressed = floatpack.compress(prices)
  is_right = compressed.bytes.size == 41
    and floatpack.inspect(compressed.bytes) == compressed.report
    and floatpack.decompress<F64>(compressed.bytes) == prices
    and count_floats(compressed.bytes) == 8
    and count_floats(add_price(compressed.bytes, 9.99)) == 9
    and comes_back(prices.map(price => price.bits()))

  if is_right { 0 } else { 1 }
}
END

stet prove --thorough
stet run
