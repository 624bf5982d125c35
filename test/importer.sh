#!/bin/sh
# Adds the package to a new project, and releases programs there that call it. That can fail while
# `stet prove` passes, since an importer's release proves the guards in generic functions again, and
# without their claims. A release proves a program's own claims too. Each program has to print the
# same before and after it's released.
. test/helpers/scratch_importer.sh

# `stet add` copies the package at once, and then takes a minute over guards that `stet prove` also
# proves. So it's stopped there, which leaves what a fresh clone of an importer has. The scripts in
# slow/ let it finish.
stet add "$package" local/floatpack >add.log 2>&1 &
adding=$!
while kill -0 $adding 2>/dev/null && ! grep -qs 'added to deps/' add.log; do sleep 0.1; done
kill $adding 2>/dev/null || true
wait $adding 2>/dev/null || true
grep -q '^package local/floatpack ' package.stet || { cat add.log; exit 1; }

sed -n '/^```stet$/,/^```$/{/^```/!p;}' "$package/README.md" >src/main.stet

# A generic function is proved for each type that it's called with, so this tries them all.
mkdir src/every_type
cat >src/every_type/main.stet <<'END'
import local/floatpack

fn call_all<T: floatpack.Value + Equal>(values: [T]) {
  stored = floatpack.compress(values).bytes
  longer = floatpack.append(stored, values).bytes
  counts = floatpack.inspect(longer).blocks.map(block => block.count)
  Console.print("{stored.size} {counts} {floatpack.decompress<T>(longer) == values + values}")
}

fn main() {
  prices = [19.99, 5.25]
  call_all(prices)
  call_all(prices.map(price => price.bits()))
  call_all(prices.map(price => F32(price)))
  call_all(prices.map(price => F32(price).bits()))
}
END

mkdir src/proved_calls
cat >src/proved_calls/main.stet <<'END'
must only panic explicitly

import local/floatpack

// This is the way that README.md gives to rule out a panic.
fn count_floats(bytes: [u8]) -> Size {
  claim never panics

  if floatpack.inspect(bytes).precision is :single {
    floatpack.decompress<F32>(bytes).size
  } else {
    floatpack.decompress<F64>(bytes).size
  }
}

fn comes_back(patterns: [u64]) -> Bool {
  claim never panics
  claim succeeds and result

  floatpack.decompress<u64>(floatpack.compress(patterns).bytes) == patterns
}

fn add_price(bytes: [u8], price: F64) -> List<u8> {
  claim never panics

  floatpack.append(bytes, [price]).bytes
}

fn main() {
  prices = [19.99, 5.25, 120.0, -0.0, 74.5, 3.1, 42.42, 8.0]
  floatpack.Compressed { bytes, report } = floatpack.compress(prices)
  is_right = floatpack.inspect(bytes) == report
    and floatpack.decompress<F64>(bytes) == prices
    and comes_back(prices.map(price => price.bits()))

  longer = add_price(bytes, 9.99)
  Console.print("{bytes.size} {count_floats(bytes)} {count_floats(longer)} {is_right}")
}
END

stet release

expect src/main.stet main \
  '8 floats in 36 bytes: integers times 1e-2, 14 bits each, 0 exceptions, filler -0 for 1 float' \
  19.99 10
expect src/every_type/main.stet every_type '21 [4] true' '21 [4] true' '16 [4] true' '16 [4] true'
expect src/proved_calls/main.stet proved_calls '41 8 9 true'
