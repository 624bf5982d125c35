# floatpack
floatpack is a Stet package that shrinks arrays of floats, and gives every float back bit for bit.
It's meant for columns that began as short decimals, such as prices, timestamps and measurements
with gaps. It finds those decimals again, and stores them as small integers.

## Using it
Make a program in an empty folder, and add the package to it. Adding it takes about a minute.

```sh
stet new . tool empty
stet add PATH/TO/THIS/FOLDER local/floatpack
```

Put this in src/main.stet, and run it with `stet run`. The comments show what it prints.

```stet
import local/floatpack

fn main() {
  prices = [19.99, 5.25, 120.0, -0.0, 74.5, 3.1, 42.42, 8.0]
  compressed = floatpack.compress(prices)
  for block in compressed.report.blocks { Console.print("{block}") }
  // 8 floats in 36 bytes: integers times 1e-2, 14 bits each, 0 exceptions, filler -0 for 1 float

  restored = floatpack.decompress<F64>(compressed.bytes)
  Console.print("{restored[0]}")  // 19.99

  longer = floatpack.append(compressed.bytes, [9.99, 15.0])
  Console.print("{floatpack.decompress<F64>(longer.bytes).size}")  // 10
}
```

demo/main.stet is a longer example. The package has four calls.

| Call | What it does |
|-|-|
| `compress(values)` | Returns the `bytes`, and a `report` of each block's method, size, exceptions and filler. It can't fail. |
| `decompress<T>(bytes)` | Returns the floats. It fails if the bytes are cut short or break a rule in FORMAT.md, or if a T would change them. |
| `inspect(bytes)` | Returns the report for bytes that were stored earlier. |
| `append(bytes, values)` | Returns the `bytes` and `report` of the stored floats followed by these. It fails if the values have the other precision, even if there are none, and otherwise only as `inspect` does. |

The values can be F64s or F32s, or their bit patterns as u64s or u32s. Floats and their patterns
give the same bytes, and either type can read them.

`append` carries the full blocks over as they are, even if an earlier release wrote them. It checks
and copies them all, but doesn't search them again. The new floats fill up a short last block, which
takes whatever method now suits it, and the rest go into new blocks. They may be floats or patterns,
whichever the stored ones were. Appending no floats gives back the bytes that went in.

## How it shrinks them
An array is cut into blocks of 1,024 floats, and each block takes the smallest of four methods. The
floats that its method can't hold are listed whole, as exceptions.

- A **decimal** stores integers of up to 15 digits, times one power of ten from 1e-22 to 1e22.
- A **series** stores the same integers as the step from each to the next.
- A **dictionary** stores up to 16 common runs of leading bits, and then each float's other bits,
  without the zeros that they end in.
- **Raw** stores the floats as they are.

A block may also have one **filler,** such as NaN or -9999. That's a bit pattern which is stored
once, with a bit for each float to mark where it occurs, and the other floats take a method as if it
weren't there. A block tries its commonest pattern, its commonest NaN, and its lowest and highest
floats. Its report's `filler` has the pattern and how many floats it stands for. The report's count
and size include those, and its method, bits and exceptions describe the others.

The format has two versions, which FORMAT.md describes. Version 2 added series and fillers, and an
array is only marked as version 2 if it uses one of those.

## Limits
- **There's no checksum.** Bytes that are cut short or impossible are refused, but a flipped bit can
  give wrong floats.
- **Stet's F64 and F32 have only one NaN.** So if your floats come from a file or another language,
  use their bit patterns. `decompress<F64>` fails sooner than drop a NaN's sign or payload. If you
  don't need those, write `floatpack.decompress<u64>(bytes).map(bits => F64.from_bits(bits))`.
- **Decompressing has no limit on its size.** Eight bytes can stand for 1,024 floats, so if the
  bytes are a stranger's, add up the counts from `inspect` before you decompress them.
- **A release that only has version 1 can't read version 2.** This release still reads what such a
  release stored. It gives any array either fewer bytes than that release did, or the very same
  bytes. If it gives fewer, that release refuses them as being from a later version. It does the
  same once appending has given an array a series or a filler.
- **Stet refuses `must not panic` in a file that calls this package,** since it doesn't use the
  package's claims for that line. Write `must only panic explicitly`, and put `claim never panics`
  on the function that makes the call. That does cover the package, as test/importer.sh shows.

## What shrinks poorly
These columns come back exactly, but take more bytes than you might expect. The sizes are for a
block of 1,024 F64s, which would take 8,192 bytes as they are.

- **Two different far-off markers in a block,** such as -9999 and 9999, since only one can be the
  filler. Temperatures that take 918 bytes with one marker take 2,317 with both.
- **A clock with a long pause inside a block.** Four readings a second take 21 bytes, or 3,085 if
  they stop for a day.
- **Decimals of 16 digits or more,** such as timestamps to the microsecond. Those take 6,152 bytes
  when they're about a second apart, and 405 if they're only to the millisecond.
- **Decimals that were widened from 32 bits, or computed by multiplying by 0.1.** Temperatures that
  take 781 bytes take 2,826 if they were widened, and 4,781 if they were multiplied. So store F32s
  as F32s, and divide by 10.

## Sizes and speeds
bench/main.stet measured these for ten million floats on one core of a Xeon:

| For each float | Bits | Compress | Decompress |
|-|-:|-:|-:|
| Prices from 0.00 to 99.99 | 14.1 | 19 ns | 5 ns |
| The same, with 5% missing | 14.5 | 34 ns | 7 ns |
| The same, with 95% missing | 1.9 | 37 ns | 4 ns |
| Timestamps about a second apart | 4.2 | 20 ns | 6 ns |
| Temperatures, of which 1% are -9999 | 7.1 | 27 ns | 6 ns |
| Full-precision F64s | 57.1 | 35 ns | 5 ns |
| Full-precision F32s | 27.9 | 48 ns | 4 ns |
| Random bits | 64.0 | 222 ns | 5 ns |

Appending 1,000 prices to ten million took 30 ms, where compressing them all took 213 ms.

## What's proved
The compiler proves each of these for every input.

- **The round trip.** Decompressing what was compressed, as the same type, always succeeds and gives
  the same bits in the same order. That holds for any array of any of the four types (proved.stet).
  Asking for the other precision always fails.
- **Integers.** A float is stored as an integer, or as a step to one, only if that integer decodes
  to its bits. The code checks that for each float as it compresses. A float that fails the check is
  an exception or the filler, and one that passes is never an exception.
- **Fillers.** A filler stands only for floats that have its exact pattern.
- **The smallest block tried.** Each block that `compress` writes is the smallest of five: raw, and
  whatever the decimal, dictionary, series and filler searches find. They win ties in that order. So
  data grows by at most 14 bytes, plus 3 for each block. What the searches find is only tested.
- **The version.** `compress` writes version 1 if no block has a series or a filler, and version 2
  if any does.
- **The report.** Every field of a report from `compress`, `append` or `inspect` says what's in the
  bytes, and the counts add up to the number of floats. Later, `inspect` gives that same report.
- **Appending.** The result holds the stored floats and then the new ones, in order, and every full
  block that was stored keeps its very bytes. Appending no floats changes no byte. Otherwise the
  remaining blocks and the version follow the rules above for `compress`.
- **When appending fails.** If the stored header has the other precision, `append` gives that error.
  Otherwise it fails just when `inspect` does, and with the same error.
- **What's refused.** `compress` and `append` only write bytes that keep the format's rules, and no
  call reads any others. So they refuse padding that isn't zero, two exceptions at one position, a
  count in more bytes than it needs, a decimal or a series that reaches 16 digits, and a series or a
  filler in version 1. Bytes that do keep the rules are always read, unless the type that's asked
  for has the other precision or would change a NaN.
- **Bytes that are cut short.** A stored array is refused if any bytes are taken off its end, or
  added to it.
- **No crashes.** No floats and no bytes can make a call panic or loop forever, short of running out
  of memory.

**That a later release reads what this one stored is only tested.** The proofs show that this
release's writer and reader agree. They use the reader's own limits, and its own way of turning a
code into a float, so a change to either could leave every proof true and misread old bytes. For a
dictionary, the step that joins a prefix, a suffix and zeros is proved, but not that the reader uses
its answer. The proofs also take the claims of Stet's own libraries as given.

## What's only tested
- **The format.** Tests check that the rules in the proofs are FORMAT.md's, and that each method's
  codes give the floats that it says. There are blocks worked by hand for each method and for a
  filler, and a second reader that's written from FORMAT.md alone (tests/plain_reader.tests). It has
  to agree on drawn floats, on drawn blocks that no search would make, and after any one bit of a
  short stream is flipped.
- **The searches.** No proof says that anything shrinks, since searches that found nothing would
  meet every claim. Nor does one say which fillers are tried, that the searches which are skipped
  for them couldn't have won, or who wins a tie among fillers or among series. A slow model
  (tests/smallest.tests) tries each power of ten, keeping every float that converts, and each
  dictionary that FORMAT.md allows, with each filler and with none. It has to give the same method,
  size and filler for each block, and the same places for a series.
- **Upgrading.** An array takes fewer bytes than in the last release that only had version 1, or has
  the very same bytes. tests/upgrade.tests has sizes and hashes from that release.
- **The same floats give the same bytes.** A block's bytes don't depend on the other blocks, and
  floats give the bytes that their bit patterns do. Appending to what this release wrote gives the
  bytes that compressing the whole array would.
- **The errors.** Apart from the wrong precision, only tests check which error each refusal gives.
  That includes `decompress` giving the wrong precision, as `append` does, when a block is damaged
  too. They also check the words that errors and reports print.
- **Releases.** A program that adds the package can be released, and then gives the same answers.
  test/importer.sh releases the example above, every call with each of the four types, and a program
  that proves its own calls.

No proof or test holds the speeds, which only the benchmark measures.

## Changing the package
floatpack.stet has the public types and calls, and src/array/ reads and writes whole arrays for
them. The rest of src/ is about one block, starting from src/block.stet. The tests of the calls in
general are in floatpack.tests, and tests/ has a file for each other topic. NOTES.md has the rules
that a change has to keep.

`stet prove --thorough` checks what's proved, and `stet test --thorough --scripts` checks what's
tested. After changing a claim, also run slow/as_dependency.sh, which proves every claim again from
another project. After changing a generic function, run slow/releases.sh, which releases programs
that make just one call. Only those two let `stet add` finish its own check of the package.
