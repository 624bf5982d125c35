# floatpack
Shrinks arrays of floats that began as short decimals, such as prices and measurements, and gives
every float back bit for bit.

Add it with `stet add PATH/TO/THIS/FOLDER local/floatpack`, and then:

```stet
import local/floatpack

fn main() {
  prices = [19.99, 5.25, 120.0, -0.0, 74.5, 3.1, 42.42, 8.0]
  compressed = floatpack.compress(prices)
  for block in compressed.report.blocks { Console.print("{block}") }
  // 8 floats in 37 bytes: integers times 1e-2, 14 bits each, 1 exception

  restored = floatpack.decompress<F64>(compressed.bytes)
  Console.print("{restored[0]}")  // 19.99
}
```

| Call | What it does |
|-|-|
| `compress(values)` | Returns the `bytes`, and a `report` of each block's method, size and exceptions. It can't fail. |
| `decompress<T>(bytes)` | Returns the floats. It fails if the bytes are cut short or break a rule in FORMAT.md, or if a T would change them. |
| `inspect(bytes)` | Returns the report for bytes that were stored earlier. |

The values can be F64s or F32s, or their bit patterns as u64s or u32s. **If your floats come from a
file or another language, use the patterns,** because Stet's F64 and F32 have only one NaN.
`decompress<F64>` fails sooner than drop a NaN's sign or payload. If you don't need those, write
`floatpack.decompress<u64>(bytes).map(bits => F64.from_bits(bits))`.

There's no checksum, so a flipped bit can give wrong floats. Eight bytes can stand for 1,024 floats,
so if the bytes are a stranger's, add up the counts from `inspect` before you decompress them.

Stet refuses `must not panic` in a file that calls this package, since it doesn't use the package's
claims for that line. Write `must only panic explicitly`, and put `claim never panics` on the
function that makes the call. That does cover the package, as test/importer.sh shows.

demo/main.stet is a longer example, and FORMAT.md describes the bytes.

## Methods
Each block of 1,024 floats takes the smallest of these. The floats that its method can't hold are
listed whole, as exceptions.

- **Decimal:** integers of up to 15 digits, times one power of ten from 1e-22 to 1e22.
- **Dictionary:** up to 16 common runs of leading bits, and then each float's other bits, without
  the zeros that they end in.
- **Raw:** the floats as they are.

bench/main.stet measured these, for ten million floats on one core of a Xeon:

| For each float | Bits | Compress | Decompress |
|-|-:|-:|-:|
| Prices from 0.00 to 99.99 | 14.1 | 11 ns | 5 ns |
| The same, with 5% missing | 18.1 | 14 ns | 5 ns |
| The same, with 95% missing | 4.1 | 24 ns | 5 ns |
| Full-precision F64s | 57.1 | 24 ns | 6 ns |
| Full-precision F32s | 27.9 | 35 ns | 5 ns |
| Random bits | 64.0 | 122 ns | 6 ns |

## What's proved
- **The round trip.** Decompressing what was compressed, as the same type, always succeeds and gives
  the same bits in the same order. That holds for any array of any of the four types (proved.stet).
  Asking for the other precision always fails.
- **Integers.** A float is stored as an integer only if that integer decodes to its bits. Any other
  is an exception. The code checks that for each float as it compresses, and lists no float that
  its code gives back.
- **Dictionaries.** A code gives the prefix that it names, then its suffix, then the zeros.
- **The smallest block.** In the bytes that `compress` returns, each block is the smallest of three:
  raw, and whatever the decimal and dictionary searches find for its floats. Raw wins a tie, and
  then decimal. So data grows by at most 14 bytes, plus 3 for each block.
- **The report.** Each block's method, places or prefix width, bits, exception count and size are
  those in its bytes, and the counts add up to the number of floats. That holds for `compress`, and
  for any bytes that `inspect` reads. `inspect` always gives the report that `compress` did.
- **What's refused.** `compress` only writes bytes that keep the format's rules, and `decompress`
  and `inspect` read no others. So they refuse padding that isn't zero, two exceptions at one
  position, a count in more bytes than it needs, and a decimal of 16 digits. They read all bytes
  that do keep the rules, unless the type that's asked for would change a float.
- **Bytes that are cut short.** If `decompress` or `inspect` reads some bytes, it refuses them when
  any number are taken off their end, or added to it.
- **No crashes.** No floats and no bytes can make a call panic or loop forever, short of running out
  of memory.

The proofs take the claims of Stet's own libraries as given. Their "format's rules" are spec
functions in the source, which use the reader's own limits and its own arithmetic for turning a
decimal into a float. So a change to those could leave every proof true and stored bytes unreadable,
and it's the tests that catch it.

## What's only tested
- That those rules are FORMAT.md's, and that a decimal's code gives the float that it says. There
  are blocks worked by hand for each method, and a second reader that's written from FORMAT.md alone
  (tests/plain_reader.tests). It has to agree on drawn floats, on drawn blocks that no search would
  make, and after any one bit of a short stream is flipped.
- That anything shrinks, since searches that found nothing would meet every claim. A slow model
  tries each power of ten, keeping every float that converts, and each dictionary that FORMAT.md
  allows. It has to give the same method and size for each block.
- That a block's bytes don't depend on the other blocks, and that floats and their bit patterns give
  the same bytes.
- Which error each refusal gives, apart from the wrong precision.
- The words that errors and reports print.

`stet prove --thorough` and `stet test --thorough --scripts` check all of that. After changing a
claim, also run slow/as_dependency.sh, which proves every claim again from another project.
