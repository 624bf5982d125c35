# Reviews

## 2027-01-07, at ac26d54
**I found no bug.**

### What I tried
All of it went through the optimized build, from callers that aren't committed.

- **Round trips and sizes.** 230,000 drawn arrays in both precisions, which mixed decimals, series,
  NaN payloads, -0.0, subnormals, powers of two, ties and integers at the 15-digit limit. A reader
  that I wrote from FORMAT.md gave the same bits. A search that skips nothing gave the same method,
  size and filler for every block. Floats and their patterns gave the same bytes.
- **Upgrading.** Each of those arrays was smaller than the release before series made it, or
  identical.
- **Appending.** Each was also cut in two, and the rest appended to this release's bytes and to that
  release's. The floats, the full blocks and the report were always right.
- **Damage.** 1.2 million streams that were cut short, or had a bit flipped or a byte put in.
  `decompress`, `inspect` and `append` refused just those that my reader did, and none panicked.
- **Odd input.** 15-digit decimals at all 45 powers of ten, NaNs computed at run time, compressed
  bytes stored as floats, two arrays end to end, and extreme fillers in the printed line.
- **Time.** Appending 1,000 floats to ten million took under a fifth as long as compressing them
  all, on 13 kinds of column. The slowest to compress was noise with 30% zeros, at 1 µs a float.

### For the owner to decide
README.md or NOTES.md names each of these, so none is a bug. But each could hurt a user.

1. **Damage usually gives wrong floats with no error,** as there's no checksum. Of the 14,488 bit
   flips in a block of prices, 14,391 were read. A flip can also invent a float: store the clock
   1,798,761,600 + i / 4 for i from 0 to 99, and flip the lowest bit of byte 4. It now holds 101
   readings, and `append` keeps the extra one.
2. **A stranger's bytes can fill memory,** as `decompress` takes no limit. 1 MB of blocks of zeros
   took 1 GB.
3. **One append can lock out an older reader.** Store that clock with the release before series, and
   append its next reading. That release then refuses the whole array, as a later version.
4. **One NaN from another language makes `decompress<F64>` refuse the whole array.** I stored the
   pattern 0xfff8000000000000, which is what 0.0 / 0.0 gives on x86. It still reads as u64s.
5. **A second marker for missing values can triple a block,** which has only one filler. 1,024
   temperatures take 781 bytes, and 2,317 once one of them is -9999 and another is 9999.
6. **Each append checks and copies the whole array.** That's about 30 ms at ten million floats, so a
   caller who appends one float at a time should batch them.

## 2027-01-07, at 05057d3
**I found one bug.** I saw no wrong float, report or error.

### The bug: a program that calls `compress` or `append` can't be released
**Input.** In an empty folder, run `stet new . tool empty` and
`stet add PATH/TO/THIS/FOLDER local/floatpack`. Put README.md's example in src/main.stet, or just
this, and run `stet release`:

```stet
import local/floatpack

fn main() {
  Console.print("{floatpack.compress([19.99, 5.25]).bytes.size}")
}
```

**The right answer** is a program, out/main, that prints 21. SPEC.md asks for a package that other
programs import, and a release is how they ship. The ticket says that the existing calls are
unchanged, and with the package from before appending (8374e74), this same program is released.

**What it did.** It exits with 1, and says "FAILED: 5 errors. Nothing was built." They're all
`unproved`, at floatpack.stet's lines 501, 526, 551, 552 and 553. The first is:

```
deps/local.floatpack/floatpack.stet:501:40: error: unproved: This index may be out of range, and
`must not panic` covers it. This is in package `local/floatpack`. Its author needs to fix it.
```

- It's the same for all four types, for `append` alone, with `--thorough` or `--fresh`, for
  `stet release --lib python`, and for the program in slow/importer.sh. The caller needs no `must`
  line to see it, so it isn't the limit that README.md gives for `must not panic`.
- A program that only calls `decompress`, or only `inspect`, is released.
- It began with cc03ed4. With stet 20270105-b000e3838, the commit before that one is released.
- Nothing warns of it sooner. In the caller's project, `stet run`, `stet build`,
  `stet prove --thorough` and `stet prove deps` pass. So does `stet release` in this folder.

### What else I tried
The first review used the optimized build and one earlier release, so I tried the others.

- **Other builds.** 4,000 drawn arrays in both precisions gave the same bytes, floats, reports and
  appends in JavaScript, in Wasm, in a development build and without AVX-512. I didn't try ARM.
- **Every earlier release.** 20,000 drawn arrays were written by each of 6cb47a6, e539d84, a844799
  and aeead6b. This release read them with the same reports, appended to them, and never took more
  bytes. An earlier release read each result whose version it knows.
- **The ticket's seven cases** give its sizes, reports and errors. A caller's own `Value` type can
  be compressed, appended to and read.
- **NOTES.md's speeds.** Compressing takes up to 2.5 times as long as before series and fillers, or
  2.8 without AVX-512, taking the best of five runs. The limit is 3, and single runs reached 3.1.
  Decompressing takes up to 1.5 times as long. Floats that I chose to slow the searches, with
  colliding hashes or every number of trailing zeros, took at most 2 µs each.
- **Powers of two,** at each power of ten, against exact arithmetic. The F32s 2^87 and 2^90 are
  exceptions in blocks where an integer gives them, though not the nearest one, as with 15,474,251
  times 1e19. That costs 6 bytes and changes no float, so I don't call it a bug.

### For the owner to decide
These follow from rules in README.md or NOTES.md, and only cost bytes. Each is 1,024 F64s, and the
sizes are the block's. Temperature i is (200 + (37 i mod 64)) / 10, and those take 781 bytes.

1. **One pause undoes a series.** The clock 1,798,761,600 + i / 4 takes 21 bytes, and 3,085 if a day
   is added from i = 512 on. A column that's appended to after each night's break would meet this.
2. **Timestamps to the microsecond hardly shrink,** since they have 16 digits. Readings about a
   second apart take 6,152 bytes, where the same to the millisecond take 405.
3. **Decimals that have been through an F32 or a multiplication aren't found.** The temperatures
   take 2,826 bytes as widened F32s, and 4,781 if they're computed with `* 0.1` in place of `/ 10`.
