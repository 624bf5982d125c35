# Reviews

## 2027-01-07, at ac26d54
**I found no bug.**

### What I tried
All of it went through the optimized build, from callers that aren't committed.

- **Round trips and sizes.** 230,000 drawn arrays in both precisions, which mixed decimals, series,
  NaN payloads, -0.0, subnormals, powers of two, ties and integers at the 15-digit limit. A reader
  that I wrote from FORMAT.md gave the same bits. A search that skips nothing gave the same method,
  size and filler for every block. Floats and their patterns gave the same bytes.
- **Upgrading.** Each of those arrays was smaller than the release before series made it, or
  identical.
- **Appending.** Each was also cut in two, and the rest appended to this release's bytes and to that
  release's. The floats, the full blocks and the report were always right.
- **Damage.** 1.2 million streams that were cut short, or had a bit flipped or a byte put in.
  `decompress`, `inspect` and `append` refused just those that my reader did, and none panicked.
- **Odd input.** 15-digit decimals at all 45 powers of ten, NaNs computed at run time, compressed
  bytes stored as floats, two arrays end to end, and extreme fillers in the printed line.
- **Time.** Appending 1,000 floats to ten million took under a fifth as long as compressing them
  all, on 13 kinds of column. The slowest to compress was noise with 30% zeros, at 1 µs a float.

### For the owner to decide
README.md or NOTES.md names each of these, so none is a bug. But each could hurt a user.

1. **Damage usually gives wrong floats with no error,** as there's no checksum. Of the 14,488 bit
   flips in a block of prices, 14,391 were read. A flip can also invent a float: store the clock
   1,798,761,600 + i / 4 for i from 0 to 99, and flip the lowest bit of byte 4. It now holds 101
   readings, and `append` keeps the extra one.
2. **A stranger's bytes can fill memory,** as `decompress` takes no limit. 1 MB of blocks of zeros
   took 1 GB.
3. **One append can lock out an older reader.** Store that clock with the release before series, and
   append its next reading. That release then refuses the whole array, as a later version.
4. **One NaN from another language makes `decompress<F64>` refuse the whole array.** I stored the
   pattern 0xfff8000000000000, which is what 0.0 / 0.0 gives on x86. It still reads as u64s.
5. **A second marker for missing values can triple a block,** which has only one filler. 1,024
   temperatures take 781 bytes, and 2,317 once one of them is -9999 and another is 9999.
6. **Each append checks and copies the whole array.** That's about 30 ms at ten million floats, so a
   caller who appends one float at a time should batch them.
