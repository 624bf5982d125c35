# Notes

## Open questions
None.

## Rules that always hold
1. Every float comes back with the bits that it went in with, including negative zero, the
   infinities and every NaN.
2. A value is stored as an integer, or as a step to one, only after that integer has been turned
   back into the same bits. A filler stands only for its own exact pattern.
3. Each block is the smallest that was tried, so my data never grows by more than its headers.
4. The report says what's really in the bytes.
5. No input crashes or hangs my program, whether it's odd floats or damaged bytes, so long as the
   floats fit in memory.
6. Bytes that I stored stay readable. Any that keep FORMAT.md's rules are read, and no others. What
   version 1 refused stays refused under that number.
7. Upgrading never costs me a byte. Any array either takes fewer bytes than it did before there were
   series and fillers, or gives exactly the same bytes.
8. Appending gives an array that holds the stored floats and then the new ones, in order.
9. Appending leaves every full block that was stored with its very bytes, whoever wrote them.
10. The report that appending gives is the one that its bytes give later.
11. A program that makes any of the calls, with any of the four types, can be released. It then
    gives the answers that it gave before.

## Other rules
- Every NaN is kept through bit patterns, as u64s or u32s. If stored bytes hold a NaN that an F64 or
  an F32 would change, asking for that type fails.
- There's no checksum. Bytes that are cut short or impossible are refused, even where the floats are
  clear, as with padding that isn't zero. But a flipped bit can give wrong floats.
- Decompressing takes no limit, since the report gives the counts first.
- An array is marked as version 2 only if one of its blocks has a series or a filler. A release that
  only knows version 1 then calls it a later version, and not damaged. Appending some floats works
  the version out afresh, so it can fall to 1 as well as rise to 2. Appending none changes no byte.
- The smallest block wins. At equal sizes, no filler beats a filler, and a lower filler pattern
  beats a higher. Among methods the order is raw, decimal, dictionary, series. Among series, fewer
  places win.
- A series takes at most 24 bytes, plus its exceptions, plus for each float the bits needed for its
  largest step less its smallest. An exception counts as a step of zero.
- A block tries having no filler, and each of these as its one filler: its commonest pattern, its
  commonest NaN, and its lowest and highest floats. Those count the infinities but not NaNs, and
  -0.0 is below 0.0. Of patterns that are equally common, it tries the lower as an unsigned number.
- A block with a filler takes at most what its other floats would take alone, plus a bit for each
  float, rounded up to bytes, plus 12 bytes. "Alone" means by the smallest of the four methods, with
  no second filler.
- A report's count and size include the fillers. Its method, bits and exceptions describe the other
  floats, and are raw with no exceptions if there are none.
- The printed line shows a filler as a float of the block's precision. Negative zero is `-0`, and
  every NaN is `NaN`, so it's the report's pattern that tells NaNs apart.
- A block doesn't depend on any other, so searching the same floats always gives the same block. So
  appending to what this release wrote gives the bytes that compressing the whole array would.
- Appending refuses the other precision as soon as it has read the header, as decompressing does. So
  that's the error even if a block is damaged too.
- Appending F64s or F32s keeps a stored NaN that their type would change, and doesn't fail on it.
- Floats and their bit patterns give the same bytes, and either type can read them.
- Asking for the other precision fails, even where F32s could be widened exactly.
- A decimal block or a series keeps every float that converts, so one far from the rest widens all
  of its codes, unless it's the filler.
- A missing value that isn't the filler is an exception, which takes 10 bytes, or 6 for an F32.
- A few floats are stored raw if a method's parameters would cost more than it saves.
- On the benchmark's columns, compressing may take up to three times as long as it did before there
  were series and fillers, and decompressing twice.
- Appending 1,000 prices to ten million takes less than half as long as compressing them all.
