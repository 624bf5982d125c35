# Notes

## Open questions
None.

## Rules that always hold
1. Every float comes back with the bits that it went in with, including negative zero, the
   infinities and every NaN.
2. A value is stored as an integer, or as a step to one, only after that integer has been turned
   back into the same bits. A filler stands only for its own exact pattern.
3. Each block is the smallest that was tried, so my data never grows by more than its headers.
4. A report says what's really in the bytes, whichever call gives it, so they give the same one
   later.
5. No input crashes or hangs my program, whether it's odd floats or damaged bytes, so long as the
   floats fit in memory.
6. Bytes that I stored stay readable. Any that keep FORMAT.md's rules for their version are read,
   and no others.
7. Upgrading never costs me a byte. Any array either takes fewer bytes than it did in the releases
   that only had version 1, or gives exactly the same bytes.
8. Appending gives an array that holds the stored floats and then the new ones, in order. Every full
   block that was stored keeps its very bytes, whoever wrote them.
9. A program that makes any of the calls, with any of the four types, can be released, and releasing
   it changes none of its answers.

## Other rules
- A block's lowest and highest floats, which it tries as fillers, count the infinities but not NaNs,
  and -0.0 is below 0.0.
- Of patterns that are equally common, the lower as an unsigned number is tried as the filler. Of
  fillers that give the same size, the lower wins too.
- Of series that have the same size, the one with fewer places wins.
- A decimal or a series keeps every float that converts, so one far from the rest widens all of its
  codes, unless it's the filler.
- A missing value that isn't the filler is an exception, which takes 10 bytes, or 6 for an F32.
- A series takes at most 24 bytes, plus its exceptions, plus for each float the bits needed for its
  largest step less its smallest. An exception counts as a step of zero.
- A block with a filler takes at most what its other floats would take alone, plus a bit for each
  float, rounded up to bytes, plus 12 bytes. "Alone" means by the smallest of the four methods, with
  no second filler.
- If every float in a block is the filler, its report says raw, with no exceptions.
- The printed line shows a filler as a float of the block's precision. Negative zero is `-0`, and
  every NaN is `NaN`, so it's the report's pattern that tells NaNs apart.
- Appending some floats works the version out afresh, so it can fall to 1 as well as rise to 2.
- Appending F64s or F32s keeps a stored NaN that their type would change, and doesn't fail on it.
- On the benchmark's columns, compressing may take up to three times as long as it did in the last
  release that only had version 1, and decompressing twice.
- Appending 1,000 prices to ten million takes less than half as long as compressing them all.
