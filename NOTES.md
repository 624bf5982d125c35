# Notes

## Open questions
- **Which NaNs does "the identical bit pattern" cover?** We take it to mean all of them. But Stet's
  F64 and F32 have only one NaN, and `from_bits` drops any other's sign and payload before this
  package could see it. So the package also takes and returns bit patterns, as u64 and u32, and
  those keep every NaN. If stored bytes hold a NaN that an F64 or an F32 would change, asking for
  that type fails.
- **Should damage be detected?** The spec doesn't ask for a checksum, so there's none. Bytes that
  are cut short or impossible are refused, but a flipped bit can give wrong floats. "Impossible"
  means that they break a rule in FORMAT.md, even one that leaves the floats clear, such as padding
  that isn't zero, since that's the only sign of damage there is. In a block of prices, over
  99% of the bits can be flipped unnoticed.
- **Should `decompress` take a limit on the number of floats?** The spec doesn't ask for one, so
  there's none, and 1 MB of valid bytes can ask for 1 GB. A caller who reads a stranger's bytes has
  to check the counts from `inspect` first, or can run out of memory. The alternative is an
  optional limit, with an error of its own.

## Rules that always hold
1. Every float comes back with the bits that it went in with, including negative zero, the
   infinities and every NaN.
2. A value is stored as an integer only after that integer has been turned back into the same bits.
3. Each block takes the smallest method that was tried, so my data never grows by more than its
   headers.
4. The report says what's really in the bytes.
5. No input crashes or hangs my program, whether it's odd floats or damaged bytes, so long as the
   floats fit in memory.
6. Bytes that I stored stay readable. Any that keep FORMAT.md's rules are read, and no others.

## Other rules
- If two methods give the same size, raw wins over decimal, and decimal over dictionary.
- A block doesn't depend on any other, so the same floats always give the same block.
- Floats and their bit patterns give the same bytes, and either type can read them.
- Asking for the other precision fails, even where F32s could be widened exactly.
- A decimal block keeps every float that converts, so one far from the rest widens all of its codes.
- A missing value among decimals is an exception, which takes 10 bytes, or 6 for an F32. Where most
  are missing, it's the others that are exceptions.
- A few floats are stored raw if a method's parameters would cost more than it saves.
