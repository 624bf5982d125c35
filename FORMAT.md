# The format
Numbers of several bytes are little-endian.

Bytes that break any rule on this page are *impossible*, and a reader refuses them. It doesn't check
a writer's choices, so a block that's larger than it needs to be, or that lists a float as an
exception when its code would have done, is still read.

| Bytes | Field |
|-|-|
| 3 | `F`, `P` and the version, which is 1 or 2 |
| 1 | The size of a float: 4 or 8 |
| 1 to 9 | The number of floats, up to 2^56, in as few LEB128 bytes as it takes |
| The rest | A block for each 1,024 floats, and one for any that are left over. Nothing follows them |

Version 1 has methods 0 to 2, and a block that starts with any other byte is impossible in it.
Version 2 adds the series and the filler. `compress` writes version 1 unless a block needs version 2,
and so does `append` if it adds any floats.

## A block
A block is a body, or else a filler and then a body. A filler's first byte is 4, and no body's is.

## A filler
A filler is one bit pattern, and a *mark* for each float in the block that has it.

| Bytes | Field |
|-|-|
| 1 | The number 4 |
| 4 or 8 | The bit pattern |
| count / 8, rounded up | A bit for each float, which is 1 to mark it, lowest bit first, padded with zeros |

The body holds the floats that aren't marked, in order, as if the others weren't there. So its count
is the number of those, which may be 0, and its positions and steps skip the marked floats. A second
filler is impossible. One that marks no floats, or leaves its own pattern in the body, is read.

## A body
A body's method turns each float into a *code*, and all of its codes have the same width. A float
that its code doesn't give back is an *exception*, and replaces whatever its code gives.

| Bytes | Field |
|-|-|
| 1 | The method's number |
| It depends | The method's parameters |
| count × width / 8, rounded up | The codes, lowest bit first, padded with zeros |
| 2 | The number of exceptions, which is at most the count |
| 6 or 10 for each | An exception's position in the body, in 2 bytes, and then its bit pattern |

Positions count from 0, and are less than the count. They may be in any order, but no two are the
same.

## Method 0: raw
It has no parameters, and a code is the float's own bit pattern.

## Method 1: decimal
| Bytes | Parameter |
|-|-|
| 1 | `places`, signed, from -22 to 22 |
| 1 | The width of a code, up to 51 |
| 8 | `base`, signed, of at most 15 digits |

A code stands for the 64-bit float nearest to (base + code) / 10^places. For 32-bit floats, that's
then rounded again. Ties go to even. Every base + code has at most 15 digits, even where an exception
replaces it.

## Method 2: dictionary
From its highest bit down, a float is a prefix of 1 to 16 bits, a suffix, and some zeros.

| Bytes | Parameter |
|-|-|
| 1 | The width of an index, up to 4, and no more than a prefix's |
| 1 | The width of a suffix |
| 1 | The number of zeros, up to 48 |
| 2 for each possible index | The prefixes, each of which fits in a prefix's width |

A code's high bits are the index of its prefix, and its low bits are the suffix.

## Method 3: series
| Bytes | Parameter |
|-|-|
| 1 | `places`, signed, from -22 to 22 |
| 1 | The width of a code, up to 52 |
| 8 | `base`, signed, of at most 15 digits |
| 8 | `least_step`, signed, from -1,999,999,999,999,998 to 1,999,999,999,999,998 |

Each code gives an integer. The body's first is base + code, and each other is the one before it +
least_step + code. An integer stands for a float just as a decimal's base + code does. Every integer
has at most 15 digits, whether it's positive or negative.

An exception replaces a float, and not its integer. So that integer still has at most 15 digits, and
the next step is from it. `compress` gives an exception the integer before it, which is a step of
zero. If there's none before it, it takes the body's first.
