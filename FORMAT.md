# The format
Numbers of several bytes are little-endian.

| Bytes | Field |
|-|-|
| 3 | `F`, `P` and the version, which is 1 |
| 1 | The size of a float: 4 or 8 |
| 1 to 10 | The number of floats, in LEB128 |
| The rest | A block for each 1,024 floats, and one for any that are left over |

## A block
A block's method turns each float into a *code*, and all of its codes have the same width.

| Bytes | Field |
|-|-|
| 1 | The method's number |
| count × width / 8, rounded up | The codes, lowest bit first, padded with zeros |

## Method 0: raw
A code is the float's own bit pattern.
