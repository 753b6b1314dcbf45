# The file format
Numbers in the header and the checksum are little-endian.

| Bytes | Field |
|-|-|
| 3 | `FPC` |
| 1 | The version, which is 1 |
| 2 each | The grid's width and height, the tolerance, and how many hours there are |
| any | The body: each hour in turn, and zero bits up to a whole byte |
| 4 | The CRC-32 of all that comes before, as in gzip |

## Numbers in the body
Bits are packed from the lowest bit of each byte.

- `code(k)` is an Exp-Golomb code of order k. For a number n, let v be n + 2^k, and w the position of its highest bit. The code is w - k zero bits, a one bit, and then the w lower bits of v, lowest first.
- `signed(k)` writes 0, -1, 1, -2… as the `code(k)` of 0, 1, 2, 3…
- `below(n)` takes the fewest bits that can hold n - 1, lowest first.

## An hour
| Field | Code |
|-|-|
| How many patches | `code(0)` |
| Each patch, from the top down | below |

### A patch
A patch is a stack of rectangles, called bands. Each starts on the row below the one before, and all its cells burn.

| Field | Code |
|-|-|
| Its top row, less that of the hour's previous patch, or 0 | `code(2)` |
| A column, which stands for both sides of the band before the first | `below(width)` |
| How many bands, less 1 | `code(0)` |
| For each band: how far its left side moved | `signed(1)` |
| … how far its right side moved. That's the column after its last | `signed(1)` |
| … its height, less 1 | `code(0)` |
