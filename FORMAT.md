# A fire's file
Numbers in the header and the checksum are little-endian.

| Bytes | Field |
|-|-|
| 3 | `FPC` |
| 1 | The version, which is 1 |
| 2 each | The grid's width and height, the tolerance, and how many hours there are |
| any | The body: each hour in turn, the homes' corrections, and zero bits up to a whole byte |
| 4 | The CRC-32 of all that comes before, as in gzip |

## Numbers in the body
Bits are packed from the lowest bit of each byte.

- `code(k)` is an Exp-Golomb code of order k. For a number n, let v be n + 2^k, and w the position of its highest bit. The code is w - k zero bits, a one bit, and then the w lower bits of v, lowest first.
- A code's w is at most 40.
- `signed(k)` writes 0, -1, 1, -2… as the `code(k)` of 0, 1, 2, 3…
- `below(n)` takes the fewest bits that can hold n - 1, lowest first. Its number must be less than n.

## An hour
Nothing has burned before hour 0. Each hour adds to what had burned before it.

| Field | Code |
|-|-|
| How many stretches | `code(0)` |
| Each stretch | below |
| How many patches | `code(0)` |
| Each patch, from the top down | below |

### A stretch
A stretch moves a part of the previous hour's decoded edge outward. What else is painted in the same hour doesn't change the edge that it follows.

A *place* on the edge is an unburned cell and its *wall*, which is the direction of a burned cell beside it. Directions 0 to 3 are +x, +y, -x and -y. Cells outside the grid count as burned. To find the next place:
1. Let *ahead* be the direction after the wall, modulo 4. While the cell ahead is burned, make that the wall and repeat. If all four are burned, the loop has just this place.
2. Step ahead. If the cell toward the wall from there is burned, that's the next place.
3. Otherwise step toward the wall too. The new wall is the opposite of *ahead*.

A stretch goes around its loop at most once. A run passes over some places, and then burns a disc at each of the next few. A disc of depth d, from 1 to 32, has the cells of the grid that are less than d - 1/2 from the place's cell.

| Field | Code |
|-|-|
| The first place's x, y and wall | `below(width)`, `below(height)`, `below(4)` |
| How many runs, less 1 | `code(2)` |
| For each run: 1 if it passes over any places | `below(2)` |
| … if so how many, less 1 | `code(2)` |
| … how many places it moves, less 1 | `code(k)`, where k is the tolerance's width in bits, but at most 6 |
| … its depth, less that of the stretch's previous run, or 1 | `signed(1)` |

### A patch
A patch is a stack of rectangles, called bands. Each starts on the row below the one before, and all its cells burn.

| Field | Code |
|-|-|
| Its top row, less that of the hour's previous patch, or 0 | `code(2)` |
| A column, which stands for both sides of the band before the first | `below(width)` |
| How many bands, less 1 | `code(0)` |
| For each band: how far its left side moved | `signed(0)` |
| … how far its right side moved. That's the column after its last | `signed(0)` |
| … its height, less 1 | `code(0)` |

## The homes' corrections
A marked home that stretches or patches burned too early has a correction, which replaces its hour of first burning. It doesn't change the edges that stretches follow. Other homes aren't stored.

| Field | Code |
|-|-|
| How many corrections | `code(0)` |
| For each, row by row: how many cells lie between it and the previous one, or before it | `code(k)`, where k is the width in bits of cells / (corrections + 1) / 4, but at most 16 |
| … its true hour, or the count of hours if it never burned | `below(hours + 1)` |

# A catalog's file
Numbers are little-endian. Beyond its fires' own bytes and names, it takes 29 bytes a fire, 4 a home and 30 more.

| Bytes | Field |
|-|-|
| 3 | `FCT` |
| 1 | The version, which is 1 |
| 2 each | The grid's width and height, and the tolerance |
| 8 | How many homes |
| 2 each | Each home's x and y. They're on the grid, once each, row by row |
| 8 | How many fires |
| any | Each fire, in the order added |
| 4 | The CRC-32C of all that comes before, as in iSCSI. It isn't the CRC that a fire's file has |

## A fire in a catalog
| Bytes | Field |
|-|-|
| 1 | Its name's size, from 1 up |
| any | Its name, in UTF-8, which no other fire has |
| 4 | Its weight, from 1 to 1,000,000 |
| 2 each | Its box's left, right, top and bottom |
| 8 | Its zones |
| 8 | Its file's size |
| any | Its file, which has the catalog's grid and no wider a tolerance |

The *box* is the smallest rectangle that has every cell that the fire's file shows as burned. Its right and bottom are the column and the row after its last. If nothing burned, the box and the zones are all zeros.

A cell of the box is in the zone column 8 × (x - left) / (right - left), rounded down, and likewise in a zone row. Bit 8 × row + column of the *zones* is set if any cell of that zone is shown as burned.
