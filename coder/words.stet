// A bitmap's words. Only the tiles that have been changed take any memory, or any time to search.

import ./grid { Grid }
import ./tiles { TileNumber, Tiles, Word, first_cell_of, word_count }

type Tile = [u64; 64]

const empty_tile: Tile = [0; 64]

pub type Shift = Int where 0 <= it < 64

// Some cells of one word.
pub data Piece { word: Word, cells: u64 }

pub type Words {
  // At first, the bits that are set are those of this grid's cells, or there are none.
  pub readonly start: Grid?,
  // What an unchanged tile of that grid has: in the middle, the last row, the last strip, or both.
  unchanged: List<Tile>,
  changed: Tiles<Tile> = Tiles<Tile>.new(),
}

Words is Equal

pub spec fn Words.value(self, word: Int) -> u64 { @tile(word >> 6)[word & 63] }

pub fn Words.empty() -> Words { Words { start: none, unchanged: [] } }

pub fn Words.full(grid: Grid) -> Words {
  (columns_left, rows_left) = (((grid.width - 1) & 63) + 1, ((grid.height - 1) & 63) + 1)
  unchanged = [
    filled_tile(64, 64),
    filled_tile(64, rows_left),
    filled_tile(columns_left, 64),
    filled_tile(columns_left, rows_left),
  ]

  Words { start: grid, unchanged }
}

fn filled_tile(width: Int, height: Int) -> Tile {
  var tile = empty_tile
  tile[..height].fill(columns(0, width))
  tile
}

inline fn Words.tile(self, number: Int) -> read Tile {
  if @changed.get(number) is some(tile) { tile } else { @unchanged_tile(number) }
}

fn Words.unchanged_tile(self, number: Int) -> read Tile {
  grid = @start else return empty_tile
  corner = first_cell_of(64 * (TileNumber.of(number) else return empty_tile))
  if not grid.has(corner) { return empty_tile }
  @unchanged[2 * Int(corner.x + 64 >= grid.width) + Int(corner.y + 64 >= grid.height)]
}

fn Words.own_tile(edit self, number: TileNumber) -> edit Tile {
  if @changed.get(number) is none { @copy_tile(number) }
  @changed.get(number) else panic("the tile was just copied")
}

fn Words.copy_tile(edit self, number: TileNumber) {
  @changed.put(number, Box.of(@unchanged_tile(number)))
}

pub inline fn Words.get(self, word: Int) -> u64 { @tile(word >> 6)[word & 63] }

// Adding no bits takes no memory. So sets that start empty and only grow are equal if their bits
// are.
pub inline fn Words.add(edit self, word: Word, bits: u64) {
  if bits != 0 { @own_tile(word >> 6)[word & 63] |= bits }
}

pub inline fn Words.remove(edit self, word: Word, bits: u64) {
  @own_tile(word >> 6)[word & 63] &= ~bits
}

// Removes some bits from each of the words in from..to.
pub inline fn Words.remove_each(edit self, from: Int, to: Int, bits_of: fn(Int) -> u64) {
  var start = from
  while start < to {
    end = min(to, (start | 63) + 1)
    edit tile = @own_tile(start >> 6)
    for word in start..end { tile[word & 63] &= ~bits_of(word) }
    start = end
  }
}

// Whether any of the words in from..to has any of the bits.
pub inline fn Words.have_any(self, from: Int, to: Int, bits: u64) -> Bool {
  var start = from
  while start < to {
    end = min(to, (start | 63) + 1)
    if @tile(start >> 6)[start & 63..(start & 63) + end - start].any(word => (word & bits) != 0) {
      return true
    }

    start = end
  }

  false
}

// Removes a shape from the words that run down from `top`. Its rows come in aligned blocks of four,
// and are shifted left and then right.
pub inline fn Words.remove_shape(edit self, top: Int, rows: [u64], left: Shift, right: Shift) {
  var row: Size = 0
  while row + 4 <= rows.size {
    edit tile = @own_tile((top + row) >> 6)
    at = (top + row) & 60
    var block = [u64(0); 4]
    for k in 0..4 {
      block[k] = tile[at + k] & ~((rows[row + k] <<% left) >> right)
    }

    for k in 0..4 { tile[at + k] = block[k] }
    row += 4
  }
}

// Whether the words have any bit of a shape, which is given as it is to `remove_shape`.
pub inline fn Words.have_any_of_shape(
  self,
  top: Int,
  rows: [u64],
  left: Shift,
  right: Shift,
) -> Bool {
  var found = [u64(0); 4], row: Size = 0
  while row + 4 <= rows.size {
    tile = @tile((top + row) >> 6)
    at = (top + row) & 60
    for k in 0..4 {
      found[k] |= tile[at + k] & ((rows[row + k] <<% left) >> right)
    }

    row += 4
  }

  var any_found = u64(0)
  for k in 0..4 { any_found |= found[k] }
  any_found != 0
}

// Returns the bits that both have, in order.
pub fn Words.shared_with(self, other: Words) -> List<Piece> {
  matching_pieces(self, other, 0, @tiles_with_bits())
}

// Returns the bits that these have and the others don't, in order. If the others started with a
// grid's cells, these mustn't have any outside it.
pub fn Words.beyond(self, other: Words) -> List<Piece> {
  numbers = if other.start is none { @tiles_with_bits() } else { other.changed.numbers() }
  matching_pieces(self, other, u64.max_value(), numbers)
}

// Returns, in order, some tiles that have all the bits that are set.
fn Words.tiles_with_bits(self) -> List<TileNumber> {
  if @start is some(grid) { tiles.covering(grid) } else { @changed.numbers() }
}

// Few words match, so this tests a block of them at once before it looks at any one.
simd fn matching_pieces(
  first: Words,
  second: Words,
  flip: u64,
  numbers: [TileNumber],
) -> List<Piece> {
  var found = List<Piece>()
  for number in numbers {
    ours = first.tile(number)
    theirs = second.tile(number)
    for start in 0..64 by 16 {
      var any_match = u64(0)
      for k in 0..16 { any_match |= ours[start + k] & (theirs[start + k] ^ flip) }
      if any_match == 0 { continue }

      for row in start..start + 16 {
        cells = ours[row] & (theirs[row] ^ flip)
        if cells != 0 { found.push(Piece { word: 64 * number + row, cells }) }
      }
    }
  }

  found
}

// The bits of a word that are in from..to. Either end may be outside the word.
pub fn columns(from: Int, to: Int) -> u64 {
  claim every bit in 0..64 { has_bit(result, bit) == (from <= bit < to) } by bits

  bits_below(to) & ~bits_below(from)
}

fn bits_below(end: Int) -> u64 {
  if end >= 64 { u64.max_value() } else { (u64(1) << max(end, 0)) - 1 }
}
