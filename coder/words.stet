// A bitmap's words. Only the tiles that have been changed take any memory, or any time to search.

import hint
import ./grid { Grid }
import ./tiles { TileNumber, Tiles, Word }

pub type Tile = [u64; 64]

const empty_tile: Tile = [0; 64]

pub type Shift = Int where 0 <= it < 64

// Some cells of one word.
pub data Piece { word: Word, cells: u64 }

pub type Words {
  // At first, the bits that are set are those of this grid's cells, or there are none.
  pub readonly start: Grid?,
  tiles_across: Int = 0,
  tiles_down: Int = 0,
  // What an unchanged tile of that grid has: in the middle, the last row, the last strip, or both.
  unchanged: List<Tile>,
  changed: Tiles<Tile> = Tiles<Tile>.new(),
}

Words is Equal

pub spec fn Words.value(self, word: Int) -> u64 { @tile(word >> 6)[word & 63] }

pub fn Words.empty() -> Words { Words { start: none, unchanged: [] } }

pub fn Words.full(grid: Grid) -> Words {
  (columns_left, rows_left) = (((grid.width - 1) & 63) + 1, ((grid.height - 1) & 63) + 1)
  unchanged = [
    filled_tile(64, 64),
    filled_tile(64, rows_left),
    filled_tile(columns_left, 64),
    filled_tile(columns_left, rows_left),
  ]

  Words {
    start: grid,
    tiles_across: grid.width.ceil_div(64),
    tiles_down: grid.height.ceil_div(64),
    unchanged,
  }
}

fn filled_tile(width: Int, height: Int) -> Tile {
  var tile = empty_tile
  tile[..height].fill(columns(0, width))
  tile
}

pub inline fn Words.tile(self, number: Int) -> read Tile {
  if @changed.get(number) is some(tile) { tile } else { @unchanged_tile(number) }
}

inline fn Words.unchanged_tile(self, number: Int) -> read Tile {
  hint.cold_path()
  (across, down) = (number >> 11, number & 2047)
  if not (1 <= across <= @tiles_across and 1 <= down <= @tiles_down) { return empty_tile }
  @unchanged[2 * Int(across == @tiles_across) + Int(down == @tiles_down)]
}

fn Words.own_tile(edit self, number: TileNumber) -> edit Tile {
  if edit @changed.get(number) is some(tile) { return tile }
  @copy_tile(number)
  @changed.get(number) else panic("the tile was just copied")
}

fn Words.copy_tile(edit self, number: TileNumber) {
  hint.no_inline()
  hint.cold_path()
  @changed.put(number, @unchanged_tile(number))
}

pub inline fn Words.get(self, word: Int) -> u64 { @tile(word >> 6)[word & 63] }

// Returns a word, between the ones above and below it.
pub inline fn Words.get_three(self, word: Int) -> (u64, u64, u64) {
  row = word & 63
  if row == 0 or row == 63 {
    hint.cold_path()
    return (@get(word - 1), @get(word), @get(word + 1))
  }

  tile = @tile(word >> 6)
  (tile[row - 1], tile[row], tile[row + 1])
}

// Adding no bits takes no memory. So sets that start empty and only grow are equal if their bits
// are.
pub inline fn Words.add(edit self, word: Word, bits: u64) {
  if bits != 0 { @own_tile(word >> 6)[word & 63] |= bits }
}

pub inline fn Words.remove(edit self, word: Word, bits: u64) {
  @own_tile(word >> 6)[word & 63] &= ~bits
}

// Removes some bits from each of the words in from..to.
pub inline fn Words.remove_each(edit self, from: Int, to: Int, bits_of: fn(Int) -> u64) {
  var start = from
  while start < to {
    end = min(to, (start | 63) + 1)
    remove_in_tile(edit @own_tile(start >> 6), start, end, bits_of)
    start = end
  }
}

inline fn remove_in_tile(edit tile: Tile, from: Int, to: Int, bits_of: fn(Int) -> u64) {
  for word in from..to { tile[word & 63] &= ~bits_of(word) }
}

// Whether any of the words in from..to has any of the bits.
pub inline fn Words.have_any(self, from: Int, to: Int, bits: u64) -> Bool {
  var start = from
  while start < to {
    end = min(to, (start | 63) + 1)
    if @tile(start >> 6)[start & 63..(start & 63) + end - start].any(word => (word & bits) != 0) {
      return true
    }

    start = end
  }

  false
}

// Removes a shape from the words that run down from `top`. Its rows come in aligned blocks of four,
// and are shifted left and then right.
pub inline fn Words.remove_shape(edit self, top: Int, rows: [u64], left: Shift, right: Shift) {
  var rest = rows, number = top >> 6, at = top & 60
  loop {
    count = min(rest.size, 64 - at)
    remove_rows(edit @own_tile(number)[at..at + count], rest[..count], left, right)
    if count == rest.size { break }
    (rest, number, at) = (rest[count..], number + 1, 0)
  }
}

inline fn remove_rows(edit words: [u64], rows: [u64], left: Shift, right: Shift) {
  var row: Size = 0
  while row + 4 <= rows.size {
    var block = [u64(0); 4]
    for k in 0..4 {
      block[k] = words[row + k] & ~((rows[row + k] <<% left) >> right)
    }

    for k in 0..4 { words[row + k] = block[k] }
    row += 4
  }
}

// Whether the words have any bit of each of two shapes, which are given as one is to
// `remove_shape`.
pub inline fn Words.have_any_of_shapes(
  self,
  top: Int,
  first: [u64],
  second: [u64],
  left: Shift,
  right: Shift,
) -> (Bool, Bool) {
  require first.size == second.size

  var in_first = [u64(0); 4], in_second = [u64(0); 4], row: Size = 0
  while row + 4 <= first.size {
    tile = @tile((top + row) >> 6)
    loop {
      at = (top + row) & 60
      for k in 0..4 {
        in_first[k] |= tile[at + k] & ((first[row + k] <<% left) >> right)
        in_second[k] |= tile[at + k] & ((second[row + k] <<% left) >> right)
      }

      row += 4
      if at == 60 or row + 4 > first.size { break }
    }
  }

  (has_any_bit(in_first), has_any_bit(in_second))
}

inline fn has_any_bit(block: [u64; 4]) -> Bool {
  var all = u64(0)
  for k in 0..4 { all |= block[k] }
  all != 0
}

// Returns the bits that both have, in order.
pub fn Words.shared_with(self, other: Words) -> List<Piece> {
  matching_pieces(self, other, 0, @tiles_with_bits())
}

// Returns the bits that these have and the others don't, in order. If the others started with a
// grid's cells, these mustn't have any outside it.
pub fn Words.beyond(self, other: Words) -> List<Piece> {
  numbers = if other.start is none { @tiles_with_bits() } else { other.changed.numbers() }
  matching_pieces(self, other, u64.max_value(), numbers)
}

// Returns, in order, some tiles that have all the bits that are set.
fn Words.tiles_with_bits(self) -> List<TileNumber> {
  if @start is some(grid) { tiles.covering(grid) } else { @changed.numbers() }
}

// Few words match, so this tests a block of them at once before it looks at any one.
simd fn matching_pieces(
  first: Words,
  second: Words,
  flip: u64,
  numbers: [TileNumber],
) -> List<Piece> {
  var found = List<Piece>()
  for number in numbers {
    ours = first.tile(number)
    theirs = second.tile(number)
    for start in 0..64 by 16 {
      var any_match = u64(0)
      for k in 0..16 { any_match |= ours[start + k] & (theirs[start + k] ^ flip) }
      if any_match == 0 { continue }

      for row in start..start + 16 {
        cells = ours[row] & (theirs[row] ^ flip)
        if cells != 0 { found.push(Piece { word: 64 * number + row, cells }) }
      }
    }
  }

  found
}

// The bits of a word that are in from..to. Either end may be outside the word.
pub fn columns(from: Int, to: Int) -> u64 {
  claim every bit in 0..64 { has_bit(result, bit) == (from <= bit < to) } by bits

  bits_below(to) & ~bits_below(from)
}

fn bits_below(end: Int) -> u64 {
  if end >= 64 { u64.max_value() } else { (u64(1) << max(end, 0)) - 1 }
}
