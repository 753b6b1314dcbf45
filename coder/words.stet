// A bitmap's words. Only the tiles that have been changed take any memory, or any time to search.

part proofs/words

import ./grid { Cell, Grid }
import ./piece { Piece, columns }
import ./tiles {
  TileNumber, Tiles, Word, across_and_down, address_of, column_at, first_cell_of, is_stored, row_at,
  row_of, tile_at, tile_of, tile_side, word_at, word_count, word_in,
}

pub type Tile = [u64; tile_side]

const empty_tile: Tile = [0; tile_side]

pub type Shift = Int where 0 <= it < 64

pub type Words {
  // At first, the bits that are set are those of this grid's cells, or there are none.
  pub readonly start: Grid?,
  tiles_across: Int = 0,
  tiles_down: Int = 0,
  // What an unchanged tile of that grid has: in the middle, the last row, the last strip, or both.
  unchanged: List<Tile>,
  changed: Tiles<Tile> = Tiles<Tile>.new(),
}
  claim are_starting_tiles(@unchanged, @tiles_across, @tiles_down, @start)

Words is Equal

pub spec fn Words.value(self, word: Int) -> u64 {
  opaque

  if @changed.get(tile_at(word)) is some(tile) {
    tile[row_at(word)]
  } else {
    value_at_start(@start, word)
  }
}

pub fn Words.empty() -> Words {
  claim result.start is none and every word: Int { result.value(word) == 0 }

  Words { start: none, unchanged: [] }
}

pub fn Words.full(grid: Grid) -> Words {
  claim never panics
  claim result.start == grid
  claim every word: Int { result.value(word) == value_at_start(some(grid), word) }

  last = address_of(Cell { x: grid.width - 1, y: grid.height - 1 })
  (columns_left, rows_left) = (last.column + 1, last.row + 1)
  unchanged = [
    filled_tile(tile_side, tile_side),
    filled_tile(tile_side, rows_left),
    filled_tile(columns_left, tile_side),
    filled_tile(columns_left, rows_left),
  ]

  Words {
    start: grid,
    tiles_across: grid.width.ceil_div(tile_side),
    tiles_down: grid.height.ceil_div(tile_side),
    unchanged,
  }
}

fn filled_tile(width: Int, height: Int) -> Tile {
  proved require 1 <= height <= 64

  claim is_filled(result, width, height)

  var tile = empty_tile
  tile[..height].fill(columns(0, width))
  tile
}

pub inline fn Words.tile(self, number: Int) -> read Tile {
  claim never panics
  claim every word: Int {
    if tile_at(word) == number { result[row_at(word)] == @value(word) }
  }

  if @changed.get(number) is some(tile) { tile } else { @unchanged_tile(number) }
}

inline fn Words.unchanged_tile(self, number: Int) -> read Tile {
  claim never panics
  claim every word: Int {
    if tile_at(word) == number { result[row_at(word)] == value_at_start(@start, word) }
  }

  (across, down) = across_and_down(number)
  if not (1 <= across <= @tiles_across and 1 <= down <= @tiles_down) { return empty_tile }
  @unchanged[2 * Int(across == @tiles_across) + Int(down == @tiles_down)]
}

fn Words.own_tile(edit self, number: TileNumber) -> edit Tile {
  if edit @changed.get(number) is some(tile) { return tile }
  @copy_tile(number)
  @changed.get(number) else panic("the tile was just copied")
}

fn Words.copy_tile(edit self, number: TileNumber) {
  proved require @changed.get(number) is none

  claim never panics
  claim @changed.get(number) is not none
  claim every word: Int { @value(word) == (old self).value(word) }

  @changed.put(number, @unchanged_tile(number))
}

pub inline fn Words.get(self, word: Int) -> u64 {
  claim never panics
  claim result == @value(word)

  @tile(tile_of(word))[row_of(word)]
}

// Returns a word, between the ones above and below it.
pub inline fn Words.get_three(self, word: Int) -> (u64, u64, u64) {
  claim result == (@value(word - 1), @value(word), @value(word + 1))

  row = row_of(word)
  if row == 0 or row == tile_side - 1 { return (@get(word - 1), @get(word), @get(word + 1)) }

  tile = @tile(tile_of(word))
  (tile[row - 1], tile[row], tile[row + 1])
}

// Adding no bits takes no memory. So sets that start empty and only grow are equal if their bits
// are.
pub inline fn Words.add(edit self, word: Word, bits: u64) {
  claim never panics
  claim every other: Int {
    @value(other) == (old self).value(other) | (if other == word { bits } else { 0 })
  }

  if bits != 0 { @own_tile(tile_of(word))[row_of(word)] |= bits }
}

pub inline fn Words.remove(edit self, word: Word, bits: u64) {
  claim never panics
  claim every other: Int {
    @value(other) == (old self).value(other) & ~(if other == word { bits } else { 0 })
  }

  @own_tile(tile_of(word))[row_of(word)] &= ~bits
}

// Removes some bits from each of the words in from..to.
pub inline fn Words.remove_each(edit self, from: Int, to: Int, bits_of: fn(Int) -> u64) {
  claim every word: Int {
    @value(word)
      == if from <= word < to {
        (old self).value(word) & ~bits_of(word)
      } else {
        (old self).value(word)
      }
  }

  var start = from
  while start < to {
    decreases to - start
    invariant from <= start and (start <= to or start == from)
    invariant every word: Int {
      @value(word)
        == if from <= word < start {
          (old self).value(word) & ~bits_of(word)
        } else {
          (old self).value(word)
        }
    }

    end = min(to, (tile_of(start) + 1) * 64)
    remove_in_tile(edit @own_tile(tile_of(start)), start, end, bits_of)
    start = end
  }
}

inline fn remove_in_tile(edit tile: Tile, from: Int, to: Int, bits_of: fn(Int) -> u64) {
  proved require from < to and tile_at(to - 1) == tile_at(from)

  claim every word: Int {
    if tile_at(word) == tile_at(from) {
      tile[row_at(word)]
        == if from <= word < to {
          (old tile)[row_at(word)] & ~bits_of(word)
        } else {
          (old tile)[row_at(word)]
        }
    }
  }

  for next in from..to {
    invariant every word: Int {
      if tile_at(word) == tile_at(from) {
        tile[row_at(word)]
          == if from <= word < next {
            (old tile)[row_at(word)] & ~bits_of(word)
          } else {
            (old tile)[row_at(word)]
          }
      }
    }

    tile[row_of(next)] &= ~bits_of(next)
  }
}

// Whether any of the words in from..to has any of the bits.
pub inline fn Words.have_any(self, from: Int, to: Int, bits: u64) -> Bool {
  claim result or every word in from..to { @value(word) & bits == 0 }

  var start = from
  while start < to {
    end = min(to, (tile_of(start) + 1) * 64)
    if @tile(tile_of(start))[row_of(start)..row_of(start) + end - start]
        .any(word => (word & bits) != 0) {
      return true
    }

    start = end
  }

  false
}

// Removes a shape from the words that run down from `top`. Its rows come in aligned blocks of four,
// and are shifted left and then right.
pub inline fn Words.remove_shape(edit self, top: Int, rows: [u64], left: Shift, right: Shift) {
  proved require top % 4 == 0 and rows.size % 4 == 0

  claim @has_lost(old self, top, rows, left, right)

  var done = 0
  loop {
    decreases rows.size - done
    invariant @has_lost(old self, top, rows[..done], left, right)

    spec before = self
    end = min(rows.size, done + 64 - row_of(top + done))
    @remove_part(top + done, rows[done..end], left, right)
    proof losses_add_up(old self, before, self, top, rows, done, end, left, right)
    if end == rows.size { break }
    done = end
  }
}

inline fn Words.remove_part(edit self, top: Int, rows: [u64], left: Shift, right: Shift) {
  proved require row_at(top) + rows.size <= 64 and rows.size % 4 == 0

  claim @has_lost(old self, top, rows, left, right)

  remove_part_in_tile(edit @own_tile(tile_of(top)), top, rows, left, right)
}

inline fn remove_part_in_tile(edit tile: Tile, top: Int, rows: [u64], left: Shift, right: Shift) {
  proved require row_at(top) + rows.size <= 64 and rows.size % 4 == 0

  claim every word: Int {
    if tile_at(word) == tile_at(top) {
      tile[row_at(word)] == (old tile)[row_at(word)] & ~shape_bits(top, rows, left, right, word)
    } else {
      shape_bits(top, rows, left, right, word) == 0
    }
  }

  remove_rows(edit tile[row_of(top)..row_of(top) + rows.size], rows, left, right)
}

inline fn remove_rows(edit words: [u64], rows: [u64], left: Shift, right: Shift) {
  proved require words.size == rows.size and rows.size % 4 == 0

  claim every k in 0..rows.size { words[k] == (old words)[k] & ~((rows[k] <<% left) >> right) }

  var row: Size = 0
  while row + 4 <= rows.size {
    invariant row % 4 == 0 and row <= rows.size

    var block = [u64(0); 4]
    for k in 0..4 {
      block[k] = words[row + k] & ~((rows[row + k] <<% left) >> right)
    }

    for k in 0..4 { words[row + k] = block[k] }
    row += 4
  }
}

// Whether the words have any bit of each of two shapes, which are given as one is to
// `remove_shape`.
pub inline fn Words.have_any_of_shapes(
  self,
  top: Int,
  first: [u64],
  second: [u64],
  left: Shift,
  right: Shift,
) -> (Bool, Bool) {
  require first.size == second.size
  proved require top % 4 == 0 and first.size % 4 == 0

  claim result.0 or @misses(top, first, left, right, first.size)
  claim result.1 or @misses(top, second, left, right, first.size)

  var in_first = [u64(0); 4], in_second = [u64(0); 4], row: Size = 0
  while row + 4 <= first.size {
    invariant row % 4 == 0 and row <= first.size
    invariant has_any_bit(in_first) or @misses(top, first, left, right, row)
    invariant has_any_bit(in_second) or @misses(top, second, left, right, row)

    spec number = tile_at(top + row)
    tile = @tile(tile_of(top + row))
    loop {
      invariant row % 4 == 0 and row + 4 <= first.size and tile_at(top + row) == number
      invariant has_any_bit(in_first) or @misses(top, first, left, right, row)
      invariant has_any_bit(in_second) or @misses(top, second, left, right, row)

      at = (top + row) & 60
      for k in 0..4 {
        in_first[k] |= tile[at + k] & ((first[row + k] <<% left) >> right)
        in_second[k] |= tile[at + k] & ((second[row + k] <<% left) >> right)
      }

      row += 4
      if at == 60 or row + 4 > first.size { break }
    }
  }

  (has_any_bit(in_first), has_any_bit(in_second))
}

inline fn has_any_bit(block: [u64; 4]) -> Bool {
  var all = u64(0)
  for k in 0..4 { all |= block[k] }
  all != 0
}

// Returns the bits that both have, in order.
pub fn Words.shared_with(self, other: Words) -> List<Piece> {
  claim never panics
  claim are_matches(result, self, other, 0)
  claim every word: Word {
    if @is_within_start(word) { is_found(result, self, other, 0, word) }
  }

  matching_pieces(self, other, 0, @tiles_with_bits())
}

// Returns the bits that these have and the others don't, in order. If the others started with a
// grid's cells, these mustn't have any outside it.
pub fn Words.beyond(self, other: Words) -> List<Piece> {
  claim never panics
  claim are_matches(result, self, other, u64.max_value())
  claim every word: Word {
    if @is_within_start(word)
        and (other.start is none or @value(word) & ~value_at_start(other.start, word) == 0) {
      is_found(result, self, other, u64.max_value(), word)
    }
  }

  prove every word: Word {
    other.changed.get(tile_at(word)) is not none
      or other.value(word) == value_at_start(other.start, word)
  }

  numbers = if other.start is none { @tiles_with_bits() } else { other.changed.numbers() }
  matching_pieces(self, other, u64.max_value(), numbers)
}

// Returns, in order, some tiles that have all the bits that are set within the grid.
fn Words.tiles_with_bits(self) -> List<TileNumber> {
  claim never panics
  claim every word: Word {
    if @is_within_start(word) and @value(word) != 0 { result.has(tile_at(word)) }
  }

  if @start is some(grid) { tiles.covering(grid) } else { @changed.numbers() }
}

simd fn matching_pieces(
  first: Words,
  second: Words,
  flip: u64,
  numbers: [TileNumber],
) -> List<Piece> {
  claim never panics
  claim are_matches(result, first, second, flip)
  claim every word: Int {
    (every number in numbers { number != tile_at(word) })
      or is_found(result, first, second, flip, word)
  }

  var found = List<Piece>()
  for number in numbers { add_matches(edit found, first, second, flip, number) }

  found
}

// Few words match, so this tests a block of them at once before it looks at any one.
inline fn add_matches(
  edit found: List<Piece>,
  first: Words,
  second: Words,
  flip: u64,
  number: TileNumber,
) {
  proved require are_matches(found, first, second, flip)

  claim are_matches(found, first, second, flip) and (old found).is_prefix_of(found)
  claim every word: Int {
    tile_at(word) != number or is_found(found, first, second, flip, word)
  }

  ours = first.tile(number)
  theirs = second.tile(number)
  for block in 0..4 {
    invariant are_matches(found, first, second, flip) and (old found).is_prefix_of(found)

    var any_match = u64(0)
    for k in 0..16 {
      invariant if any_match == 0 {
        every word in 64 * number + 16 * block..64 * number + 16 * block + k {
          matching_bits(first, second, flip, word) == 0
        }
      }

      any_match |= ours[16 * block + k] & (theirs[16 * block + k] ^ flip)
    }

    if any_match == 0 { continue }
    for row in 16 * block..16 * block + 16 {
      invariant every word in 64 * number..64 * number + row {
        is_found(found, first, second, flip, word)
      }

      cells = ours[row] & (theirs[row] ^ flip)
      if cells != 0 { found.push(Piece { word: word_in(number, row), cells }) }
    }
  }
}
