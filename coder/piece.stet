// The cells of one word, which are 64 of a row, with the leftmost in the lowest bit.

import masks
import ./grid { Cell }
import ./tiles { Word, column_at, column_of, is_stored, word_at }

// Some cells of one word.
pub data Piece { word: Word, cells: u64 }

// Whether these bits, as the word at this position, have the cell.
pub spec fn word_has(word: Int, bits: u64, cell: Cell) -> Bool {
  is_stored(cell) and word_at(cell) == word and has_bit(bits, column_at(cell.x))
}

pub spec fn pieces_have(pieces: [Piece], cell: Cell) -> Bool {
  any piece in pieces { word_has(piece.word, piece.cells, cell) }
}

pub fn bit_of(cell: Cell) -> u64 { u64(1) << column_of(cell.x) }

// The bits of a word that are in from..to. Either end may be outside the word.
pub fn columns(from: Int, to: Int) -> u64 {
  claim every bit in 0..64 { has_bit(result, bit) == (from <= bit < to) } by bits

  bits_below(to) & ~bits_below(from)
}

fn bits_below(end: Int) -> u64 {
  if end >= 64 { u64.max_value() } else { (u64(1) << max(end, 0)) - 1 }
}

// Returns a bit for each of the `count` cells from (left, y) that passes a test.
pub inline fn bits_where<E>(left: Int, y: Int, count: Int, has: fn(Cell) -> Bool fails E) -> u64
    fails E {
  proved require 0 <= count <= 64

  claim if succeeds {
    every k in 0..64 {
      has_bit(result, k) == (k < count and (has(Cell { x: left + k, y }) catch _ { false }))
    }
  }

  var bits = u64(0)
  for offset in 0..count {
    invariant every k in 0..offset {
      has_bit(bits, k) == (has(Cell { x: left + k, y }) catch _ { false })
    }

    invariant every k in offset..64 { not has_bit(bits, k) }

    bits |= u64(Int(has(Cell { x: left + offset, y }))) << offset
  }

  bits
}

// Visits the cell of each set bit of a word, whose leftmost cell is `first`.
pub inline fn for_each_cell(first: Cell, bits: u64, visit: fn(Cell)) {
  var rest = bits
  while rest != 0 {
    visit(Cell { x: first.x + masks.first_set_bit(rest), y: first.y })
    rest = masks.clear_first_set_bit(rest)
  }
}

// Clears the lowest unbroken run of set bits, and returns where it starts and ends.
pub inline fn take_span(edit bits: u64) -> (Int, Int) {
  require bits != 0

  claim 0 <= result.0 < result.1 <= 64
  claim every bit in 0..result.1 { has_bit(old bits, bit) == (bit >= result.0) }
  claim every bit in 0..64 {
    has_bit(bits, bit) == (has_bit(old bits, bit) and bit >= result.1)
  }

  carried = bits +% (bits & (0 -% bits))
  span = (masks.first_set_bit(bits), masks.first_set_bit(carried))
  bits &= carried
  span
}
