// Roughly where a fire burned, in 16 bytes, so that a question can pass over it without decoding.
//
// It's the rectangle around the fire, cut into 8 by 8 zones. The rectangle alone would take in much
// that a slanting fire, or one with a distant spot fire, never came near.

import masks
import ./bitmap { Bitmap }
import ./grid { Cell, Grid, Rectangle }
import ./piece { Piece, columns, pieces_have, word_has }
import ./tiles { first_cell_of }

// `zones` has a bit for each zone, row by row, which is set if any of its cells burned.
pub data Footprint { box: Rectangle, zones: u64 }

// Whether the cell is in a zone that's set.
pub spec fn Footprint.holds(self, cell: Cell) -> Bool {
  @box.has(cell) and has_bit(@zones, zone_at(cell, @box))
}

// FORMAT.md's number for the zone that a cell is in.
spec fn zone_at(cell: Cell, box: Rectangle) -> Int {
  opaque

  claim 0 <= result < 64

  if not box.has(cell) { return 0 }
  row = 8 * (cell.y - box.top) / (box.bottom - box.top)
  column = 8 * (cell.x - box.left) / (box.right - box.left)
  8 * row + column
}

pub fn Footprint.empty() -> Footprint {
  Footprint { box: Rectangle { left: 0, right: 0, top: 0, bottom: 0 }, zones: 0 }
}

pub fn Footprint.of(burned: Bitmap) -> Footprint {
  claim result.fits(burned.grid)
  claim every cell: Cell {
    if burned.holds(cell) { result.holds(cell) }
  }

  pieces = burned.pieces()
  box = box_around(pieces, burned.grid) else return Footprint.empty()
  var zones = u64(0)
  for done, piece in pieces {
    invariant every cell: Cell {
      if pieces_have(pieces[..done], cell) { has_bit(zones, zone_at(cell, box)) }
    }

    zones |= zones_with(piece, box)
  }

  Footprint { box, zones }
}

pub fn Footprint.fits(self, grid: Grid) -> Bool { @box.fits(grid) or self == Footprint.empty() }

// If this is false, the cell didn't burn.
pub fn Footprint.covers(self, cell: Cell) -> Bool {
  claim result == @holds(cell)

  @box.left <= cell.x < @box.right
    and @box.top <= cell.y < @box.bottom
    and ((@zones >> zone_of(cell, @box)) & 1) == 1
}

// Returns the smallest rectangle that has all the pieces' cells, unless there are none.
fn box_around(pieces: [Piece], grid: Grid) -> Rectangle? {
  proved require every piece in pieces { piece.cells != 0 }
  proved require every cell: Cell {
    if pieces_have(pieces, cell) { grid.has(cell) }
  }

  claim (result is none) == pieces.is_empty()
  claim if result is some(box) {
    box.fits(grid) and every cell: Cell {
      if pieces_have(pieces, cell) { box.has(cell) }
    }
  }

  var left: Int = grid.width, right = 0, top: Int = grid.height, bottom = 0
  for done, piece in pieces {
    invariant done == 0 or (left < right and top < bottom)

    first = first_cell_of(piece.word)
    prove word_has(piece.word, piece.cells, Cell {
      ..first,
      x: first.x + piece.cells.bit_width() - 1,
    })

    left = min(left, first.x + masks.first_set_bit(piece.cells))
    right = max(right, first.x + piece.cells.bit_width())
    top = min(top, first.y)
    bottom = max(bottom, first.y + 1)
  }

  if pieces.is_empty() { none } else { Rectangle { left, right, top, bottom } }
}

// Returns a bit for each of the box's zones that has any of a piece's cells.
fn zones_with(piece: Piece, box: Rectangle) -> u64 {
  proved require box.fits(Grid { width: 65_535, height: 65_535 })

  claim every cell: Cell {
    if word_has(piece.word, piece.cells, cell) and box.has(cell) {
      has_bit(result, zone_at(cell, box))
    }
  }

  first = first_cell_of(piece.word)
  row = eighth_of(first.y, box.top, box.bottom)
  prove every cell: Cell {
    if box.has(cell) { is_in_zone(cell, zone_at(cell, box), box) }
  }

  var zones = u64(0)
  for column in 0..8 {
    invariant every cell: Cell {
      if word_has(piece.word, piece.cells, cell)
          and box.has(cell)
          and zone_at(cell, box) % 8 < column {
        has_bit(zones, zone_at(cell, box))
      }
    }

    (left, right) =
      (start_of(column, box.left, box.right), start_of(column + 1, box.left, box.right))
    if (piece.cells & columns(left - first.x, right - first.x)) != 0 {
      zones |= u64(1) << (8 * row + column)
    }
  }

  zones
}

fn zone_of(cell: Cell, box: Rectangle) -> Int {
  claim if box.has(cell) { result == zone_at(cell, box) }

  8 * eighth_of(cell.y, box.top, box.bottom) + eighth_of(cell.x, box.left, box.right)
}

// Which eighth of from..to a position is in.
fn eighth_of(at: Int, from: Int, to: Int) -> Int { 8 * (at - from) / (to - from) }

fn start_of(eighth: Int, from: Int, to: Int) -> Int { from + (eighth * (to - from)).ceil_div(8) }

spec fn is_in_zone(cell: Cell, zone: Int, box: Rectangle) -> Bool {
  require box.fits(Grid { width: 65_535, height: 65_535 }), box.has(cell), 0 <= zone < 64

  eighth_of(cell.y, box.top, box.bottom) == zone / 8
    and start_of(zone % 8, box.left, box.right)
      <= cell.x
      < start_of(zone % 8 + 1, box.left, box.right)
}
