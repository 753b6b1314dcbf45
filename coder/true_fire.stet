// Follows the true fire, and the cells that the decoded one may not have yet.

part proofs/true_fire

import ./bitmap { Bitmap, is_in_reach }
import ./envelope { Tolerance }
import ./grid { Cell, Grid, Rectangle, is_near }
import ./piece { pieces_have, take_span, word_has }
import ./tiles { Word, first_cell_of }

pub type TrueFire {
  // How far the tolerance reaches along a row that's 0, 1, 2… rows from a burned cell.
  reaches: List<u16>,
  // The cells that haven't truly burned.
  pub readonly unreached: Bitmap,
  // The cells that are farther than the tolerance from all that have truly burned.
  pub readonly forbidden: Bitmap,
}
  claim are_reaches(@reaches) and @forbidden.grid == @unreached.grid
  claim every cell: Cell {
    @forbidden.holds(cell)
      == (@unreached.grid.has(cell) and not is_near_fire(@unreached, cell, @reaches.size - 1))
  }

pub spec fn TrueFire.tolerance(self) -> Int { @reaches.size - 1 }

pub spec fn is_near_fire(unreached: Bitmap, cell: Cell, tolerance: Int) -> Bool {
  any burned: Cell {
    unreached.grid.has(burned) and not unreached.holds(burned) and is_near(burned, cell, tolerance)
  }
}

// The cells of one word that truly burned in the latest hour. Its `rim` is those of them that share
// a side with a cell that hasn't.
pub data Growth { word: Word, cells: u64, rim: u64 }

pub spec fn growth_has(growth: [Growth], cell: Cell) -> Bool {
  any each in growth { word_has(each.word, each.cells, cell) }
}

// Whether all of the growth has been painted already.
pub spec fn is_painted(growth: [Growth], unburned: Bitmap) -> Bool {
  every cell: Cell { not (growth_has(growth, cell) and unburned.holds(cell)) }
}

pub fn TrueFire.new(grid: Grid, tolerance: Tolerance) -> TrueFire {
  claim result.unreached.grid == grid and result.tolerance() == tolerance
  claim every cell: Cell { result.unreached.holds(cell) == grid.has(cell) }

  TrueFire {
    reaches: List.filled_by(tolerance + 1, rows => u16(reach(tolerance, rows))),
    unreached: Bitmap.full(grid),
    forbidden: Bitmap.full(grid),
  }
}

fn reach(tolerance: Tolerance, rows: Int) -> Int {
  require 0 <= rows <= tolerance

  claim is_reach(result, rows, tolerance)

  (tolerance * tolerance - rows * rows).isqrt()
}

// Adds cells to the true fire, and returns those that are new to it.
pub simd fn TrueFire.grow(edit self, burned: Bitmap) -> List<Growth> {
  require burned.grid == @unreached.grid

  claim @unreached.grid == burned.grid and @tolerance() == (old self).tolerance()
  claim every cell: Cell {
    @unreached.holds(cell) == ((old @unreached).holds(cell) and not burned.holds(cell))
  }

  claim every cell: Cell {
    growth_has(result, cell) == ((old @unreached).holds(cell) and burned.holds(cell))
  }

  claim every cell: Cell {
    if burned.holds(cell) { not @forbidden.holds(cell) }
  }

  fresh = burned.shared_with(@unreached)
  @unreached.remove_pieces(fresh)
  @forbidden.remove_pieces(fresh)
  growth = fresh.map(piece => {
    Growth {
      word: piece.word,
      cells: piece.cells,
      rim: piece.cells & @unreached.neighbors_of(piece.word),
    }
  })

  prove every cell: Cell { growth_has(growth, cell) == pieces_have(fresh, cell) }

  prove every cell: Cell {
    rim_has(growth, cell) == (pieces_have(fresh, cell) and @unreached.is_beside(cell))
  }

  // The burned cell that's nearest to an unburned one is always on the rim, and has been since the
  // hour that it burned. So only the new rim can bring more cells within the tolerance.
  if @reaches.size > 1 { allow_near_rim(edit @forbidden, @reaches, growth) }
  prove every cell: Cell {
    if @forbidden.holds(cell) { not is_near_fire(@unreached, cell, @reaches.size - 1) }
  } by {
    rim_is_nearest(@unreached, cell, @reaches.size - 1)
  }

  growth
}

fn allow_near_rim(edit forbidden: Bitmap, reaches: [u16], growth: [Growth]) {
  proved require are_reaches(reaches)

  claim every cell: Cell {
    forbidden.holds(cell)
      == ((old forbidden).holds(cell) and not any burned: Cell {
        rim_has(growth, burned) and is_near(burned, cell, reaches.size - 1)
      })
  }

  for each in growth {
    allow_near_word(edit forbidden, reaches, each.word, each.rim)
  }
}

inline fn allow_near_word(edit forbidden: Bitmap, reaches: [u16], word: Word, bits: u64) {
  proved require are_reaches(reaches)

  claim every cell: Cell {
    forbidden.holds(cell)
      == ((old forbidden).holds(cell) and not any burned: Cell {
        word_has(word, bits, burned) and is_near(burned, cell, reaches.size - 1)
      })
  }

  first = first_cell_of(word)
  var rest = bits
  spec var end = 0
  while rest != 0 {
    invariant every bit in 0..64 { has_bit(rest, bit) == (has_bit(bits, bit) and bit >= end) }
    invariant every cell: Cell {
      forbidden.holds(cell)
        == ((old forbidden).holds(cell) and not any burned: Cell {
          word_has(word, bits, burned)
            and burned.x < first.x + end
            and is_near(burned, cell, reaches.size - 1)
        })
    }

    (left, right) = take_span(edit rest)
    span = Rectangle {
      left: first.x + left,
      right: first.x + right,
      top: first.y,
      bottom: first.y + 1,
    }

    prove every burned: Cell {
      span.has(burned)
        == (word_has(word, bits, burned) and first.x + end <= burned.x < first.x + right)
    }

    allow_near(edit forbidden, reaches, span)
    spec end = right
  }
}

fn allow_near(edit forbidden: Bitmap, reaches: [u16], span: Rectangle) {
  proved require are_reaches(reaches), span.left < span.right, span.bottom == span.top + 1

  claim every cell: Cell {
    forbidden.holds(cell)
      == ((old forbidden).holds(cell)
        and not any burned: Cell { span.has(burned) and is_near(burned, cell, reaches.size - 1) })
  }

  forbidden.remove_around(span, reaches)
  proof reach_is_near(reaches, span)
}
