// Keeps the exact hour in which each marked home first burned.
//
// Runs and patches paint over homes like any other cell, so that a home doesn't break up a run or
// leave an island. Each home that they reach too early gets a correction instead.

import masks
import ./bitmap { Bitmap }
import ./envelope { Header }
import ./grid { Cell }
import ./piece { Piece, pieces_have, word_has }
import ./true_fire { Growth, growth_has }
import ./tiles { column_at, first_cell_of }

// The hour is none if the home never burned.
pub data Correction { cell: Cell, hour: Int? }

pub spec fn Correction.fits(self, header: Header) -> Bool {
  header.grid.has(@cell) and (if @hour is some(hour) { 0 <= hour < header.hour_count })
}

pub type Homes {
  // The homes that haven't truly burned.
  pub readonly standing: Bitmap,
  pub readonly corrections: List<Correction> = [],
}

pub fn Homes.new(take marked: Bitmap) -> Homes { Homes { standing: marked } }

// Records the homes that truly burned in this hour. `unburned` is as of the hour before.
pub fn Homes.burn(edit self, growth: [Growth], hour: Int, unburned: Bitmap) {
  require unburned.grid == @standing.grid

  claim @has_burned(old self, growth, hour, unburned)

  for done, each in growth {
    invariant @has_burned(old self, growth[..done], hour, unburned)

    lost = @standing.bits_of(each.word) & each.cells
    if lost == 0 { continue }

    @standing.remove_bits(each.word, lost)
    painted_early = lost & ~unburned.bits_of(each.word)
    correct(edit @corrections, Piece { word: each.word, cells: painted_early }, hour)
  }
}

// Whether the homes that the growth has are no longer standing, and those of them that had been
// painted already have a correction.
pub spec fn Homes.has_burned(
  self,
  before: Homes,
  growth: [Growth],
  hour: Int,
  unburned: Bitmap,
) -> Bool {
  @standing.grid == unburned.grid
    and (every cell: Cell {
      @standing.holds(cell) == (before.standing.holds(cell) and not growth_has(growth, cell))
    })
    and every correction: Correction {
      cell = correction.cell
      is_early =
        before.standing.holds(cell) and growth_has(growth, cell) and not unburned.holds(cell)
      @corrections.has(correction)
        == (before.corrections.has(correction) or (is_early and correction.hour == hour))
    }
}

// Returns all the corrections, row by row. `unburned` is as of the last hour.
pub fn Homes.finish(take self, unburned: Bitmap) -> List<Correction> {
  claim every correction: Correction {
    is_spared = @standing.holds(correction.cell) and not unburned.holds(correction.cell)
    result.has(correction)
      == (@corrections.has(correction) or (is_spared and correction.hour is none))
  }

  spared = @standing.beyond(unburned)
  var corrections = take @corrections
  spec burned = corrections
  for done, piece in spared {
    invariant every correction: Correction {
      corrections.has(correction)
        == (burned.has(correction)
          or (pieces_have(spared[..done], correction.cell) and correction.hour is none))
    }

    correct(edit corrections, piece, none)
  }

  corrections.sort_by_int(correction => unburned.grid.index_of(correction.cell))
  corrections
}

// Adds a correction for each cell of a piece.
fn correct(edit corrections: List<Correction>, piece: Piece, hour: Int?) {
  claim every correction: Correction {
    corrections.has(correction)
      == ((old corrections).has(correction)
        or (word_has(piece.word, piece.cells, correction.cell) and correction.hour == hour))
  }

  first = first_cell_of(piece.word)
  var rest = piece.cells
  while rest != 0 {
    invariant every bit in 0..64 {
      if has_bit(rest, bit) { has_bit(piece.cells, bit) }
    }

    invariant every correction: Correction {
      corrections.has(correction)
        == ((old corrections).has(correction)
          or (word_has(piece.word, piece.cells, correction.cell)
            and not has_bit(rest, column_at(correction.cell.x))
            and correction.hour == hour))
    }

    corrections.push(Correction {
      cell: Cell { ..first, x: first.x + masks.first_set_bit(rest) },
      hour,
    })

    rest = masks.clear_first_set_bit(rest)
  }
}
