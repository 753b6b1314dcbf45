// The decoded fire. The encoder keeps one too, so it always knows just what a decoder will have.

import ./bitmap { Bitmap }
import ./bits { Malformed }
import ./disc
import ./edge
import ./grid { Cell, Grid }
import ./patches { Patch, patches_paint }
import ./piece { Piece, pieces_have, word_has }
import ./runs { Stretch, place_count }

// It holds the cells that haven't burned, so painting is only ever removing, and a shape that
// reaches into the margin does no harm there.
pub type Canvas {
  // As of the end of the previous hour.
  pub readonly unburned_before: Bitmap,
  // With what has been painted in this hour so far.
  pub readonly unburned: Bitmap,
}
  claim @unburned.grid == @unburned_before.grid
  claim every cell: Cell {
    if @unburned.holds(cell) { @unburned_before.holds(cell) }
  }

pub fn Canvas.new(grid: Grid) -> Canvas {
  claim never panics
  claim result.unburned.grid == grid and result.unburned_before.has_same_cells(result.unburned)
  claim every cell: Cell { result.unburned.holds(cell) == grid.has(cell) }

  Canvas { unburned_before: Bitmap.full(grid), unburned: Bitmap.full(grid) }
}

// Fails unless each stretch starts on the previous hour's edge, and goes around it at most once.
pub fn Canvas.paint_stretches(edit self, stretches: [Stretch]) fails Malformed {
  claim succeeds == every stretch in stretches { stretch.follows(@unburned_before) }
  claim if succeeds {
    every stretch in stretches {
      1 <= place_count(stretch.runs) <= 4 * @unburned.grid.cell_count()
    }
  }

  claim if succeeds {
    every cell: Cell {
      @unburned.holds(cell)
        == ((old @unburned).holds(cell)
          and not any stretch in stretches { stretch.paints(@unburned_before, cell) })
    }
  }

  for stretch in stretches { @paint_stretch(stretch) }
}

fn Canvas.paint_stretch(edit self, stretch: Stretch) fails Malformed {
  require @unburned.grid.has(stretch.start.cell)
  require 1 <= stretch.runs.sum(run => run.skip + run.length) <= 4 * @unburned.grid.cell_count()

  claim never panics
  claim succeeds == stretch.follows(@unburned_before)
  claim if succeeds {
    every cell: Cell {
      @unburned.holds(cell)
        == ((old @unburned).holds(cell) and not stretch.paints(@unburned_before, cell))
    }
  }

  if not edge.is_on_edge(stretch.start, @unburned_before) { fail Malformed {} }
  count = stretch.runs.sum(run => run.skip + run.length)
  centers = edge.cells_from(stretch.start, count, @unburned_before) else fail Malformed {}

  var at = 0
  for done, run in stretch.runs {
    invariant at == place_count(stretch.runs[..done])
    invariant every cell: Cell {
      @unburned.holds(cell)
        == ((old @unburned).holds(cell)
          and not any earlier in 0..done { stretch.run_paints(earlier, @unburned_before, cell) })
    }

    at += run.skip
    disc.remove_discs(edit @unburned, centers[at..at + run.length], run.depth)
    at += run.length
  }
}

pub fn Canvas.paint_patches(edit self, patches: [Patch]) {
  claim every cell: Cell {
    @unburned.holds(cell) == ((old @unburned).holds(cell) and not patches_paint(patches, cell))
  }

  for patch in patches { @unburned.remove_boxes(patch.bands) }
}

// Returns the cells that burned in this hour.
pub fn Canvas.end_hour(edit self) -> List<Piece> {
  claim never panics
  claim @unburned_before.has_same_cells(@unburned)
  claim every cell: Cell {
    pieces_have(result, cell) == ((old @unburned_before).holds(cell) and not @unburned.holds(cell))
  }

  burned = @unburned_before.beyond(@unburned)
  @unburned_before.remove_pieces(burned)
  burned
}
