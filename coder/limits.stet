// Follows the true fire, and the cells that the decoded one may not have yet.

import ./bitmap { Bitmap }
import ./envelope { Tolerance }
import ./grid { Cell, Grid, Rectangle }

pub type Limits {
  // How far the tolerance reaches along a row that's 0, 1, 2… rows from a burned cell.
  reaches: List<Int>,
  // The cells that haven't truly burned.
  unreached: Bitmap,
  // The cells that are farther than the tolerance from all that have truly burned.
  pub readonly forbidden: Bitmap,
}

// The cells of one word that truly burned in the latest hour. Its `rim` is those of them that share
// a side with a cell that hasn't.
pub data Growth { word: Int, cells: u64, rim: u64 }

pub fn Limits.new(grid: Grid, tolerance: Tolerance) -> Limits {
  Limits {
    reaches: List.filled_by(tolerance + 1, rows => reach(tolerance, rows)),
    unreached: Bitmap.full(grid),
    forbidden: Bitmap.full(grid),
  }
}

fn reach(tolerance: Tolerance, rows: Int) -> Int {
  require 0 <= rows <= tolerance

  // It's the last column that's within the tolerance.
  claim result >= 0 and result * result + rows * rows <= tolerance * tolerance
  claim (result + 1) * (result + 1) + rows * rows > tolerance * tolerance

  (tolerance * tolerance - rows * rows).isqrt()
}

// Adds cells to the true fire, and returns those that are new to it.
pub fn Limits.grow(edit self, burned: Bitmap) -> List<Growth> {
  var growth = burned.shared_with(@unreached)
    .map(piece => { Growth { word: piece.word, cells: piece.cells, rim: 0 } })

  for each in growth {
    @unreached.remove_bits(each.word, each.cells)
    @forbidden.remove_bits(each.word, each.cells)
  }

  // The burned cell that's nearest to an unburned one is always on the rim, and has been since the
  // hour that it burned. So only the new rim can bring more cells within the tolerance.
  for edit each in growth {
    each.rim = each.cells & @unreached.neighbors_of(each.word)
    bitmap.for_each_span(@unreached.first_cell_of(each.word), each.rim, span => @allow_near(span))
  }

  growth
}

fn Limits.allow_near(edit self, span: Rectangle) {
  grid = @forbidden.grid
  for y in max(span.top - @reaches.size + 1, 0)..min(span.top + @reaches.size, grid.height) {
    columns = @reaches[(y - span.top).abs()]
    left = max(span.left - columns, 0)
    right = min(span.right + columns, grid.width)
    @forbidden.remove_all_in(Rectangle { left, right, top: y, bottom: y + 1 })
  }
}
