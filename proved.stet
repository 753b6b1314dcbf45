// Rules that compare several calls.

import ./perimeter { Cell, History }

// This holds for any file that decodes, whoever wrote it.
pub proof fn areas_only_grow(history: History, earlier: Int, later: Int, cell: Cell) {
  require 0 <= earlier <= later < history.hour_count()

  claim if history.restore(earlier).has(cell) { history.restore(later).has(cell) }
}
