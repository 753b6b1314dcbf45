// What a file says about a fire, for the claims that tie the encoder to the decoder.

import ./bitmap { Bitmap }
import ./format { Change }
import ./grid { Cell, Grid }

// One hour, with the cells that are unburned before and after it.
pub spec data Step { before: Bitmap, change: Change, after: Bitmap }

// Whether the first step starts with nothing burned, and each other where the last one ended.
pub spec fn is_chain(steps: [Step], grid: Grid) -> Bool {
  (every step in steps { step.change.leads(step.before, step.after) })
    and every hour in 0..steps.size { ends_with(steps[..hour], grid, steps[hour].before) }
}

pub spec fn ends_with(steps: [Step], grid: Grid, unburned: Bitmap) -> Bool {
  unburned.grid == grid and every cell: Cell {
    unburned.holds(cell) == (grid.has(cell) and painted_hour(steps, cell) == steps.size)
  }
}

// The hour in which a cell is first painted, or the count of hours if it never is.
pub spec fn painted_hour(steps: [Step], cell: Cell) -> Int {
  claim 0 <= result <= steps.size

  last = steps.last() else return 0
  earlier = painted_hour(steps[..steps.size - 1], cell)
  if earlier == steps.size - 1 and last.after.holds(cell) { steps.size } else { earlier }
}
