// What a file says about a fire, for the claims that tie the encoder to the decoder.

import ./bitmap { Bitmap }
import ./bits { bits_of, is_padding }
import ./envelope { Header, Tolerance, body_of, is_sealed }
import ./format { Change, all_corrections_bits, change_bits, corrections_fit }
import ./grid { Cell, Grid }
import ./homes { Correction }

pub spec data Story { header: Header, steps: List<Step>, corrections: List<Correction> }

// One hour, with the cells that are unburned before and after it.
pub spec data Step { before: Bitmap, change: Change, after: Bitmap }

// Whether the first step starts with nothing burned, and each other where the last one ended.
pub spec fn is_chain(steps: [Step], grid: Grid) -> Bool {
  (every step in steps { step.change.leads(step.before, step.after) })
    and every hour in 0..steps.size { ends_with(steps[..hour], grid, steps[hour].before) }
}

pub spec fn ends_with(steps: [Step], grid: Grid, unburned: Bitmap) -> Bool {
  unburned.grid == grid and every cell: Cell {
    unburned.holds(cell) == (grid.has(cell) and painted_hour(steps, cell) == steps.size)
  }
}

// The hour in which a cell is first painted, or the count of hours if it never is.
pub spec fn painted_hour(steps: [Step], cell: Cell) -> Int {
  claim 0 <= result <= steps.size

  last = steps.last() else return 0
  earlier = painted_hour(steps[..steps.size - 1], cell)
  if earlier == steps.size - 1 and last.after.holds(cell) { steps.size } else { earlier }
}

pub spec fn steps_bits(steps: [Step], grid: Grid, tolerance: Tolerance) -> [Int] {
  steps.flat_map(step => change_bits(step.change, grid, tolerance))
}

// Whether a file tells this story, and nothing else.
pub spec fn Story.is_in_file(self, bytes: [u8]) -> Bool {
  is_sealed(bytes, @header) and @is_in_body(body_of(bytes))
}

pub spec fn Story.is_in_body(self, body: [u8]) -> Bool {
  own = steps_bits(@steps, @header.grid, @header.tolerance)
    + all_corrections_bits(@corrections, @header)
  @has_hours(@header)
    and @corrections.size <= Size.max_items()
    and corrections_fit(@corrections, @header)
    and own.is_prefix_of(bits_of(body))
    and is_padding(bits_of(body)[own.size..])
}

pub spec fn Story.has_hours(self, header: Header) -> Bool {
  @steps.size == header.hour_count and is_chain(@steps, header.grid)
}

// Whether it gives a cell this hour of first burning. The count of hours stands for never.
pub spec fn Story.shows(self, cell: Cell, hour: Int) -> Bool {
  is_corrected(@corrections, cell, painted_hour(@steps, cell), hour, @header.hour_count)
}

// Whether `hour` is that of a correction for the cell, or else is the one that it was painted in.
pub spec fn is_corrected(
  corrections: [Correction],
  cell: Cell,
  painted: Int,
  hour: Int,
  hour_count: Int,
) -> Bool {
  if (any correction in corrections { correction.cell == cell }) {
    any correction in corrections {
      correction.cell == cell and hour == (correction.hour else hour_count)
    }
  } else {
    hour == painted
  }
}

// Whether an hour's change can be painted on these cells, and its bits come first of those left.
pub spec fn Story.goes_on(self, hour: Int, unburned: Bitmap, header: Header) -> Bool {
  (grid, tolerance) = (header.grid, header.tolerance)
  0 <= hour < @steps.size
    and @steps[hour].change.leads(unburned, @steps[hour].after)
    and steps_bits(@steps[hour..], grid, tolerance)
      == change_bits(@steps[hour].change, grid, tolerance)
        + steps_bits(@steps[hour + 1..], grid, tolerance)
}

pub proof fn story_goes_on(story: Story, hour: Int, unburned: Bitmap, header: Header) {
  require story.has_hours(header), 0 <= hour < header.hour_count
  require ends_with(story.steps[..hour], header.grid, unburned)

  claim story.goes_on(hour, unburned, header)

  step = story.steps[hour]
  format.leads_from_same_cells(step.change, step.before, unburned, step.after)
}
