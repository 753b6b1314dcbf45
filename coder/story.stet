// What a file says about a fire, for the claims that tie the encoder to the decoder.

import ./bitmap { Bitmap }
import ./bits { bits_of, is_padding }
import ./envelope { Header, Tolerance, body_of, is_sealed }
import ./format { Change, all_corrections_bits, change_bits, corrections_fit }
import ./grid { Cell, Grid }
import ./homes { Correction }

pub spec data Story { header: Header, hours: List<CodedHour>, corrections: List<Correction> }

// One hour, with the cells that are unburned before and after it.
pub spec data CodedHour { before: Bitmap, change: Change, after: Bitmap }

// Whether the first hour starts with nothing burned, and each other where the last one ended.
pub spec fn is_chain(hours: [CodedHour], grid: Grid) -> Bool {
  (every coded in hours { coded.change.leads(coded.before, coded.after) })
    and every hour in 0..hours.size { ends_with(hours[..hour], grid, hours[hour].before) }
}

pub spec fn ends_with(hours: [CodedHour], grid: Grid, unburned: Bitmap) -> Bool {
  unburned.grid == grid and every cell: Cell {
    unburned.holds(cell) == (grid.has(cell) and painted_hour(hours, cell) == hours.size)
  }
}

// The hour in which a cell is first painted, or the count of hours if it never is.
pub spec fn painted_hour(hours: [CodedHour], cell: Cell) -> Int {
  claim 0 <= result <= hours.size

  last = hours.last() else return 0
  earlier = painted_hour(hours[..hours.size - 1], cell)
  if earlier == hours.size - 1 and last.after.holds(cell) { hours.size } else { earlier }
}

pub spec fn hours_bits(hours: [CodedHour], grid: Grid, tolerance: Tolerance) -> [Int] {
  hours.flat_map(coded => change_bits(coded.change, grid, tolerance))
}

// Whether a file tells this story, and nothing else.
pub spec fn Story.is_in_file(self, bytes: [u8]) -> Bool {
  is_sealed(bytes, @header) and @is_in_body(body_of(bytes))
}

pub spec fn Story.is_in_body(self, body: [u8]) -> Bool {
  own = hours_bits(@hours, @header.grid, @header.tolerance)
    + all_corrections_bits(@corrections, @header)
  @has_hours(@header)
    and @corrections.size <= Size.max_items()
    and corrections_fit(@corrections, @header)
    and own.is_prefix_of(bits_of(body))
    and is_padding(bits_of(body)[own.size..])
}

pub spec fn Story.has_hours(self, header: Header) -> Bool {
  @hours.size == header.hour_count and is_chain(@hours, header.grid)
}

// Whether it gives a cell this hour of first burning. The count of hours stands for never.
pub spec fn Story.shows(self, cell: Cell, hour: Int) -> Bool {
  is_corrected(@corrections, cell, painted_hour(@hours, cell), hour, @header.hour_count)
}

// Whether `hour` is that of a correction for the cell, or else is the one that it was painted in.
pub spec fn is_corrected(
  corrections: [Correction],
  cell: Cell,
  painted: Int,
  hour: Int,
  hour_count: Int,
) -> Bool {
  if (any correction in corrections { correction.cell == cell }) {
    any correction in corrections {
      correction.cell == cell and hour == (correction.hour else hour_count)
    }
  } else {
    hour == painted
  }
}

// Whether an hour's change can be painted on these cells, and its bits come first of those left.
pub spec fn Story.goes_on(self, hour: Int, unburned: Bitmap, header: Header) -> Bool {
  (grid, tolerance) = (header.grid, header.tolerance)
  0 <= hour < @hours.size
    and @hours[hour].change.leads(unburned, @hours[hour].after)
    and hours_bits(@hours[hour..], grid, tolerance)
      == change_bits(@hours[hour].change, grid, tolerance)
        + hours_bits(@hours[hour + 1..], grid, tolerance)
}

pub proof fn story_goes_on(story: Story, hour: Int, unburned: Bitmap, header: Header) {
  require story.has_hours(header), 0 <= hour < header.hour_count
  require ends_with(story.hours[..hour], header.grid, unburned)

  claim story.goes_on(hour, unburned, header)

  coded = story.hours[hour]
  format.leads_from_same_cells(coded.change, coded.before, unburned, coded.after)
}
