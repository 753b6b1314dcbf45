part of perimeter

// A decoded fire. It takes two bytes for each cell of its grid.
pub type History {
  header: Header,
  // For each cell, row by row, how many of the fire's hours have it. Those are always the last
  // ones, which is why an area can't shrink. A cell that never burned has 0.
  hours_burned: List<u16>,
} where hours_burned.size == header.grid.cell_count()

// Reads what `Encoder.finish` returned. A few bytes can name a huge grid, so pass `max_cells` if
// you don't trust their source.
pub fn decode(bytes: [u8], max_cells: Size = system.default_decode_limit) -> History
    fails DecodeError {
  // That's for any bytes at all, even forged ones with a good checksum.
  claim never panics
  claim terminates

  claim if succeeds { result.grid().cell_count() <= max_cells }
  claim if succeeds { envelope.has_good_checksum(bytes) }

  (header, body) = envelope.open(bytes)
  if header.grid.cell_count() > max_cells { fail :too_many_cells(header.grid.cell_count()) }
  hours_burned = replay(header, body) catch _ { fail :damaged }
  History { header, hours_burned }
}

fn replay(header: Header, body: [u8]) -> List<u16> fails Malformed {
  claim never panics
  claim if succeeds { result.size == header.grid.cell_count() }

  grid = header.grid
  var reader = Reader.new(body), canvas = Canvas.new(grid)
  var hours_burned = List.filled(grid.cell_count(), u16(0))
  for hour in 0..header.hour_count {
    invariant canvas.unburned.grid == grid and hours_burned.size == grid.cell_count()

    change = format.get_change(edit reader, header)
    if change.stretches.is_empty() and change.patches.is_empty() { continue }

    canvas.paint_stretches(change.stretches)
    canvas.paint_patches(change.patches)
    burned = canvas.end_hour()
    canvas.unburned.set_values(edit hours_burned, burned, u16(header.hour_count - hour))
  }

  for correction in format.get_corrections(edit reader, header) {
    hours = if correction.hour is some(hour) { header.hour_count - hour } else { 0 }
    hours_burned[grid.index_of(correction.cell)] = u16(hours)
  }

  if not reader.is_at_end() { fail Malformed {} }
  hours_burned
}

pub fn History.grid(self) -> Grid { @header.grid }

pub fn History.tolerance(self) -> Tolerance { @header.tolerance }

// The hours are numbered from 0 up to one less than this.
pub fn History.hour_count(self) -> Int { @header.hour_count }

// Returns the first hour whose restored area has the cell, or none if no hour's does.
pub fn History.first_burned(self, cell: Cell) -> Int? fails InputError {
  claim fails == not @grid().has(cell)

  if not @grid().has(cell) { fail :outside_grid(cell) }
  hours = @hours_burned[@grid().index_of(cell)]
  if hours == 0 { none } else { @hour_count() - hours }
}

// Returns all that had burned by an hour.
pub fn History.restore(self, hour: Int) -> Area fails InputError {
  claim fails == not (0 <= hour < @hour_count())
  claim if succeeds {
    every cell: Cell {
      result.has(cell)
        == (@grid().has(cell) and @first_burned(cell) is some(first) and first <= hour)
    }
  }

  if not (0 <= hour < @hour_count()) { fail :no_such_hour(hour) }
  Area { bits: Bitmap.at_least(@grid(), @hours_burned, u16(@hour_count() - hour)) }
}
