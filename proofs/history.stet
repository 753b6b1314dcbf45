// How far a decoder has got through a story, and what one of a history's tiles says.

part of perimeter

// Whether each cell has the hour in which these first hours paint it.
spec fn has_painted(hours_burned: Raster, header: Header, coded_hours: [CodedHour]) -> Bool {
  every cell: Cell {
    painted = painted_hour(coded_hours, cell)
    if header.grid.has(cell) {
      hour_in(hours_burned, header, cell)
        == if painted < coded_hours.size { painted } else { header.hour_count }
    }
  }
}

spec fn are_corrected(
  before: Raster,
  after: Raster,
  corrections: [Correction],
  header: Header,
) -> Bool {
  every cell: Cell {
    if header.grid.has(cell) {
      is_corrected(
        corrections,
        cell,
        hour_in(before, header, cell),
        hour_in(after, header, cell),
        header.hour_count,
      )
    }
  }
}

// The hour in which a cell of the tile first burned, unless that's after the deadline.
spec fn HistoryTile.hour_at(self, column: Int, row: Int, deadline: Int?) -> Int? {
  opaque

  if not (0 <= column < 64 and 0 <= row < 64) { return none }
  hour = @hour_count - @hours_burned[row][column]
  if hour < @hour_count and hour <= (deadline else hour) { hour } else { none }
}

// The same, for a cell of the grid.
spec fn HistoryTile.hour_by(self, cell: Cell, deadline: Int?) -> Int? {
  opaque

  if is_stored(cell) and tile_at(word_at(cell)) == @number {
    @hour_at(column_at(cell.x), row_at(word_at(cell)), deadline)
  } else {
    none
  }
}
