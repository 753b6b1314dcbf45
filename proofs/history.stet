// How far a decoder has got through a story.

part of perimeter

// Whether each cell has the hour in which these first hours paint it.
spec fn has_painted(hours_burned: Raster, header: Header, coded_hours: [CodedHour]) -> Bool {
  every cell: Cell {
    painted = painted_hour(coded_hours, cell)
    if header.grid.has(cell) {
      hour_in(hours_burned, header, cell)
        == if painted < coded_hours.size { painted } else { header.hour_count }
    }
  }
}

spec fn are_corrected(
  before: Raster,
  after: Raster,
  corrections: [Correction],
  header: Header,
) -> Bool {
  every cell: Cell {
    if header.grid.has(cell) {
      is_corrected(
        corrections,
        cell,
        hour_in(before, header, cell),
        hour_in(after, header, cell),
        header.hour_count,
      )
    }
  }
}
