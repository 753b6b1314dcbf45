part of perimeter

// A decoded fire. It takes two bytes for each cell of the tiles, 64 cells square, that it reaches.
pub type History {
  header: Header,
  // For each cell, how many of the fire's hours have it. Those are always the last ones, which is
  // why an area can't shrink. A cell that never burned has 0.
  hours_burned: Raster,
}
  claim are_in_range(@hours_burned, @header)

// The hour in which a cell is first shown as burned, or the count of hours if it never is.
pub spec fn History.shown_hour(self, cell: Cell) -> Int { hour_in(@hours_burned, @header, cell) }

spec fn hour_in(hours_burned: Raster, header: Header, cell: Cell) -> Int {
  header.hour_count - hours_burned.value(cell)
}

spec fn are_in_range(hours_burned: Raster, header: Header) -> Bool {
  hours_burned.grid == header.grid and every cell: Cell {
    if header.grid.has(cell) { hour_in(hours_burned, header, cell) >= 0 }
  }
}

spec fn History.tells(self, story: Story) -> Bool {
  @header == story.header and every cell: Cell {
    if @grid().has(cell) { story.shows(cell, @shown_hour(cell)) }
  }
}

// Reads what `Encoder.finish` returned. A few bytes can name a huge grid, so pass `max_cells` if
// you don't trust their source.
pub fn decode(bytes: [u8], max_cells: Size = system.default_decode_limit) -> History
    fails DecodeError {
  // That's for any bytes at all, even forged ones with a good checksum.
  claim never panics
  claim terminates

  // A grid that's over the limit is refused for its size, before any of the fire is decoded.
  claim before replay(header, _) { header.grid.cell_count() <= max_cells }
  claim every header: Header {
    if envelope.is_sealed(bytes, header) and header.grid.cell_count() > max_cells {
      fails :too_many_cells(count) and count == header.grid.cell_count()
    }
  }

  claim if succeeds { result.grid().cell_count() <= max_cells }
  claim if succeeds { envelope.has_good_checksum(bytes) }
  claim if succeeds { envelope.is_sealed(bytes, result.header) }
  claim every story: Story {
    if story.is_in_file(bytes) and story.header.grid.cell_count() <= max_cells {
      succeeds and result.tells(story)
    }
  }

  (header, body) = envelope.open(bytes)
  if header.grid.cell_count() > max_cells { fail :too_many_cells(header.grid.cell_count()) }
  hours_burned = replay(header, body) catch _ { fail :damaged }
  History { header, hours_burned }
}

fn replay(header: Header, body: [u8]) -> Raster fails Malformed {
  claim never panics
  claim if succeeds { are_in_range(result, header) }
  claim every story: Story {
    if story.header == header and story.is_in_body(body) {
      succeeds and every cell: Cell {
        if header.grid.has(cell) { story.shows(cell, hour_in(result, header, cell)) }
      }
    }
  }

  var reader = Reader.new(body)
  var hours_burned = replay_hours(edit reader, header)
  correct_homes(edit hours_burned, format.get_corrections(edit reader, header), header)
  if not reader.is_at_end() { fail Malformed {} }
  hours_burned
}

fn replay_hours(edit reader: Reader, header: Header) -> Raster fails Malformed {
  spec grid = header.grid

  claim never panics
  claim if succeeds { are_in_range(result, header) }
  claim every story: Story {
    own = hours_bits(story.hours, grid, header.tolerance)
    if story.has_hours(header) and (old reader).has_next(own) {
      succeeds
        and has_painted(result, header, story.hours)
        and (old reader).rest() == own + reader.rest()
    }
  }

  var canvas = Canvas.new(header.grid), hours_burned = Raster.new(header.grid)
  for hour in 0..header.hour_count {
    invariant canvas.unburned_before.has_same_cells(canvas.unburned)
    invariant every story: Story {
      own = hours_bits(story.hours, grid, header.tolerance)
      if story.has_hours(header) and (old reader).has_next(own) {
        ends_with(story.hours[..hour], grid, canvas.unburned)
          and has_painted(hours_burned, header, story.hours[..hour])
          and reader.rest()
            == hours_bits(story.hours[hour..], grid, header.tolerance)
              + (old reader).rest()[own.size..]
      }
    }

    spec before = canvas.unburned_before
    prove every story: Story {
      if story.has_hours(header) and ends_with(story.hours[..hour], grid, before) {
        story.goes_on(hour, before, header)
      }
    } by {
      story_goes_on(story, hour, before, header)
    }

    change = format.get_change(edit reader, header)
    replay_change(edit canvas, edit hours_burned, change, u16(header.hour_count - hour))
  }

  hours_burned
}

// Paints one hour, and gives the cells that burn in it the count of hours that are left.
fn replay_change(edit canvas: Canvas, edit hours_burned: Raster, change: Change, hours_left: u16)
    fails Malformed {
  spec before = (old canvas).unburned_before

  proved require canvas.unburned_before.has_same_cells(canvas.unburned), change.fits(before.grid)
  proved require hours_burned.grid == before.grid

  claim never panics
  claim succeeds == change.follows(before)
  claim if succeeds {
    change.leads(before, canvas.unburned) and canvas.unburned_before.has_same_cells(canvas.unburned)
  }

  claim if succeeds {
    every cell: Cell {
      is_new = before.holds(cell) and not canvas.unburned.holds(cell)
      if before.grid.has(cell) {
        hours_burned.value(cell) == if is_new { hours_left } else { (old hours_burned).value(cell) }
      }
    }
  }

  if change.is_empty() { return }
  canvas.paint_stretches(change.stretches)
  canvas.paint_patches(change.patches)
  hours_burned.set_pieces(canvas.end_hour(), hours_left)
}

fn correct_homes(edit hours_burned: Raster, corrections: [Correction], header: Header) {
  proved require are_in_range(hours_burned, header), corrections_fit(corrections, header)

  claim never panics
  claim are_in_range(hours_burned, header)
  claim are_corrected(old hours_burned, hours_burned, corrections, header)

  for correction in corrections {
    hours = if correction.hour is some(hour) { header.hour_count - hour } else { 0 }
    hours_burned.set(correction.cell, u16(hours))
  }
}

pub fn History.grid(self) -> Grid { @header.grid }

pub fn History.tolerance(self) -> Tolerance { @header.tolerance }

// The hours are numbered from 0 up to one less than this.
pub fn History.hour_count(self) -> Int { @header.hour_count }

// Returns the first hour whose restored area has the cell, or none if no hour's does.
pub fn History.first_burned(self, cell: Cell) -> Int? fails InputError {
  claim never panics
  claim fails == not @grid().has(cell)
  claim if succeeds and result is some(hour) { 0 <= hour < @hour_count() }

  if not @grid().has(cell) { fail :outside_grid(cell) }
  first_of_last(@hours_burned.get(cell), @hour_count())
}

// Returns the hour in which a cell first burned, unless that's after the deadline.
fn History.burned_by(self, cell: Cell, deadline: Int?) -> Int? {
  claim result == @hour_by(cell, deadline)

  unless_late(@first_burned(cell) catch _ { panic("the cell is on the catalog's grid") }, deadline)
}

// Returns the first of a fire's last `count` hours, unless there are none.
inline fn first_of_last(count: u16, hour_count: Int) -> Int? {
  if count == 0 { none } else { hour_count - count }
}

// A deadline takes in its own hour.
inline fn unless_late(first: Int?, deadline: Int?) -> Int? {
  hour = try first
  if deadline is some(last) and hour > last { none } else { hour }
}

// Returns all that had burned by an hour.
pub fn History.restore(self, hour: Int) -> Area fails InputError {
  claim never panics
  claim fails == not (0 <= hour < @hour_count())
  claim if succeeds { result.grid() == @grid() }
  claim if succeeds {
    every cell: Cell {
      result.has(cell)
        == (@grid().has(cell) and @first_burned(cell) is some(first) and first <= hour)
    }
  }

  claim if succeeds {
    every cell: Cell {
      result.has(cell) == (@grid().has(cell) and @shown_hour(cell) <= hour)
    }
  }

  if not (0 <= hour < @hour_count()) { fail :no_such_hour(hour) }
  Area { bits: @hours_burned.at_least(u16(@hour_count() - hour)) }
}

// Returns all that ever burned.
fn History.all_burned(self) -> Bitmap { @hours_burned.at_least(1) }

// One tile of a history, so that a job on all of a fire's cells needn't find the tile for each.
data HistoryTile { number: TileNumber, hours_burned: read RasterTile, hour_count: HourCount }

// Returns the tiles that the fire reaches, in order.
fn History.tile_numbers(self) -> List<TileNumber> { @hours_burned.tiles.numbers() }

// The number has to be one of those.
fn History.tile(self, number: TileNumber) -> HistoryTile {
  claim result.number == number
  claim every cell: Cell {
    every deadline: Int? {
      result.hour_by(cell, deadline)
        == if tile_at(word_at(cell)) == number { @hour_by(cell, deadline) } else { none }
    }
  }

  hours_burned = @hours_burned.tiles.get(number) else panic("the tile was listed")
  HistoryTile { number, hours_burned, hour_count: @header.hour_count }
}

// This is `History.burned_by`, for a column and a row of the tile.
inline fn HistoryTile.burned_by(self, column: Int, row: Int, deadline: Int?) -> Int? {
  claim result == @hour_at(column, row, deadline)

  unless_late(first_of_last(@hours_burned[row][column], @hour_count), deadline)
}
