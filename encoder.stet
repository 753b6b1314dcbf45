part of perimeter

// Codes one fire, an hour at a time.
pub type Encoder { header: Header, limits: Limits, homes: Homes, painter: Painter, body: Writer }

// No cell will be shown as burned unless its center is within `tolerance` cells, in a straight
// line, of one that truly is. With 0, the fire is stored exactly. Each of the `homes` keeps
// its exact hour of first burning, whatever the tolerance.
pub fn Encoder.new(grid: Grid, tolerance: Tolerance, homes: [Cell] = []) -> Encoder
    fails InputError {
  var marked = Area.new(grid)
  for home in homes { marked.burn(home) }

  Encoder {
    header: Header { grid, tolerance, hour_count: 0 },
    limits: Limits.new(grid, tolerance),
    homes: Homes.new(marked.bits),
    painter: Painter.new(grid),
    body: Writer.new(),
  }
}

// Adds the next hour, starting from hour 0. A cell that burned in an earlier hour stays burned, so
// the area may have all that has burned so far, or just what's new.
pub fn Encoder.add_hour(edit self, burned: Area) fails InputError {
  claim fails == (burned.grid() != old @header.grid or old @header.hour_count == max_hours)
  claim if fails { identical(self, old self) }

  if burned.grid() != @header.grid { fail :wrong_grid(burned.grid()) }
  if @header.hour_count == max_hours { fail :too_many_hours }

  growth = @limits.grow(burned.bits)
  @homes.burn(growth, @header.hour_count, @painter.canvas.unburned)
  change = @painter.paint_hour(growth, @limits.forbidden)
  format.put_change(edit @body, change, @header)
  @header.hour_count += 1
}

// Returns the coded fire, for `decode` to read.
pub fn Encoder.finish(take self) -> List<u8> {
  format.put_corrections(edit @body, @homes.finish(@painter.canvas.unburned), @header)
  envelope.seal(@header, @body.finish())
}
