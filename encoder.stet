part of perimeter

// Codes one fire, an hour at a time.
pub type Encoder {
  header: Header,
  limits: Limits,
  // The cells that have truly burned but aren't painted yet. It's empty between hours.
  missing: Bitmap,
  homes: Homes,
  planner: Planner,
  canvas: Canvas,
  body: Writer,
}

// No cell will be shown as burned unless its center is within `tolerance` cells, in a straight
// line, of one that truly is. With 0, the fire is stored exactly. Each of the `homes` keeps
// its exact hour of first burning, whatever the tolerance.
pub fn Encoder.new(grid: Grid, tolerance: Tolerance, homes: [Cell] = []) -> Encoder
    fails InputError {
  var marked = Area.new(grid)
  for home in homes { marked.burn(home) }

  Encoder {
    header: Header { grid, tolerance, hour_count: 0 },
    limits: Limits.new(grid, tolerance),
    missing: Bitmap.empty(grid),
    homes: Homes.new(marked.bits),
    planner: Planner.new(grid),
    canvas: Canvas.new(grid),
    body: Writer.new(),
  }
}

// Adds the next hour, starting from hour 0. A cell that burned in an earlier hour stays burned, so
// the area may have all that has burned so far, or just what's new.
pub fn Encoder.add_hour(edit self, burned: Area) fails InputError {
  claim fails == (burned.grid() != old @header.grid or old @header.hour_count == max_hours)
  claim if fails { identical(self, old self) }

  if burned.grid() != @header.grid { fail :wrong_grid(burned.grid()) }
  if @header.hour_count == max_hours { fail :too_many_hours }

  growth = @limits.grow(burned.bits)
  @homes.burn(growth, @header.hour_count, @canvas.unburned_before)

  stretches = @advance_edge(growth)
  patches = @patch_the_rest(growth)
  @check_and_end_hour(growth)

  format.put_change(edit @body, Change { stretches, patches }, @header)
  @header.hour_count += 1
}

fn Encoder.advance_edge(edit self, growth: [Growth]) -> List<Stretch> {
  stretches = @planner.plan(growth, @canvas.unburned_before, @limits.forbidden)
  @canvas.paint_stretches(stretches) catch _ { panic("a planned stretch follows the edge") }
  stretches
}

fn Encoder.patch_the_rest(edit self, growth: [Growth]) -> List<Patch> {
  for each in growth { @missing.copy_bits(@canvas.unburned, each.word, each.cells) }

  patches = cover(edit @missing, growth.map(each => each.word), @limits.forbidden)
  @canvas.paint_patches(patches)
  patches
}

// The original fire may be thrown away once it's coded, so a bug in choosing runs or patches has to
// stop the encoder rather than be stored.
fn Encoder.check_and_end_hour(edit self, growth: [Growth]) {
  if growth.any(each => (each.cells & @canvas.unburned.words[each.word]) != 0) {
    panic("every burned cell is painted")
  }

  if @canvas.end_hour().any(piece => (piece.cells & @limits.forbidden.words[piece.word]) != 0) {
    panic("every painted cell is within the tolerance")
  }
}

// Returns the coded fire, for `decode` to read.
pub fn Encoder.finish(take self) -> List<u8> {
  format.put_corrections(edit @body, @homes.finish(@canvas.unburned), @header)
  envelope.seal(@header, @body.finish())
}
