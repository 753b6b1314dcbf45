part of perimeter

// No run is deeper than this, so a wider tolerance saves little room, and may cost some. The time
// that it takes grows with about its square.
const most_tolerance_used = 32

// Codes one fire, an hour at a time.
pub type Encoder {
  header: Header,
  true_fire: TrueFire,
  homes: Homes,
  painter: Painter,
  body: Writer,
  // What it has been given, and what it has painted.
  pub readonly truth: ProofOnly<Truth>,
  coded_hours: ProofOnly<List<CodedHour>>,
}
  claim @truth.grid == @header.grid and @truth.tolerance == @header.tolerance
  claim @truth.hours.size == @header.hour_count and @coded_hours.size == @header.hour_count
  claim follows_truth(@true_fire, @truth)
  claim is_chain(@coded_hours, @header.grid)
    and ends_with(@coded_hours, @header.grid, @painter.unburned())
  claim every cell: Cell {
    if @header.grid.has(cell) { @truth.allows(cell, painted_hour(@coded_hours, cell)) }
  }
  claim corrects_homes(@homes, @truth, @coded_hours)
  claim written(@body) == hours_bits(@coded_hours, @header.grid, @header.tolerance)

// No cell will be shown as burned unless its center is within `tolerance` cells, in a straight
// line, of one that truly is. With 0, the fire is stored exactly. Each of the `homes` keeps
// its exact hour of first burning, whatever the tolerance. No more than 32 cells of it are used.
pub fn Encoder.new(grid: Grid, tolerance: Tolerance, homes: [Cell] = []) -> Encoder
    fails InputError {
  claim fails == homes.any(home => not grid.has(home))
  claim if succeeds { result.truth == Truth { grid, tolerance, homes, hours: [] } }

  var marked = Area.new(grid)
  for home in homes { marked.burn(home) }

  Encoder {
    header: Header { grid, tolerance, hour_count: 0 },
    true_fire: TrueFire.new(grid, min(tolerance, most_tolerance_used)),
    homes: Homes.new(marked.bits),
    painter: Painter.new(grid),
    body: Writer.new(),
    truth: proof_only(Truth { grid, tolerance, homes, hours: [] }),
    coded_hours: proof_only([]),
  }
}

// Adds the next hour, starting from hour 0. A cell that burned in an earlier hour stays burned, so
// the area may have all that has burned so far, or just what's new.
pub fn Encoder.add_hour(edit self, burned: Area) fails InputError {
  claim fails == (burned.grid() != old @header.grid or old @header.hour_count == max_hours)
  claim if fails { identical(self, old self) }
  claim if succeeds { @truth == (old @truth).with_hour(burned) }

  // An hour takes two bits if the fire hasn't passed the stored edge, or hasn't moved at all.
  claim if succeeds and burned.bits.is_apart_from((old @painter).unburned()) {
    written(@body).size == written(old @body).size + 2
  }

  claim if succeeds and (old @truth).has_all(burned) {
    written(@body).size == written(old @body).size + 2
  }

  if burned.grid() != @header.grid { fail :wrong_grid(burned.grid()) }
  if @header.hour_count == max_hours { fail :too_many_hours }

  growth = @true_fire.grow(burned.bits)
  @homes.burn(growth, @header.hour_count, @painter.canvas.unburned)
  change = @painter.paint_hour(growth, @true_fire.forbidden)
  format.put_change(edit @body, change, @header)
  @header.hour_count += 1

  spec coded = CodedHour { before: (old @painter).unburned(), change, after: @painter.unburned() }
  @truth = proof_only(@truth.with_hour(burned))
  @coded_hours = proof_only(@coded_hours + [coded])
  proof hour_keeps_rules(old @truth, burned, old @coded_hours, coded, old @true_fire, @true_fire)
  proof hour_keeps_homes(old @truth, burned, old @coded_hours, coded, old @homes, @homes, growth)
}

// Returns the coded fire, for `decode` to read.
pub fn Encoder.finish(take self) -> List<u8> {
  // Whatever calls it has had, the bytes can be decoded, and are true to what it was told.
  claim decode(result).is_true_to(@truth)

  spec before = self
  corrections = @homes.finish(@painter.canvas.unburned)
  format.put_corrections(edit @body, corrections, @header)
  bytes = envelope.seal(@header, bits.finish(@body))

  spec story = Story { header: before.header, hours: before.coded_hours, corrections }
  proof story_is_true(before, story)
  prove story.is_in_file(bytes)  // So decode's claim applies to it.
  bytes
}
