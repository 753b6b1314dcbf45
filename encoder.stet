part of perimeter

// Codes one fire, an hour at a time.
pub type Encoder {
  hour_count: HourCount,
  // The cells that haven't truly burned.
  unreached: Bitmap,
  // The cells that have truly burned but aren't painted yet. It's empty between hours.
  missing: Bitmap,
  canvas: Canvas,
  body: Writer,
}

pub fn Encoder.new(grid: Grid) -> Encoder {
  Encoder {
    hour_count: 0,
    unreached: Bitmap.full(grid),
    missing: Bitmap.empty(grid),
    canvas: Canvas.new(grid),
    body: Writer.new(),
  }
}

// Adds the next hour, starting from hour 0. A cell that burned in an earlier hour stays burned, so
// the area may have all that has burned so far, or just what's new.
pub fn Encoder.add_hour(edit self, burned: Area) fails InputError {
  if burned.grid() != @unreached.grid { fail :wrong_grid(burned.grid()) }
  if @hour_count == max_hours { fail :too_many_hours }

  changed = burned.bits.words_shared_with(@unreached)
  for word in changed {
    @missing.words[word] = burned.bits.words[word] & @canvas.unburned.words[word]
    @unreached.words[word] &= ~burned.bits.words[word]
  }

  change = Change { patches: patches.cover(edit @missing, changed, @unreached) }
  for patch in change.patches { @canvas.paint_patch(patch) }
  @canvas.end_hour((_, _) => {})

  format.put_change(edit @body, change, burned.grid())
  @hour_count += 1
}

// Returns the coded fire, for `decode` to read.
pub fn Encoder.finish(take self) -> List<u8> {
  header = Header { grid: @unreached.grid, tolerance: 0, hour_count: @hour_count }
  envelope.seal(header, @body.finish())
}
