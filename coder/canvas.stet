// The decoded fire. The encoder keeps one too, so it always knows just what a decoder will have.

import ./bitmap { Bitmap }
import ./disc
import ./edge
import ./grid { Cell, Grid }
import ./numbers { Malformed }
import ./patches { Patch }
import ./runs { Stretch }

// It holds the cells that haven't burned, so painting is only ever removing, and a shape that
// reaches into the margin does no harm there.
pub type Canvas {
  // As of the end of the previous hour.
  pub readonly unburned_before: Bitmap,
  // With what has been painted in this hour so far.
  pub readonly unburned: Bitmap,
}

pub fn Canvas.new(grid: Grid) -> Canvas {
  Canvas { unburned_before: Bitmap.full(grid), unburned: Bitmap.full(grid) }
}

// Fails unless the stretch starts on the previous hour's edge, and goes around it at most once.
pub fn Canvas.paint_stretch(edit self, stretch: Stretch) fails Malformed {
  if not edge.is_on_edge(stretch.start, @unburned_before) { fail Malformed {} }

  count = stretch.runs.sum(run => run.skip + run.length)
  centers = edge.cells_from(stretch.start, count, @unburned_before) else fail Malformed {}
  var at = 0
  for run in stretch.runs {
    at += run.skip
    disc.remove_discs(edit @unburned, centers[at..at + run.length], run.depth)
    at += run.length
  }
}

pub fn Canvas.paint_patch(edit self, patch: Patch) {
  for band in patch.bands { @unburned.remove_all_in(band) }
}

// Calls visit with the first cell of each word that changed in this hour, and its newly burned
// bits.
pub fn Canvas.end_hour(edit self, visit: fn(Cell, u64)) {
  for word in @unburned_before.words_beyond(@unburned) {
    burned = @unburned_before.words[word] & ~@unburned.words[word]
    visit(@unburned.first_cell_of(word), burned)
    @unburned_before.remove_bits(word, burned)
  }
}
