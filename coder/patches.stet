// Covers cells with explicit shapes, which don't depend on the previous outline.

import ./bitmap { Bitmap }
import ./grid { Cell, Grid, Rectangle }

// A stack of bands. Each starts on the row below the one before it.
pub data Patch { bands: List<Rectangle> }

pub spec fn Patch.fits(self, grid: Grid) -> Bool {
  @bands.size > 0
    and (every band in @bands { band.fits(grid) })
    and every at in 1..@bands.size { @bands[at].top == @bands[at - 1].bottom }
}

pub spec fn Patch.paints(self, cell: Cell) -> Bool {
  any band in @bands { band.has(cell) }
}

// Returns patches that cover every missing cell and no forbidden one, from the top down, and leaves
// `missing` empty. Every missing cell has to be in one of `words`, and none may be forbidden.
pub fn cover(edit missing: Bitmap, words: [Int], forbidden: Bitmap) -> List<Patch> {
  var left_over = words.filter(word => missing.words[word] != 0)
  left_over.sort_by_int(word => missing.first_cell_of(word).y)

  var patches = List<Patch>()
  for word in left_over {
    first = missing.first_cell_of(word)
    while missing.first_in_row(first.y, first.x, first.x + 64) is some(cell) {
      patches.push(grow_patch(cell, edit missing, forbidden))
    }
  }

  patches
}

// Follows the missing cells down from `start`, for as long as each row's span touches the band
// above.
fn grow_patch(start: Cell, edit missing: Bitmap, forbidden: Bitmap) -> Patch {
  var bands = List<Rectangle>(), band = missing.span_around(start)
  while missing.first_in_row(band.bottom, band.left - 1, band.right + 1) is some(cell) {
    span = missing.span_around(cell)
    if joined(band, span, forbidden) is some(taller) {
      band = taller
    } else {
      bands.push(band)
      band = span
    }
  }

  bands.push(band)
  for each in bands { missing.remove_all_in(each) }
  Patch { bands }
}

// Returns the smallest band that has both `band` and the span below it, unless that would add a
// forbidden cell.
fn joined(band: Rectangle, span: Rectangle, forbidden: Bitmap) -> Rectangle? {
  left = min(band.left, span.left)
  right = max(band.right, span.right)
  if forbidden.has_any_in(Rectangle { ..span, left, right }) { return none }
  if left < band.left and forbidden.has_any_in(Rectangle { ..band, left, right: band.left }) {
    return none
  }

  if right > band.right and forbidden.has_any_in(Rectangle { ..band, left: band.right, right }) {
    return none
  }

  Rectangle { left, right, top: band.top, bottom: span.bottom }
}
