// Covers cells with explicit shapes, which don't depend on the previous outline.

import ./bitmap { Bitmap }
import ./grid { Cell, Grid, Rectangle }
import ./true_fire { Growth, growth_has, is_painted }
import ./tiles { Word, first_cell_of, tile_side, word_at }

// A stack of bands. Each starts on the row below the one before it.
pub data Patch { bands: List<Rectangle> }

pub spec fn Patch.fits(self, grid: Grid) -> Bool {
  @bands.size > 0
    and (every band in @bands { band.fits(grid) })
    and every at in 1..@bands.size { @bands[at].top == @bands[at - 1].bottom }
}

pub spec fn Patch.paints(self, cell: Cell) -> Bool {
  any band in @bands { band.has(cell) }
}

// Whether they all fit, and are in order from the top down.
pub spec fn patches_fit(patches: [Patch], grid: Grid) -> Bool {
  (every patch in patches { patch.fits(grid) })
    and every at in 1..patches.size { patches[at - 1].bands[0].top <= patches[at].bands[0].top }
}

pub spec fn patches_paint(patches: [Patch], cell: Cell) -> Bool {
  any patch in patches { patch.paints(cell) }
}

spec fn is_clear(box: Rectangle, forbidden: Bitmap) -> Bool {
  box.fits(forbidden.grid) and every cell: Cell { not (box.has(cell) and forbidden.holds(cell)) }
}

// Scratch space that's kept from hour to hour, for the cells that still need painting.
pub type Patcher { missing: Bitmap }
  claim @missing.is_empty()

pub fn Patcher.new(grid: Grid) -> Patcher { Patcher { missing: Bitmap.empty(grid) } }

// Returns patches that cover all of the growth that's still unburned, and no forbidden cell.
pub fn Patcher.plan(
  edit self,
  growth: [Growth],
  unburned: Bitmap,
  forbidden: Bitmap,
) -> List<Patch> {
  spec grid = unburned.grid

  require @missing.grid == unburned.grid, forbidden.grid == unburned.grid
  proved require every cell: Cell { not (growth_has(growth, cell) and forbidden.holds(cell)) }

  claim patches_fit(result, grid)
  claim every cell: Cell {
    if growth_has(growth, cell) and unburned.holds(cell) { patches_paint(result, cell) }
  }

  claim every cell: Cell {
    if forbidden.holds(cell) { not patches_paint(result, cell) }
  }

  claim if is_painted(growth, unburned) { result.is_empty() }

  var words = List<Word>()
  for done, each in growth {
    invariant every cell: Cell {
      @missing.holds(cell) == (growth_has(growth[..done], cell) and unburned.holds(cell))
    }

    if not unburned.has_any_of(each.word, each.cells) { continue }
    @missing.add_bits(unburned, each.word, each.cells)
    words.push(each.word)
  }

  cover(edit @missing, words, forbidden)
}

// Returns patches that cover every missing cell and no forbidden one, and leaves `missing` empty.
fn cover(edit missing: Bitmap, words: [Word], forbidden: Bitmap) -> List<Patch> {
  spec grid = forbidden.grid

  proved require missing.grid == grid and missing.is_apart_from(forbidden)
  proved require every cell: Cell {
    if missing.holds(cell) { words.has(word_at(cell)) }
  }

  claim patches_fit(result, grid)
  claim every cell: Cell {
    if (old missing).holds(cell) { patches_paint(result, cell) }
  }

  claim every cell: Cell {
    if forbidden.holds(cell) { not patches_paint(result, cell) }
  }

  claim missing.is_empty()
  claim if (old missing).is_empty() { result.is_empty() }

  var firsts = words.map(word => first_cell_of(word))
  firsts.sort_by_int(first => first.y)

  var patches = List<Patch>()
  for done, first in firsts {
    invariant patches.is_empty()
      or (done > 0 and patches[patches.size - 1].bands[0].top <= firsts[done - 1].y)
    invariant every cell: Cell {
      if missing.holds(cell) {
        any at in done..firsts.size {
          firsts[at].y == cell.y and firsts[at].x <= cell.x < firsts[at].x + 64
        }
      }
    }

    spec before = missing
    while missing.first_in_row(first.y, first.x, first.x + tile_side) is some(start) {
      invariant missing.grid == grid and is_covered(old missing, missing, patches, forbidden)
      invariant patches.is_empty() or patches[patches.size - 1].bands[0].top <= first.y
      invariant every cell: Cell {
        if missing.holds(cell) { before.holds(cell) }
      }

      invariant if (old missing).is_empty() { patches.is_empty() }

      patch = grow_patch(start, missing, forbidden)
      missing.remove_boxes(patch.bands)
      patches.push(patch)
    }
  }

  patches
}

// Whether the patches have taken `missing` down to `left`, without painting a forbidden cell.
spec fn is_covered(missing: Bitmap, left: Bitmap, patches: [Patch], forbidden: Bitmap) -> Bool {
  patches_fit(patches, forbidden.grid)
    and (every cell: Cell {
      left.holds(cell) == (missing.holds(cell) and not patches_paint(patches, cell))
    })
    and every cell: Cell {
      if forbidden.holds(cell) { not patches_paint(patches, cell) }
    }
}

// Follows the missing cells down from `start`, for as long as each row's span touches the band
// above.
fn grow_patch(start: Cell, missing: Bitmap, forbidden: Bitmap) -> Patch {
  proved require missing.holds(start),
    missing.grid == forbidden.grid,
    missing.is_apart_from(forbidden)

  claim result.fits(forbidden.grid) and result.bands[0].top == start.y
  claim every band in result.bands { is_clear(band, forbidden) }

  var bands = List<Rectangle>(), band = missing.span_around(start)
  while missing.first_in_row(band.bottom, band.left - 1, band.right + 1) is some(cell) {
    span = missing.span_around(cell)
    if joined(band, span, forbidden) is some(taller) {
      band = taller
    } else {
      bands.push(band)
      band = span
    }
  }

  bands.push(band)
  Patch { bands }
}

// Returns the smallest band that has both `band` and the span below it, unless that would add a
// forbidden cell.
fn joined(band: Rectangle, span: Rectangle, forbidden: Bitmap) -> Rectangle? {
  proved require is_clear(band, forbidden), span.fits(forbidden.grid), span.top == band.bottom

  claim if result is some(taller) { is_clear(taller, forbidden) and taller.top == band.top }

  left = min(band.left, span.left)
  right = max(band.right, span.right)
  if forbidden.has_any_in(Rectangle { ..span, left, right }) { return none }
  if left < band.left and forbidden.has_any_in(Rectangle { ..band, left, right: band.left }) {
    return none
  }

  if right > band.right and forbidden.has_any_in(Rectangle { ..band, left: band.right, right }) {
    return none
  }

  Rectangle { left, right, top: band.top, bottom: span.bottom }
}
