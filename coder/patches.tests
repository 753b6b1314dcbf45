import random
import ./grid { Grid }

const field = Grid { width: 140, height: 9 }

fn bitmap_of(has: fn(Cell) -> Bool) -> Bitmap {
  var bitmap = Bitmap.empty(field)
  for y in 0..field.height {
    for x in 0..field.width {
      if has(Cell { x, y }) { bitmap.add(Cell { x, y }) }
    }
  }

  bitmap
}

fn patches_for(take missing: Bitmap, forbidden: Bitmap) -> List<Patch> {
  words = Bitmap.full(field).pieces().map(piece => piece.word)
  patches = cover(edit missing, words, forbidden)
  expect missing.count() == 0
  patches
}

fn is_inside(cell: Cell, band: Rectangle) -> Bool {
  band.left <= cell.x < band.right and band.top <= cell.y < band.bottom
}

test "patches cover what's missing and nothing forbidden" (seed: u32, density: u8, barred: u8) {
  var rng = random.new(seed)
  missing = bitmap_of(_ => rng.below(255) < density)
  forbidden = bitmap_of(cell => not missing.has(cell) and rng.below(255) < barred)
  bands = patches_for(missing, forbidden).flat_map(patch => patch.bands)
  covered = bitmap_of(cell => bands.any(band => is_inside(cell, band)))
  expect missing.cells().all(cell => covered.has(cell))
  expect not forbidden.cells().any(cell => covered.has(cell))
}

test "a triangle takes a band for each row, or just one if its corner may be added" {
  triangle = bitmap_of(cell => 62 <= cell.x <= 62 + cell.y)
  [exact] = patches_for(triangle, bitmap_of(cell => not triangle.has(cell))) else panic("one patch")
  expect exact.bands.size == 9

  whole = Rectangle { left: 62, right: 71, top: 0, bottom: 9 }
  expect patches_for(triangle, Bitmap.empty(field)) == [Patch { bands: [whole] }]
}

test "a full grid takes one band" {
  whole = Rectangle { left: 0, right: 140, top: 0, bottom: 9 }
  expect patches_for(Bitmap.full(field), Bitmap.empty(field)) == [Patch { bands: [whole] }]
}
