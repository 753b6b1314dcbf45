import ./grid { Grid }

// FORMAT.md's definition, which shares nothing with the stencils.
fn is_in_disc(cell: Cell, center: Cell, depth: Int) -> Bool {
  (dx, dy) = (cell.x - center.x, cell.y - center.y)
  4 * (dx * dx + dy * dy) < (2 * depth - 1).pow(2) and depth > 0
}

test "a disc removes just the cells that the format says" (x: u8, y: u8, height: u8, depth: Depth) {
  field = Grid { width: 128, height: 1 + Int(height) % 70 }
  center = Cell { x: Int(x) % field.width, y: Int(y) % field.height }
  var cells = Bitmap.full(field)
  expected = cells.cells().filter(cell => not is_in_disc(cell, center, depth))
  remove_discs(edit cells, [center], depth)
  expect cells.cells() == expected
}

test "a disc of any depth overlaps just its own cells, even at a corner of the grid" {
  field = Grid { width: 64, height: 33 }
  center = each(Cell { x: 0, y: 0 }, Cell { x: 63, y: 32 })
  for cell in Bitmap.full(field).cells() {
    var single = Bitmap.empty(field)
    single.add(cell)
    for depth in 0..=max_depth {
      expect overlap(center, depth, single) == Overlap {
        outer: is_in_disc(cell, center, depth),
        inner: is_in_disc(cell, center, depth - 1),
      }
    }
  }
}
