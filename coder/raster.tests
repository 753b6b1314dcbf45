import random

test "a raster agrees with a plain map of cells" (seed: Int) {
  grid = Grid { width: 130, height: 70 }
  var rng = random.new(seed), raster = Raster.new(grid), model = Map<Cell, u16>()
  for _ in 0..rng.below(8) {
    (y, value) = (rng.below(grid.height), u16(rng.below(4)))
    cells = Bitmap.of(grid, cell => cell.y == y and rng.chance(0.3))
    raster.set_pieces(cells.pieces(), value)
    for cell in cells.cells() { model[cell] = value }

    single = Cell { x: rng.below(grid.width), y: rng.below(grid.height) }
    raster.set(single, value)
    model[single] = value
  }

  expect Bitmap.full(grid).cells().all(cell => raster.get(cell) == (model.get(cell) else 0))
  expect raster.at_least(2) == Bitmap.of(grid, cell => (model.get(cell) else 0) >= 2)
}
