test "a word has 64 cells of a row, and the word below it comes next" {
  cell = Cell { x: each(-64, -1, 0, 63, 64, 65_599), y: each(-64, 0, 63, 65_598) }
  expect first_cell_of(word_of(cell)) == Cell { ..cell, x: cell.x & ~63 }
  expect word_of(Cell { ..cell, y: cell.y + 1 }) == word_of(cell) + 1
}

test "a cell's address gives back the cell and its word" {
  cell = Cell { x: each(-64, -1, 0, 63, 64, 65_599), y: each(-64, -1, 0, 63, 64, 65_598) }
  (address, corner) = (address_of(cell), corner_of(cell))
  expect Cell { x: corner.x + address.column, y: corner.y + address.row } == cell
  expect word_in(address.tile, address.row) == word_of(cell)
    and row_of(word_of(cell)) == address.row
  expect corner == first_cell_of(word_in(address.tile, 0)) and corner.x == left_of(strip_of(cell.x))
  expect across_and_down(address.tile) == (corner.x / 64 + 1, corner.y / 64 + 1)
  expect strip_beyond(cell.x + 1) == strip_of(cell.x) + 1
}

fn tiles_of(values: [(TileNumber, u8)]) -> Tiles<u8> {
  var tiles = Tiles<u8>.new()
  for (number, value) in values { tiles.put(number, value) }
  tiles
}

test "tiles agree with a plain map, in whatever order they were put" (
  values: List<(TileNumber, u8)>,
) {
  (tiles, model) = (tiles_of(values), Map.of_pairs(values))
  expect tiles.numbers() == model.keys().sorted()
  for number in values.flat_map(((at, _)) => [at - 1, at, at + 1, at + tiles_in_strip].list()) {
    expect tiles.get(number) == model.get(number)
  }

  expect tiles == tiles_of(model.map((number, value) => (number, value)).reversed())
}
