test "a word has 64 cells of a row, and the word below it comes next" {
  cell = Cell { x: each(-64, -1, 0, 63, 64, 65_599), y: each(-64, 0, 63, 65_598) }
  expect first_cell_of(word_of(cell)) == Cell { ..cell, x: cell.x & ~63 }
  expect word_of(Cell { ..cell, y: cell.y + 1 }) == word_of(cell) + 1
}

fn tiles_of(values: [(TileNumber, u8)]) -> Tiles<u8> {
  var tiles = Tiles<u8>.new()
  for (number, value) in values { tiles.put(number, value) }
  tiles
}

test "tiles agree with a plain map, in whatever order they were put" (
  values: List<(TileNumber, u8)>,
) {
  (tiles, model) = (tiles_of(values), Map.of_pairs(values))
  expect tiles.numbers() == model.keys().sorted()
  for number in values.flat_map(((at, _)) => [at - 1, at, at + 1, at + tiles_in_strip].list()) {
    expect tiles.get(number) == model.get(number)
  }

  expect tiles == tiles_of(model.map((number, value) => (number, value)).reversed())
}
