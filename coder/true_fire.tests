type Reach = Int where 0 <= it <= 140

test "a cell is forbidden exactly if it's farther than the tolerance from all that burned" (
  tolerance: Reach,
  blocks: List<(u8, u8, u8)>,
) {
  field = Grid { width: 131, height: 12 }
  var fire = TrueFire.new(field, tolerance), near = Set<Cell>()
  for (column, row, size) in blocks.first_items(4) {
    var burned = Bitmap.empty(field)
    for y in Int(row) % 12..min(Int(row) % 12 + 3, 12) {
      for x in Int(column) % 131..min(Int(column) % 131 + Int(size) % 6, 131) {
        burned.add(Cell { x, y })
      }
    }

    _ = fire.grow(burned)
    sources = burned.cells()
    for cell in Bitmap.full(field).cells() {
      if sources.any(to => (to.x - cell.x).pow(2) + (to.y - cell.y).pow(2) <= tolerance.pow(2)) {
        near.add(cell)
      }

      expect fire.forbidden.has(cell) != near.has(cell)
    }
  }
}
