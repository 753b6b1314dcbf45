import random

type Width = Int where 1 <= it <= 135
type Height = Int where 1 <= it <= 45

test "a footprint covers the cells that burned, and only ones near them" (
  width: Width,
  height: Height,
  seed: Int,
) {
  var rng = random.new(seed)
  burned = List.filled_by(rng.below(12), _ => Cell { x: rng.below(width), y: rng.below(height) })
  footprint = Footprint.of(Bitmap.of(Grid { width, height }, cell => burned.has(cell)))
  expect burned.all(cell => footprint.covers(cell))

  (columns, rows) = (burned.map(cell => cell.x).sorted(), burned.map(cell => cell.y).sorted())
  for y in 0..height {
    for x in 0..width {
      if not footprint.covers(Cell { x, y }) { continue }
      (left, right, top, bottom) =
        (columns[0], columns[burned.size - 1], rows[0], rows[burned.size - 1])
      expect left <= x <= right and top <= y <= bottom
      expect burned.any(cell => {
        8 * (cell.x - x).abs() <= right - left and 8 * (cell.y - y).abs() <= bottom - top
      })
    }
  }
}

test "a slanting fire's footprint leaves out the corners that it never came near" {
  footprint = Footprint.of(Bitmap.of(Grid { width: 90, height: 90 }, cell => {
    cell.x == cell.y and 5 <= cell.x < 85
  }))

  expect footprint.box == Rectangle { left: 5, right: 85, top: 5, bottom: 85 }
  expect footprint.zones == 0x8040_2010_0804_0201
}
