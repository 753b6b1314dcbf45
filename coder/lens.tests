import random
import ./grid { Grid }

test "a lens sees just the cells around each one, at a tile's sides and the grid's too" (
  seed: Int,
) {
  var rng = random.new(seed)
  cells = Bitmap.of(Grid { width: 67, height: 67 }, _ => rng.chance(0.5))
  var lens = Lens.new(cells, Cell { x: 0, y: 0 })
  for _ in 0..100 {
    center = Cell { x: (rng.below(10) + 60) % 67, y: (rng.below(10) + 60) % 67 }
    block = lens.block_around(center)
    for y in -1..=1 {
      for x in -1..=1 {
        expect block_has(block, Cell { x, y })
          == cells.has(Cell { x: center.x + x, y: center.y + y })
      }
    }
  }
}
