# perimeter
A Stet package that stores a growing fire's hourly outlines in very little space. Planners can restore any hour, or ask when a location first burned.

Each hour is coded as runs of outward movement from the previous decoded edge. Advances are rounded up within a tolerance that you choose, so a creeping front is stored only now and then, and a stretch that has stopped isn't stored at all. Explicit patches cover the rest, such as a new spot fire, the gap where fronts merge, or an island that burns out. FORMAT.md has the details.

- A restored area only grows, and has every cell that had truly burned by that hour.
- No added cell is farther from the true area than the tolerance, which is in cells, in a straight line.
- A marked home keeps its exact hour of first burning. Any other cell may be shown burning early, or burning when it never did, but never late.

## Using it
Add it to your project with `stet add PATH/TO/THIS/FOLDER district/perimeter`.

```stet
import district/perimeter { Area, Cell, Encoder, Grid }

fn main() {
  grid = Grid { width: 200, height: 100 }
  home = Cell { x: 52, y: 40 }

  // The tolerance is 2 cells. This fire's front moves right by 5 cells an hour.
  var encoder = Encoder.new(grid, 2, [home])
  for hour in 0..24 { encoder.add_hour(Area.of(grid, cell => cell.x <= 5 * hour)) }
  bytes = encoder.finish()

  history = perimeter.decode(bytes)
  Console.print("{history.restore(10).cell_count()} cells are shown as burned in hour 10")
  if history.first_burned(home) is some(hour) { Console.print("The home burned in hour {hour}") }
}
```

| To | Call |
|-|-|
| Give an hour's burned cells, either all so far or just the new ones | `Area.of(grid, test)`, or `Area.new(grid)` and `burn(cell)` |
| Code a fire, with hours numbered from 0 | `Encoder.new(grid, tolerance, homes)`, `add_hour(area)`, `finish()` |
| Read it back | `decode(bytes)`, which returns a `History` |
| Ask about it | `restore(hour)`, `first_burned(cell)`, `hour_count()`, `grid()`, `tolerance()` |
| Read an area | `has(cell)`, `cells()`, `cell_count()` |

The format allows up to 65,535 cells a side and 65,535 hours. An encoder takes about a byte of memory for each cell of the grid, and a history takes two. For a file that you don't trust, pass `max_cells` to `decode`, and limit its time too, since a forged file can paint the same cells over and over.

The demo codes a simulated fire and draws an hour of it:

    stet build examples/demo.stet -o tmp/demo && tmp/demo

## Size and speed
These are averages for toy fires of 72 hours on a grid of 1024 by 1024, with 1,000 homes, on one core. About 670,000 cells burn in each. As a byte for each cell's hour, a fire would take 1,049 KB.

| Tolerance | Size | Encode | Decode |
|-:|-:|-:|-:|
| 0 (exact) | 75 KB | 27 ms | 8 ms |
| 1 | 30 KB | 24 ms | 6 ms |
| 2 | 18 KB | 24 ms | 6 ms |
| 4 | 11 KB | 24 ms | 5 ms |
| 8 | 7 KB | 28 ms | 4 ms |

Once a fire is decoded, restoring an hour takes 0.4 ms, and `first_burned` is one lookup. With a tolerance of 2, a set of 2,000 fires took 34 MB, 46 s to encode and 11 s to decode. A run advances at most 32 cells in an hour, so a faster front is stored as patches, which take more room.

    stet build examples/bench.stet -o tmp/bench && tmp/bench 16 1024 72 0 1 2 4 8

## How far it's checked
**Proved**
- Restored areas only grow, and an hour's area has exactly the cells that `first_burned` puts at or before it. That holds for any file that decodes.
- A file isn't decoded unless its checksum matches and its grid is within `max_cells`. Reading its runs, patches and corrections can't panic. Painting them is only tested.
- `burn`, `add_hour`, `restore` and `first_burned` refuse only a cell, grid or hour that the fire doesn't have, or one hour too many. A refused `add_hour` changes nothing.

**Checked on every call**
- `add_hour` panics rather than store an hour that leaves out a burned cell or paints one beyond the tolerance. Working out which cells are within the tolerance, and that a decoder paints what the encoder did, are only tested.

**Tested**
- No burned cell is left out, no added cell is too far, and homes keep their hours. Those are checked cell by cell on generated fires, on full-size ones, and on the worst shapes.
- The decoder agrees with a plain one that's written from FORMAT.md, on real files and forged ones.
- A stopped stretch costs nothing, and small movements are skipped.
