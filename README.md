# perimeter
A Stet package that stores a growing fire's hourly outlines in very little space. Planners can restore any hour, or ask when a location first burned.

Each hour is coded as runs of outward movement from the previous decoded edge. Advances are rounded up within a tolerance that you choose, so most parts of a creeping front rest between moves, and a stretch that has stopped isn't stored at all. Explicit patches cover the rest, such as a new spot fire, the gap where fronts merge, or an island that burns out. FORMAT.md has the details.

- A restored area only grows, and has every cell that had truly burned by that hour.
- No added cell is farther from the true area than the tolerance, which is in cells, in a straight line.
- A marked home keeps its exact hour of first burning. Any other cell may be shown burning early, or burning when it never did, but never late.

## Using it
Add it to your project with `stet add PATH/TO/THIS/FOLDER district/perimeter`.

```stet
import district/perimeter { Area, Cell, Encoder, Grid }

fn main() {
  grid = Grid { width: 200, height: 100 }
  home = Cell { x: 52, y: 40 }

  // The tolerance is 2 cells. This fire's front moves right by 5 cells an hour.
  var encoder = Encoder.new(grid, 2, [home])
  for hour in 0..24 { encoder.add_hour(Area.of(grid, cell => cell.x <= 5 * hour)) }
  bytes = encoder.finish()

  history = perimeter.decode(bytes)
  Console.print("{history.restore(10).cell_count()} cells are shown as burned in hour 10")
  if history.first_burned(home) is some(hour) { Console.print("The home burned in hour {hour}") }
}
```

| To | Call |
|-|-|
| Give an hour's burned cells, either all so far or just the new ones | `Area.of(grid, test)`, or `Area.new(grid)` and `burn(cell)` |
| Code a fire, with hours numbered from 0 | `Encoder.new(grid, tolerance, homes)`, `add_hour(area)`, `finish()` |
| Read it back | `decode(bytes)`, which returns a `History` |
| Ask about it | `restore(hour)`, `first_burned(cell)`, `hour_count()`, `grid()`, `tolerance()` |
| Read an area | `has(cell)`, `cells()`, `cell_count()` |

The format allows up to 65,535 cells a side and 65,535 hours. An encoder takes about a byte of memory for each cell of the grid, and a history takes two. Coding an hour takes more for each cell of the moving edge, so a checkerboard of 4096 by 4096 took 460 MB.

For a file that you don't trust, pass `max_cells` to `decode`, and limit its time too, since a forged file can paint the same cells over and over. One of 12 KB took 38 s on a grid of 1024 by 1024.

The demo codes a simulated fire and draws an hour of it:

    stet build examples/demo.stet -o tmp/demo && tmp/demo

## Size and speed
These are averages for toy fires of 72 hours on a grid of 1024 by 1024, with 1,000 homes, on one core. About 670,000 cells burn in each. As a byte for each cell's hour, a fire would take 1,049 KB.

| Tolerance | Size | Encode | Decode |
|-:|-:|-:|-:|
| 0 (exact) | 75 KB | 27 ms | 8 ms |
| 1 | 30 KB | 24 ms | 6 ms |
| 2 | 18 KB | 24 ms | 6 ms |
| 4 | 11 KB | 24 ms | 5 ms |
| 8 | 7 KB | 28 ms | 4 ms |

Once a fire is decoded, restoring an hour takes 0.4 ms, and `first_burned` is one lookup. With a tolerance of 2, a set of 2,000 fires took 34 MB, 46 s to encode and 11 s to decode. A run advances at most 32 cells in an hour, so a faster front is stored as patches, which take more room.

A tolerance much over 32 saves little more room, and is slow to encode. These fires take about 3 KB at 32, 128 or 512, but 70 ms, 0.4 s and 3 s.

    stet build examples/bench.stet -o tmp/bench && tmp/bench 16 1024 72 0 1 2 4 8

## How far it's checked
**Proved,** for every fire that the encoder finishes. `round_trip` in proved.stet states these with the package's public calls, from the areas that go in to the answers that come back.
- `decode` accepts the bytes that `finish` returns, and gives back the same grid, tolerance and count of hours.
- No burned cell is left out of a restored hour.
- No added cell is farther than the tolerance from one that had truly burned by that hour.
- A marked home keeps its exact hour of first burning, and has none if it never burned.
- The encoder refuses only a home or an area that doesn't fit its grid, or one hour too many.

**Proved** of any file, whoever wrote it
- `decode` ends and doesn't panic, even on forged bytes with a good checksum. That doesn't limit its time, or rule out running out of memory.
- A file isn't decoded unless its checksum matches and its grid is within `max_cells`.
- Restored areas only grow, and `first_burned` gives the first hour whose area has the cell. Those two calls don't panic, and refuse only an hour or a cell that the fire doesn't have.

**Also proved**
- An hour takes two bits if nothing new has burned, or if all that has is inside the stored edge.
- A refused `add_hour` changes nothing.
- `Area.new` is empty, and `burn` adds just its cell or refuses one outside the grid. `Area.of` has just the cells that pass its test, but that's only proved for the tests that this project passes it.

**Where the proofs stop**
- They don't show that the encoder finishes. A bug in choosing runs could make it panic or hang, but couldn't make it return a wrong file.
- They tie the encoder to the decoder, and not to FORMAT.md or to files that are already saved. Nor do they show that `decode` refuses every malformed file that has a good checksum.
- They take the claims of Stet's own libraries as given, such as its bit writer's.

A program that imports the package proves some of them again. That adds about half a minute to its first `stet prove`.

**Checked on every call**
- `add_hour` panics rather than store a stretch that goes more than once around its edge, and `finish` rather than store two corrections for one home.
- `add_hour` also checks that it left out no burned cell and painted none beyond the tolerance. That check is proved never to fail.

**Only tested**
- The encoder finishes, on generated fires, full-size ones, long edges and the worst shapes. The promises are checked cell by cell there too.
- The decoder agrees with a plain one that's written from FORMAT.md, on real files, damaged ones and ones that are forged a field at a time, and a saved file still reads the same.
- The checksum notices a flipped bit or a file that's cut short.
- A stopped stretch costs nothing while other parts move, advances are rounded up, and a simulated fire stays within its size.
- `Area.cells` and `Area.cell_count` agree with `has`.
