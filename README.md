# perimeter
A Stet package that stores a growing fire's hourly outlines in very little space. Planners can restore any hour, or ask when a location first burned. A catalog keeps a district's fires together, and answers across them all.

Each hour is coded as runs of outward movement from the previous decoded edge. Advances are rounded up within a tolerance that you choose, so most parts of a creeping front rest between moves, and a stretch that has stopped isn't stored at all. Explicit patches cover the rest, such as a new spot fire, the gap where fronts merge, or an island that burns out. FORMAT.md has the details.

- A restored area only grows, and has every cell that had truly burned by that hour.
- No added cell is farther from the true area than the tolerance, which is in cells, in a straight line.
- A marked home keeps its exact hour of first burning. Any other cell may be shown burning early, or burning when it never did, but never late.

## Using it
Add it to your project with `stet add PATH/TO/THIS/FOLDER district/perimeter`.

```stet
import district/perimeter { Area, Cell, Encoder, Grid }

fn main() {
  grid = Grid { width: 200, height: 100 }
  home = Cell { x: 52, y: 40 }

  // The tolerance is 2 cells. This fire's front moves right by 5 cells an hour.
  var encoder = Encoder.new(grid, 2, [home])
  for hour in 0..24 { encoder.add_hour(Area.of(grid, cell => cell.x <= 5 * hour)) }
  bytes = encoder.finish()

  history = perimeter.decode(bytes)
  Console.print("{history.restore(10).cell_count()} cells are shown as burned in hour 10")
  if history.first_burned(home) is some(hour) { Console.print("The home burned in hour {hour}") }
}
```

| To | Call |
|-|-|
| Give an hour's burned cells, either all so far or just the new ones | `Area.of(grid, test)`, or `Area.new(grid)` and `burn(cell)` |
| Code a fire, with hours numbered from 0 | `Encoder.new(grid, tolerance, homes)`, `add_hour(area)`, `finish()` |
| Read it back | `decode(bytes)`, which returns a `History` |
| Ask about it | `restore(hour)`, `first_burned(cell)`, `hour_count()`, `grid()`, `tolerance()` |
| Read an area | `has(cell)`, `cells()`, `cell_count()` |

The format allows up to 65,535 cells a side and 65,535 hours. A fire costs what it reaches, however large its grid is and wherever it lies. Only `Area.of` looks at every cell, so on a large grid, make an area with `Area.new` and `burn`.

Memory is taken in squares of 64 by 64 cells, as a fire reaches them. An encoder takes about a byte for each cell of those, and a history takes two. Coding an hour takes more for each cell of the moving edge, so a checkerboard of 4096 by 4096 took 450 MB.

For a file that you don't trust, pass `max_cells` to `decode`, and limit its time too, since a forged file can paint the same cells over and over. One of 12 KB took 38 s on a grid of 1024 by 1024.

The demo codes a simulated fire and draws an hour of it:

    stet build examples/demo.stet -o tmp/demo && tmp/demo

## A catalog of fires
A catalog has one grid, tolerance and list of homes. Each of its fires has a name of 1 to 255 bytes, and a weight from 1 to 1,000,000 for how likely it is.

```stet
import district/perimeter { Area, Catalog, Cell, Grid }

fn main() {
  grid = Grid { width: 200, height: 100 }
  home = Cell { x: 52, y: 40 }
  var catalog = Catalog.new(grid, 2, [home])

  // The slow fire is three times as likely as the fast one.
  for (name, weight, speed) in [("slow", 3, 4), ("fast", 1, 9)] {
    var fire = catalog.new_fire()
    for hour in 0..24 { fire.add_hour(Area.of(grid, cell => cell.x <= speed * hour)) }
    catalog.add(name, weight, fire)
  }

  reopened = Catalog.open(catalog.save())
  risk = reopened.risk_at(home, deadline: 12)
  Console.print("By hour 12, the home's chance is {risk.weight} in {reopened.total_weight()}")
  for fire in risk.fires { Console.print("{fire.name} reaches it in hour {fire.hour}") }
}
```

| To | Call |
|-|-|
| Make one | `Catalog.new(grid, tolerance, homes)` |
| Add a new fire | `new_fire()`, its `add_hour(area)`, and then `add(name, weight, fire)` |
| Add a fire that was saved alone | `add_saved(name, weight, bytes)` |
| Add all the fires of another catalog | `merge(other)` |
| Give a fire a new name or weight, where it stands | `rename(name, new_name)`, `reweigh(name, weight)` |
| Remove a fire, or copy it out for `decode` | `remove(name)`, `copy_out(name)` |
| Copy a fire out as a catalog of its own, for `merge` | `copy_as_catalog(name)` |
| See what it has | `fires()`, `total_weight()`, `homes()`, `grid()`, `tolerance()` |
| Save it and reopen it | `save()`, `Catalog.open(bytes)`, which takes `max_cells` as `decode` does |

A saved fire needs the catalog's grid and no wider a tolerance. It doesn't say which homes it kept exact, so a catalog that has homes takes it only if its tolerance is 0. A call that's refused fails with its reason, and changes nothing.

**To keep a backup of a fire, save `copy_as_catalog(name)`.** That has the fire's name, weight and bytes, and the catalog's grid, tolerance and homes, so merging it back puts the fire last. `copy_out` is for reading a fire alone. It gives an ordinary saved fire, which even the catalog that it came from may refuse.

| To ask about | Call | The answer |
|-|-|-|
| One location | `risk_at(cell)` | The `fires` that burn it, soonest first, each with its `name` and `hour`; their summed `weight`; and `is_exact`, which is true at a home or if the tolerance is 0 |
| Every cell | `risk_map()`, and its `at(cell)` | The summed `weight`, and the `earliest` hour, if any |
| The homes | `home_risks()` | The same two figures for each home, in the order of `homes()`, which is row by row |
| The worst fires | `worst_fires()` | The `name` and `home_count` of each fire that burns any homes, most first |

Each takes an optional `deadline`, and then counts what has burned by that hour, inclusive. Ties go to the fire added first. Away from the homes, a tolerance can overstate the risk, but never understates it.

The fires stay coded, and a question decodes them one at a time. The catalog keeps roughly where each fire burned, so a question about a location or the homes decodes only those that came near. A map takes ten bytes of memory for each cell of the squares that any fire reaches.

### Merging catalogs
To ask across several batches of fires, merge their catalogs into one.

```stet
import district/perimeter { Catalog }
import io

fn main() {
  var district = Catalog.open(io.read("spring.catalog"))
  district.merge(Catalog.open(io.read("summer.catalog")))
  io.save("district.catalog", district.save())
}
```

The other catalog's fires go after this one's, in their own order, with their names and weights, and byte for byte. This catalog keeps its grid, tolerance and homes, and the other is left as it was. A merge brings in all the fires or none. It's refused if:
- The other catalog has another grid or a wider tolerance, even if it's empty.
- A name is in both. The reason gives the first, in the other catalog's order. `rename` one of the two fires, and merge again.
- The other catalog lacks one of this one's homes, and a fire of its whose tolerance is over 0 is shown to burn that home. Its hour there may not be the true one. The reason gives the fire and the home.

So give each batch all of the district's homes, or a tolerance of 0. A merge then decodes no fire.

**Merging in stages can be refused where merging directly works.** A catalog forgets a merged batch's extra homes. So if a batch goes through a catalog that lacks one of the district's homes, its fires no longer count as exact there. Give the catalogs in between all of the homes too.

## Size and speed
These are averages for toy fires of 72 hours on a grid of 1024 by 1024, with 1,000 homes, on one core. About 670,000 cells burn in each. As a byte for each cell's hour, a fire would take 1,049 KB.

| Tolerance | Size | Encode | Decode |
|-:|-:|-:|-:|
| 0 (exact) | 75 KB | 27 ms | 8 ms |
| 1 | 30 KB | 24 ms | 6 ms |
| 2 | 18 KB | 24 ms | 6 ms |
| 4 | 11 KB | 24 ms | 5 ms |
| 8 | 7 KB | 28 ms | 4 ms |

Once a fire is decoded, restoring an hour takes 0.2 ms, and `first_burned` is one lookup. With a tolerance of 2, a set of 2,000 fires takes 34 MB, and about 50 s to encode and 10 s to decode. A run advances at most 32 cells in an hour, so a faster front is stored as patches, which take more room.

Any tolerance is allowed, but the coder uses at most 32 cells of it. So a wider one takes the same time and room as 32, which is 3 KB for these fires.

    stet build examples/bench.stet -o tmp/bench && tmp/bench 16 1024 72 0 1 2 4 8

These are for two catalogs of 2,000 fires at a tolerance of 2, on one core. The small fires are squares of 67 cells a side and 12 hours, spread over a grid of 2048 by 2048 with one home. The large ones are the toy fires above, which all start from about the same place.

| | Small fires | Large fires |
|-|-:|-:|
| Saved size | 363 KB | 34 MB |
| Code and add them all | 0.8 s | 63 s |
| Save | 0.3 ms | 27 ms |
| Open | 0.2 ms | 16 ms |
| Merge into a catalog with the same homes | 0.3 ms | 7 ms |
| One location | 0.3 ms, where 4 fires burn | 0.2 s in a corner where none does, and 9.7 s where 1,859 do |
| The homes | 0.2 ms | 9.3 s |
| The worst fires | 0.2 ms | 9.6 s |
| A map | 0.15 s | 13 s |
| For comparison, decode each fire alone | 0.1 s | 10 s |

So to ask about many locations that most fires reach, make one map. A name is looked up by going through the list, which only shows in a very long one: adding 100,000 tiny fires took 21 s. A merge doesn't do that, and took 13 ms to put 50,000 of them after another 50,000.

    stet build test/catalog.stet -o tmp/small && tmp/small
    stet build examples/catalog_bench.stet -o tmp/large && tmp/large

The grid's size hardly matters. These are for 2,000 square fires of 143 cells a side and 72 hours, at a tolerance of 2. test/time_by_grid_size.stet times 100 of them, laid out in four ways.

| Grid | Code and add them | One location | A map | Decode each alone |
|-|-:|-:|-:|-:|
| 1024 by 1024 | 6.6 s | 26 ms | 1.2 s | 1.1 s |
| 8192 by 8192 | 6.5 s | 28 ms | 1.2 s | 1.1 s |
| 65,535 by 65,535 | 6.1 s | 25 ms | 1.1 s | 1.0 s |

## How far it's checked
**Proved,** for every fire that the encoder finishes. `round_trip` in proved.stet states these with the package's public calls, from the areas that go in to the answers that come back.
- `decode` accepts the bytes that `finish` returns, and gives back the same grid, tolerance and count of hours.
- No burned cell is left out of a restored hour.
- No added cell is farther than the tolerance from one that had truly burned by that hour.
- A marked home keeps its exact hour of first burning, and has none if it never burned.
- The encoder refuses only a home or an area that doesn't fit its grid, or one hour too many.

**Proved** of any file, whoever wrote it
- `decode` ends and doesn't panic, even on forged bytes with a good checksum.
- `decode` refuses a file whose checksum doesn't match.
- If the checksum and header are good and the grid is over `max_cells`, `decode` refuses the file for its size, whatever its body holds. It never starts to decode the hours of such a grid.
- Restored areas only grow, and `first_burned` gives the first hour whose area has the cell. `restore` and `first_burned` don't panic, and refuse only an hour or a cell that the fire doesn't have.

**Also proved**
- An hour takes two bits if nothing new has burned, or if the fire hasn't passed the stored edge.
- A refused `add_hour` changes nothing.
- `Area.new` is empty, and `burn` adds just its cell or refuses one outside the grid.
- `Area.of` has just the cells that your function picks. That's proved only for the functions that this project gives it.

**Proved** of a catalog, unless it comes from a forged file or had one merged into it
- Each of the four answers is what decoding each fire alone and adding up would give, in the right order and with ties to the fire added first. A question is refused only for a negative deadline or a location off the grid.
- A fire that truly burned a location isn't missed or shown late there. At a home, or with a tolerance of 0, it's listed only if it truly did, and with its true hour.
- That holds whether the fire was added or merged in, and after any later merge, saving or reopening. `catalog_round_trip` in proved.stet states it for `risk_at`, and the other three answers use the same hours.
- A merge is refused just when it breaks one of the three rules under "Merging catalogs".
- A fire stays as true to its hours when it's renamed, reweighed or copied out as a catalog.
- A backup can be put back. If a fire is copied out as a catalog, saved and removed, then reopening the copy and merging it is never refused.

**Proved** of any catalog
- It lists just the homes that it was given, once each, row by row, and no two fires have one name.
- Adding, removing and copying out are refused just when they break a rule, and then change nothing. Otherwise they add, remove or copy just that fire, and leave the others and their order alone. A copy as a catalog has the same grid, tolerance and homes, and the fire's name, weight and bytes.
- Renaming and reweighing are refused just when they break a rule, and then change nothing. Otherwise they change just that name or weight, and every fire keeps its bytes and its place.
- A merge that's refused changes nothing. Otherwise it puts all the other catalog's fires after this one's, in order, with the same names, weights and bytes, and leaves the grid, tolerance and homes alone.
- Reopening what `save` returned gives the same catalog. Beyond its fires' bytes and names, the file takes 29 bytes a fire, 4 a home and 30 more.
- No question decodes a fire twice, and `risk_at` decodes only the fires that the catalog records as coming near the location. A question can't decode a fire by any other route, such as `decode`.
- `Catalog.open` ends, doesn't panic and decodes no fire, whatever its bytes. It refuses a file whose checksum doesn't match, or whose grid is over `max_cells`.

**Where the proofs stop**
- They don't show that the encoder finishes. A bug in choosing runs could make it panic or hang, but couldn't make it return a wrong file.
- They tie the encoder to the decoder, and not to FORMAT.md or to files that are already saved. Nor do they show that `decode` refuses every malformed file that has a good checksum.
- They don't limit any call's time or memory. A catalog's memory was measured by hand: all of test/catalog.stet runs in 80 MB.
- They don't show that a catalog's calls can't panic, apart from `Catalog.open`.
- A forged catalog is one that was altered and given good checksums. Opening it doesn't decode its fires, and a merge takes them as they are. It can then give wrong answers, even ones that are called exact, or make a question take minutes.
- They take the claims of Stet's own libraries as given, such as its bit writer's.

A program that imports the package proves some of them again. That adds about a minute to its first `stet prove`.

**Checked on every call**
- `add_hour` panics rather than store a stretch that goes more than once around its edge, and `finish` rather than store two corrections for one home.
- `add_hour` also checks that it left out no burned cell and painted none beyond the tolerance. That check is proved never to fail.

**Only tested**
- The encoder finishes, on generated fires, full-size ones, long edges and the worst shapes. The promises are checked cell by cell there too.
- The decoder agrees with a plain one that's written from FORMAT.md, on real files, damaged ones and ones that are forged a field at a time, and a saved file still reads the same.
- The checksum notices a flipped bit or a file that's cut short.
- A stopped stretch costs nothing while other parts move, advances are rounded up, and a simulated fire stays within its size.
- `Area.cells` and `Area.cell_count` agree with `has`, and areas that have the same cells are equal.
- Each job on small fires takes at most five times as long on a grid of 8192 by 8192 as on one of 1024 by 1024. On the largest grid, they run within 16 MB.
- A tolerance over 32 codes a fire just as 32 does, and takes a large, patchy one at most three times as long.
- With a tolerance of up to 32, some sample fires are coded as the same bytes as they always were.
- Refusing a grid that's over `max_cells` takes no memory for that grid.
- A catalog agrees with a plain list of fires, and with their true hours, after random changes and merges. That includes `fires` and `total_weight`. Examples check the reason that each refusal gives.
- A merge decodes a fire only if it came near a home that its catalog lacks.
- The record of where a fire burned has only places near it, and asking about one location among the small fires is at least 20 times as fast as decoding them all.
- A catalog's file agrees with FORMAT.md. It's refused if it has a flipped bit, is cut short, or breaks the catalog's own rules.
