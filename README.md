# perimeter
This Stet package stores a growing fire's hourly outlines in very little space. It's for a wildfire prevention district that keeps thousands of simulated fires. Planners can restore any hour of a fire, or ask when a location first burned. A catalog keeps many fires together, and answers across them all.

Each hour is stored as how far the edge moved since the hour before, so a stretch that has stopped costs nothing. Those advances are rounded up within a *tolerance* that you choose, in cells. A wider tolerance makes a smaller file, and a tolerance of 0 is exact. Whatever you choose, the package keeps three promises.

- A restored area only grows, and has every cell that had truly burned by that hour.
- No added cell is farther from the true area than the tolerance, in a straight line.
- A cell that you mark as a *home* keeps its exact hour of first burning. Any other cell may be shown burning early, or burning when it never did, but never late.

## Coding a fire
Add the package to your project with `stet add PATH/TO/THIS/FOLDER district/perimeter`. Then give an encoder the burned cells of each hour, starting from hour 0.

```stet
import district/perimeter { Area, Cell, Encoder, Grid }

fn main() {
  grid = Grid { width: 200, height: 100 }
  home = Cell { x: 52, y: 40 }

  // The tolerance is 2 cells. This fire's front moves right by 5 cells an hour.
  var encoder = Encoder.new(grid, 2, [home])
  for hour in 0..24 { encoder.add_hour(Area.of(grid, cell => cell.x <= 5 * hour)) }
  bytes = encoder.finish()
  Console.print("The fire takes {bytes.size} bytes")

  history = perimeter.decode(bytes)
  Console.print("{history.restore(10).cell_count()} cells are shown as burned in hour 10")
  if history.first_burned(home) is some(hour) { Console.print("The home burned in hour {hour}") }
}
```
```text
The fire takes 145 bytes
5299 cells are shown as burned in hour 10
The home burned in hour 11
```

A cell that has burned stays burned, so an hour's area may have all that has burned so far, or just what's new. `Area.of` tests every cell of the grid, so on a large grid, start with `Area.new(grid)` and call `burn(cell)` instead. You can read an area with `has(cell)`, `cells()` and `cell_count()`. A grid may have up to 65,535 cells a side, and a fire up to 65,535 hours.

To see a simulated fire drawn, run `stet run examples/demo.stet` in this folder.

## Asking across many fires
A catalog has one grid, one tolerance and one list of homes. Each of its fires has a name of 1 to 255 bytes that no other has, and a weight from 1 to 1,000,000 that says how likely it is.

```stet
import district/perimeter { Area, Catalog, Cell, Grid }

fn main() {
  grid = Grid { width: 200, height: 100 }
  home = Cell { x: 52, y: 40 }
  var catalog = Catalog.new(grid, 2, [home])

  // The slow fire is three times as likely as the fast one.
  for (name, weight, speed) in [("slow", 3, 4), ("fast", 1, 9)] {
    var fire = catalog.new_fire()
    for hour in 0..24 { fire.add_hour(Area.of(grid, cell => cell.x <= speed * hour)) }
    catalog.add(name, weight, fire)
  }

  reopened = Catalog.open(catalog.save())
  risk = reopened.risk_at(home, deadline: 12)
  Console.print("By hour 12, the home's chance is {risk.weight} in {reopened.total_weight()}")
  for fire in risk.fires { Console.print("{fire.name} reaches it in hour {fire.hour}") }
}
```
```text
By hour 12, the home's chance is 1 in 4
fast reaches it in hour 6
```

A catalog answers four questions.

- `risk_at(cell)` lists the fires that burn a location, soonest first, and adds up their weights. Its `is_exact` is true at a home, or if the catalog's tolerance is 0.
- `risk_map()` returns a map, whose `at(cell)` gives any cell's summed weight and earliest hour.
- `home_risks()` gives the same two figures for each home, in the order of `homes()`, which is row by row.
- `worst_fires()` lists the fires that burn any homes, starting with the one that burns most.

Each question takes an optional `deadline`, and then counts what has burned by the end of that hour. Ties go to the fire that was added first. Away from the homes, a tolerance can overstate the risk, but never understates it.

`fires()` lists a catalog's fires, and you can `rename`, `reweigh` or `remove` one by its name. `add_saved` adds a fire that was saved alone, if it has the catalog's grid and no wider a tolerance. Such a fire doesn't say which homes it kept exact, so a catalog that has homes takes it only if its tolerance is 0. A call that's refused fails with its reason, and changes nothing. catalog_error.stet says which calls give each reason.

**To keep a backup of a fire, save `copy_as_catalog(name)`.** That has the fire's name, weight and bytes, and the catalog's grid, tolerance and homes, so you can merge it back. `copy_out(name)` is only for reading a fire with `decode`. It gives an ordinary saved fire, which even the catalog that it came from may refuse.

## Merging catalogs
To ask across batches of fires that were coded apart, merge their catalogs. This example codes two batches and saves each as bytes, as two machines might. Then it opens and merges them.

```stet
import district/perimeter { Area, Catalog, Cell, Grid }

const grid = Grid { width: 200, height: 100 }
const home = Cell { x: 52, y: 40 }

fn saved_batch(name: Str, speed: Int) -> List<u8> {
  var catalog = Catalog.new(grid, 2, [home])
  var fire = catalog.new_fire()
  for hour in 0..24 { fire.add_hour(Area.of(grid, cell => cell.x <= speed * hour)) }
  catalog.add(name, 1, fire)
  catalog.save()
}

fn main() {
  spring = saved_batch("April", 4)
  summer = saved_batch("July", 9)

  var merged = Catalog.open(spring)
  merged.merge(Catalog.open(summer))
  for fire in merged.risk_at(home).fires {
    Console.print("{fire.name} reaches the home in hour {fire.hour}")
  }
}
```
```text
July reaches the home in hour 6
April reaches the home in hour 13
```

The other catalog's fires go after this one's, in their own order and unchanged. This catalog keeps its grid, tolerance and homes. A merge brings in all of the fires or none, and is refused in three cases.

- The other catalog has another grid or a wider tolerance, even if it's empty or all its fires are narrower.
- A name is in both catalogs. Rename one of the two fires, and merge again.
- The other catalog lacks one of this one's homes, and has a fire whose tolerance is over 0 that's shown to burn that home. Its hour there may not be the true one. So give each batch all of the district's homes, or a tolerance of 0.

**Merging in stages can be refused where merging directly works.** A catalog forgets a merged batch's extra homes. So if a batch goes through a catalog that lacks one of the district's homes, its fires no longer count as exact there. Give the catalogs in between all of the homes too.

## Files that you don't trust
A checksum catches damage, but not a *forged* file, which is one that was altered and then given a good checksum. By default, files are trusted.

**Pass `max_cells` to `decode` and `Catalog.open`, and limit their time and that of each question too.** A few bytes can name a huge grid, and a forged fire can paint the same cells over and over. One of 12 KB took a minute to decode on a grid of 1024 by 1024.

Opening a catalog decodes none of its fires, and a merge takes them as they are. So a forged catalog can give wrong answers, even ones that it calls exact, and so can any catalog that it's merged into.

## Size and speed
These are averages on one core, from examples/bench.stet. Each toy fire burns about 670,000 cells of a grid of 1024 by 1024 in 72 hours, among 1,000 homes. With a byte for each cell, it would take 1,049 KB.

| Tolerance | Size | Encode | Decode |
|-:|-:|-:|-:|
| 0 | 75 KB | 34 ms | 8 ms |
| 1 | 30 KB | 32 ms | 7 ms |
| 2 | 18 KB | 30 ms | 6 ms |
| 4 | 11 KB | 30 ms | 5 ms |
| 8 | 7 KB | 31 ms | 4 ms |
| 32 | 3 KB | 55 ms | 3 ms |

The times for encoding leave out making the areas. Making these with `Area.of` takes about as long again, even if its function is just a lookup. The coder uses at most 32 cells of a tolerance, so a wider one gains nothing. Apart from `Area.of`, time and memory depend on what a fire reaches, and hardly at all on the size of its grid.

A catalog keeps its fires coded, and a question decodes only those that came near the places that it asks about. In examples/catalog_bench.stet, 2,000 toy fires at a tolerance of 2 take 34 MB, and open in 20 ms. Asking about a corner that none of them burns takes 0.2 s, and asking about a location that nearly all of them burn takes 11 s. A whole map takes 15 s, so to ask about many such locations, make one map. It takes about ten bytes of memory for each cell that any fire comes near.

## What's proved and what's only tested
Stet's prover checks a claim for every input. proved.stet states the main claims in terms of the package's public calls. A program that imports the package proves some of them again, which adds about a minute to its first `stet prove`.

**These are proved.**
- Every fire that the encoder finishes can be decoded, and keeps the three promises at the top of this page. The encoder refuses only a home or an area that doesn't fit its grid, or one hour too many.
- Whatever their bytes, `decode` and `Catalog.open` end without a panic. They refuse a file whose checksum doesn't match, or whose grid is over `max_cells`.
- A catalog's four answers are what decoding each fire alone and adding up would give, in the right order. A fire that truly burned a location isn't missed or shown late there, and at a home it has just its true hour. No question decodes a fire twice.
- A call that changes a catalog is refused just when it breaks one of the catalog's rules, and then changes nothing. Otherwise it makes just the change that was asked for.
- Reopening a saved catalog gives the same catalog, and a fire that's backed up and then removed can be merged back.

What's proved of a catalog's answers, and of when a merge is accepted, doesn't hold if a forged file went into it. The proofs also take the claims of Stet's own libraries as given.

**Two things are checked on every call.** The encoder panics rather than store a stretch that goes more than once around its edge, or two hours for one home.

**These are only tested.**
- The encoder finishes, and a catalog's other calls don't panic. A bug in the encoder could make it panic or hang, but couldn't make it return a wrong file.
- The bytes are the ones that FORMAT.md describes, files that are already saved still read the same, and a file that's damaged, cut short or malformed is refused.
- `Area.cells` and `cell_count` give an area's cells, and `fires` and `total_weight` give a catalog's fires. That `Area.of` has just the cells that your function picks is proved only for the functions that this project gives it.
- Each refusal gives the right reason.
- A stretch that has stopped costs nothing while others move, a question passes over distant fires, and a large grid or a wide tolerance adds little time. No proof limits a call's time or memory.
