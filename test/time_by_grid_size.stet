// Checks that each job on small fires takes at most five times as long on a large grid.

import perimeter { Area, Arrival, Catalog, Cell, Grid, Risk }
import /support/squares { burn_all, ring_around }
import /support/timing { best_times }

const small = Grid { width: 1024, height: 1024 }
const large = Grid { width: 8192, height: 8192 }
const home = Cell { x: 130, y: 130 }

// Where the fires lie. With `spotting`, each also starts a spot fire across the grid from it.
type Layout = top_left | bottom_right | scattered | spotting

fn main() {
  for (grid, size) in [(small, 63_747), (large, 69_058)] {
    check_answers(catalog_on(grid, :top_left), size)
  }

  for layout in Layout.all {
    Console.print("{layout}")
    compare("code and add them", [small, large], grid => catalog_on(grid, layout).total_weight())
    catalogs = [catalog_on(small, layout), catalog_on(large, layout)]
    compare("one location", catalogs, catalog => catalog.risk_at(catalog.homes()[0]).weight)
    compare("the homes", catalogs, catalog => catalog.home_risks()[0].weight)
    compare("the worst fires", catalogs, catalog => catalog.worst_fires().size)
    compare("a map", catalogs, catalog => catalog.risk_map().at(catalog.homes()[0]).weight)
    compare("decode each fire alone", catalogs, catalog => {
      catalog.fires().sum(fire => perimeter.decode(catalog.copy_out(fire.name)).hour_count())
    })
  }
}

fn catalog_on(grid: Grid, layout: Layout) -> Catalog {
  var catalog =
    Catalog.new(grid, 2, [if layout is :bottom_right { across(grid, home) } else { home }])
  for k in 0..100 {
    center = center_of(k, grid, layout)
    var fire = catalog.new_fire(), burned = Area.new(grid)
    for hour in 0..72 {
      burn_all(edit burned, ring_around(grid, center, hour))
      if layout is :spotting and hour >= 60 {
        burn_all(edit burned, ring_around(grid, across(grid, center), hour - 60))
      }

      fire.add_hour(burned)
    }

    catalog.add("{k}", 1, fire)
  }

  catalog
}

fn center_of(k: Int, grid: Grid, layout: Layout) -> Cell {
  packed = Cell { x: 100 + 16 * (k % 50), y: 100 + 16 * (k / 50) }
  step = (grid.width - 200) / 9
  match layout {
    :top_left | :spotting => packed
    :bottom_right => across(grid, packed)
    :scattered => Cell { x: 100 + step * (k % 10), y: 100 + step * (k / 10) }
  }
}

fn across(grid: Grid, cell: Cell) -> Cell {
  Cell { x: grid.width - 1 - cell.x, y: grid.height - 1 - cell.y }
}

fn check_answers(catalog: Catalog, saved_size: Int) {
  fires = catalog.risk_at(home).fires
  ends = [("51", 14), ("52", 14), ("53", 18), ("6", 66), ("56", 66)]
  if fires.size != 14
      or fires[..3] + fires[12..] != ends.map(((name, hour)) => Arrival { name, hour }) {
    panic("the wrong fires burn the home")
  }

  map = catalog.risk_map()
  corner = Cell { x: catalog.grid().width - 1, y: catalog.grid().height - 1 }
  if map.at(home) != (Risk { weight: 14, earliest: 14 })
      or map.at(corner) != (Risk { weight: 0, earliest: none }) {
    panic("the map is wrong")
  }

  if catalog.save().size != saved_size { panic("the catalog's size has changed") }
}

// The inputs are for the small grid and the large one. The job's answer keeps its work from being
// optimized away.
fn compare<T, E>(what: Str, inputs: [T], job: fn(T) -> Int fails E) fails E {
  best = best_times(inputs, 3, input => {
    if job(input) == 0 { panic("no fire was found") }
  })

  Console.print("  {what}: {best[0]} on the small grid, {best[1]} on the large")
  if best[1] > best[0] * 5 { panic("it takes over five times as long on the large grid") }
}
