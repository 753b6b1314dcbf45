// Measures a catalog of simulated fires, which are like those of bench.stet at a tolerance of 2.
// The times are for one core, and leave out simulating.

import parallel
import perimeter { Area, Catalog, Cell, Grid }
import random
import /support/timing { counting_time, timed }
import ./wildfire

const district = Grid { width: 1024, height: 1024 }
const fire_count = 2000
const hour_count = 72
const home_count = 1000

// How many fires are simulated at once.
const batch_size = 16

fn main() {
  var rng = random.new(1)
  homes = List.filled_by(home_count, _ => {
    Cell { x: rng.below(district.width), y: rng.below(district.height) }
  })

  var made = Catalog.new(district, 2, homes), adding = 0s
  for first in 0..fire_count by batch_size {
    fires =
      parallel.filled_by(batch_size, at => wildfire.simulate(district, hour_count, first + at))
    counting_time(edit adding, () => {
      for at, hours in fires { add_fire(edit made, "fire {first + at}", hours) }
    })
  }

  Console.print("add {fire_count} fires: {adding}")
  bytes = timed("save", () => made.save())
  catalog = timed("open {bytes.size} bytes", () => Catalog.open(bytes))
  var merged = Catalog.new(district, 2, homes)
  timed("merge", () => merged.merge(catalog))
  for cell in [Cell { x: 512, y: 512 }, Cell { x: 0, y: 0 }] {
    risk = timed("the location ({cell.x}, {cell.y})", () => catalog.risk_at(cell))
    Console.print("  {risk.fires.size} fires burn it")
  }

  _ = timed("homes", () => catalog.home_risks())
  _ = timed("worst fires", () => catalog.worst_fires())
  _ = timed("map", () => catalog.risk_map())
  _ = timed("decode each fire alone", () => {
    catalog.fires().sum(fire => perimeter.decode(catalog.copy_out(fire.name)).hour_count())
  })
}

fn add_fire(edit catalog: Catalog, name: Str, hours: [List<Cell>]) {
  var fire = catalog.new_fire(), burned = Area.new(district)
  for cells in hours {
    for cell in cells { burned.burn(cell) }
    fire.add_hour(burned)
  }

  catalog.add(name, 1, fire)
}
