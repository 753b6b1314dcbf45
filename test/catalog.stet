// Checks a catalog of 2,000 fires, and times it. Then checks one on the longest sides that the
// format allows, and one with a million homes. Then merges some.

import perimeter { Area, Arrival, Catalog, Cell, Grid, Risk, Threat }
import /support/squares { burn_all, square_around }
import /support/timing { counting_time, timed }

const district = Grid { width: 2048, height: 2048 }
const home = Cell { x: 60, y: 60 }

fn main() {
  check_many_fires()
  check_far_corner(Grid { width: 65_535, height: 20 })
  check_far_corner(Grid { width: 20, height: 65_535 })
  check_many_homes()
  check_merged_halves()
  check_many_batches()
}

fn check_many_fires() {
  var made = Catalog.new(district, 2, [home])
  timed("add 2,000 fires", () => {
    for k in 0..2000 { add_numbered(edit made, k) }
  })

  bytes = timed("save", () => made.save())
  catalog = timed("open", () => Catalog.open(bytes))
  files = catalog.fires().map(fire => catalog.copy_out(fire.name))
  own_size = files.sum(file => file.size) + catalog.fires().sum(fire => fire.name.size)
  ensure_that(bytes.size <= own_size + 32 * 2000 + 4 + 64, "the catalog is small")
  Console.print("size: {bytes.size} bytes")

  var merged = Catalog.new(district, 2, [home])
  timed("merge", () => merged.merge(catalog))
  ensure_that(merged.save() == bytes, "merging it into an empty catalog gives the same one")

  near = ["0", "1", "50", "51"]
  risk = timed("one location", () => catalog.risk_at(home))
  ensure_that(risk.fires == near.map(name => Arrival { name, hour: 7 }), "four fires burn the home")
  ensure_that(catalog.risk_at(home, 6).fires.is_empty(), "none has by hour 6")

  worst = timed("worst fires", () => catalog.worst_fires())
  ensure_that(worst == near.map(name => Threat { name, home_count: 1 }), "those are the worst")
  expected = Risk { weight: 4, earliest: 7 }
  ensure_that(timed("homes", () => catalog.home_risks()) == [expected], "the homes agree")
  ensure_that(timed("map", () => catalog.risk_map()).at(home) == expected, "the map agrees")

  var decoding = 0s, asking = 0s
  counting_time(edit decoding, () => {
    ensure_that(files.all(file => perimeter.decode(file).hour_count() == 12), "each fire decodes")
  })

  // Asking 10 times evens out a busy machine.
  counting_time(edit asking, () => {
    for _ in 0..10 {
      ensure_that(catalog.risk_at(home) == risk, "the answer stays the same")
    }
  })

  Console.print("decode each fire alone: {decoding}")
  ensure_that(
    asking / 10 * 20 <= decoding,
    "one location is 20 times as fast as decoding every fire",
  )
}

fn add_numbered(edit catalog: Catalog, k: Int) {
  add_square(edit catalog, "{k}", Cell { x: 40 + 40 * (k % 50), y: 40 + 40 * (k / 50) })
}

// By hour h, it has burned the cells that are up to 3h from the center in both x and y.
fn add_square(edit catalog: Catalog, name: Str, center: Cell) {
  var fire = catalog.new_fire(), burned = Area.new(catalog.grid())
  for hour in 0..12 {
    burn_all(edit burned, square_around(catalog.grid(), center, 3 * hour))
    fire.add_hour(burned)
  }

  catalog.add(name, 1, fire)
}

fn check_far_corner(grid: Grid) {
  corner = Cell { x: grid.width - 1, y: grid.height - 1 }
  var made = Catalog.new(grid, 2, [corner])
  add_square(edit made, "corner", Cell { x: corner.x - 6, y: corner.y - 6 })
  catalog = Catalog.open(made.save())
  expected = Risk { weight: 1, earliest: 2 }
  ensure_that(
    catalog.risk_at(corner).fires == [Arrival { name: "corner", hour: 2 }]
      and catalog.risk_map().at(corner) == expected
      and catalog.home_risks() == [expected],
    "the far corner burns in hour 2",
  )
}

fn check_many_homes() {
  grid = Grid { width: 1024, height: 1024 }
  var made = Catalog.new(grid, 2, Area.of(grid, _ => true).cells().reversed())
  add_square(edit made, "middle", Cell { x: 500, y: 500 })
  bytes = made.save()
  own_size = made.copy_out("middle").size + "middle".size
  ensure_that(bytes.size <= own_size + 32 + 4 * grid.cell_count() + 64, "a home takes 4 bytes")

  catalog = Catalog.open(bytes)
  ensure_that(
    catalog.worst_fires() == [Threat { name: "middle", home_count: 67 * 67 }]
      and catalog.home_risks().sum(risk => risk.weight) == 67 * 67,
    "just the homes in the square burn",
  )

  var merged = Catalog.new(grid, 2, catalog.homes())
  timed("merge with a million homes", () => merged.merge(catalog))
  ensure_that(merged.save() == bytes, "a merge finds every home in the other catalog")
}

fn check_merged_halves() {
  var even = Catalog.new(district, 2, [home]), odd = Catalog.new(district, 2, [home])
  for k in 0..100 by 2 {
    add_numbered(edit even, k)
    add_numbered(edit odd, k + 1)
  }

  even.merge(odd)
  ensure_that(even.total_weight() == 100, "both halves are there")
  ensure_that(
    even.risk_at(home).fires == ["0", "50", "1", "51"].map(name => Arrival { name, hour: 7 }),
    "ties go to the even fires",
  )
  ensure_that(even.risk_at(home, 6).fires.is_empty(), "neither half has by hour 6")
}

fn check_many_batches() {
  grid = Grid { width: 4, height: 4 }
  var halves = List.filled(2, Catalog.new(grid, 2))
  for number in 0..100 {
    var batch = Catalog.new(grid, 2)
    for k in 0..1000 { batch.add("{number}.{k}", 1, batch.new_fire()) }
    halves[number % 2].merge(batch)
  }

  var whole = copy halves[0]
  timed("merge 50,000 fires into 50,000", () => whole.merge(halves[1]))
  ensure_that(whole.total_weight() == 100_000, "every batch is there")
}

fn ensure_that(holds: Bool, what: Str) {
  if not holds { panic("it isn't true that {what}") }
}
