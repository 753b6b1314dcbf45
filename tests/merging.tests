// Merging one catalog into another.

import perimeter { Catalog, Cell, Grid, Risk, Tolerance }
import ./reasons { reason_for }
import ./strip {
  at, catalog_with, east, fire_for, location, saved_alone, spot, strip, strip_homes, west, worst,
}

fn west_and_dud() -> Catalog { catalog_with([("west", 5, west), ("dud", 4, [])]) }

fn east_and_spot(tolerance: Tolerance = 2, homes: [Cell] = strip_homes()) -> Catalog {
  catalog_with([("east", 2, east), ("spot", 1, spot)], tolerance, homes)
}

fn names(catalog: Catalog) -> List<Text> { catalog.fires().map(fire => fire.name) }

// The true figures of all four fires at the homes 3, 6 and 9.
const true_risks: List<Risk> = [
  Risk { weight: 7, earliest: 2 },
  Risk { weight: 8, earliest: 0 },
  Risk { weight: 0, earliest: none },
]

test "the other catalog's fires go last, as if they had been added in their order" {
  other = Catalog.open(east_and_spot().save())
  var catalog = west_and_dud()
  catalog.merge(other)
  expect names(catalog) == ["west", "dud", "east", "spot"] and catalog.total_weight() == 12
  expect location(catalog, 3) == "west in 2, east in 2, weight 7, exact"
  expect location(catalog, 6) == "spot in 0, east in 1, west in 3, weight 8, exact"
  expect worst(catalog) == ["west burns 2", "east burns 2", "spot burns 1"]

  var added = west_and_dud()
  added.add("east", 2, fire_for(added, east))
  added.add("spot", 1, fire_for(added, spot))
  expect catalog.save() == added.save()
  expect other.save() == east_and_spot().save()
}

test "ties go to the fires that were here, and the result can be changed, saved and reopened" {
  var catalog = east_and_spot()
  catalog.merge(west_and_dud())
  expect names(catalog) == ["east", "spot", "west", "dud"]
  expect location(catalog, 3) == "east in 2, west in 2, weight 7, exact"

  catalog.remove("east")
  reopened = Catalog.open(catalog.save())
  expect location(reopened, 3) == "west in 2, weight 5, exact" and reopened.total_weight() == 10
}

test "a catalog keeps its own homes when the other has more" {
  var catalog = west_and_dud()
  catalog.merge(east_and_spot(homes: [at(3), at(6), at(8), at(9)]))
  expect catalog.homes() == [at(3), at(6), at(9)] and catalog.home_risks() == true_risks

  risk = catalog.risk_at(at(8))
  expect not risk.is_exact and risk.fires.any(fire => fire.name == "east" and fire.hour == 0)
}

test "a catalog keeps its own tolerance, and so does each fire" {
  other = east_and_spot(0, [])
  var catalog = west_and_dud()
  catalog.merge(other)
  expect catalog.tolerance() == 2 and catalog.home_risks() == true_risks
  expect catalog.copy_out("east") == other.copy_out("east")
  expect perimeter.decode(catalog.copy_out("east")).tolerance() == 0
}

test "another grid or a wider tolerance is refused, even with no fires" {
  var catalog = west_and_dud()
  for grid in [Grid { width: 11, height: 1 }, Grid { width: 10, height: 2 }] {
    other = Catalog.new(grid, 2, strip_homes())
    expect catalog.merge(other) fails :other_grid(found) and found == grid
  }

  expect catalog.merge(east_and_spot(3)) fails :other_tolerance_too_wide(3)
  expect catalog.merge(Catalog.new(strip, 3, strip_homes())) fails :other_tolerance_too_wide(3)
  expect catalog.save() == west_and_dud().save()
}

test "a name in both is refused, and the reason gives the other catalog's first" {
  var catalog = west_and_dud(), other = east_and_spot()
  for name in ["dud", "west"] { other.add(name, 1, fire_for(other, spot)) }
  expect catalog.merge(other) fails :name_taken("dud")
  expect catalog.save() == west_and_dud().save()

  catalog.merge(east_and_spot())
  merged = catalog.save()
  expect catalog.merge(east_and_spot()) fails :name_taken("east")
  expect catalog.merge(catalog) fails :name_taken("west")
  expect catalog.save() == merged
}

test "either catalog may be empty" {
  var catalog = west_and_dud(), empty = Catalog.new(strip, 2, strip_homes())
  catalog.merge(empty)
  expect catalog.save() == west_and_dud().save()

  empty.merge(east_and_spot())
  expect empty.save() == east_and_spot().save()
}

test "a fire that may be wrong at one of this catalog's homes is refused" {
  // East never burns home 9. Without that home, it's shown to in hour 0.
  other = east_and_spot(homes: [at(3), at(6)])
  expect location(other, 9) == "east in 0, weight 2, not exact"

  var catalog = west_and_dud()
  expect catalog.merge(other) fails :may_be_inexact_at("east", home) and home == at(9)
  expect catalog.save() == west_and_dud().save()
}

test "one fire that may be wrong at a home keeps out those before it too" {
  var catalog = west_and_dud(), other = Catalog.new(strip, 2)
  other.add_saved("east", 2, saved_alone(east, 0))
  other.add_saved("spot", 1, saved_alone(spot, 1))
  expect catalog.merge(other) fails :may_be_inexact_at("spot", home) and home == at(6)
  expect catalog.save() == west_and_dud().save()
}

test "the other catalog may lack a home that only its exact fires are shown to burn" {
  var catalog = west_and_dud(), other = Catalog.new(strip, 2, [at(6)])
  catalog.merge(other)
  other.add_saved("east", 2, saved_alone(east, 0))
  other.add("spot", 1, fire_for(other, spot))
  catalog.merge(other)
  expect catalog.home_risks() == true_risks
}

test "a fire may come near a home that its catalog lacks, if it isn't shown to burn it" {
  // The fire is shown to burn as far as 21, whose zone goes from 13 to 24.
  grid = Grid { width: 100, height: 1 }
  var other = Catalog.new(grid, 2)
  other.add("ends", 1, fire_for(other, [(0, 19), (80, 99)]))

  var spared = Catalog.new(grid, 2, [at(22)]), reached = Catalog.new(grid, 2, [at(21)])
  spared.merge(other)
  expect spared.home_risks() == [Risk { weight: 0, earliest: none }]
  expect reached.merge(other) fails :may_be_inexact_at("ends", _)
}

test "a fire that was merged in is judged by its new catalog's homes" {
  var middle = west_and_dud(), last = Catalog.new(strip, 2, [at(8)])
  middle.merge(east_and_spot(homes: [at(3), at(6), at(8), at(9)]))
  expect last.merge(middle) fails :may_be_inexact_at("east", home) and home == at(8)
}

test "a merge that breaks several rules is refused for its grid, tolerance, name or home, in turn" {
  reasons = [(11, 3, "west"), (10, 3, "west"), (10, 2, "west"), (10, 2, "east")].map(
    ((width, tolerance, name)) => {
      var other = Catalog.new(Grid { width, height: 1 }, tolerance)
      other.add(name, 1, fire_for(other, east))
      var catalog = west_and_dud()
      reason_for(() => catalog.merge(other))
    }
  )

  expect reasons == [
    "the other catalog's grid is 11 by 1, unlike this one's",
    "the other catalog's tolerance is 3, which is over this one's",
    "the catalog already has a fire named \"west\"",
    "the fire \"east\" may not be exact at (3, 0), a home that its catalog lacks",
  ]
}
