// Adding fires to a catalog, listing them, copying them out and removing them.

import perimeter { Area, Catalog, Cell, Grid }
import /support/damage { each_bit_flipped }
import ./plain { with_checksum }
import ./strip { at, east, fire_for, four_fires, saved_alone, spot, strip, strip_homes, west }

fn listed(catalog: Catalog) -> List<Text> {
  catalog.fires().map(fire => "{fire.name}: weight {fire.weight}, {fire.hour_count} hours")
}

test "a catalog gives back its grid and tolerance, and its homes once each, row by row" {
  catalog = four_fires(2)
  expect catalog.grid() == strip and catalog.tolerance() == 2
  expect catalog.homes() == [at(3), at(6), at(9)]

  below = Cell { x: 0, y: 1 }
  expect Catalog.new(Grid { width: 3, height: 2 }, 0, [below, at(2), below]).homes()
    == [at(2), below]
}

test "a catalog refuses a home outside its grid" {
  home = each(at(-1), at(10), Cell { x: 0, y: 1 })
  expect Catalog.new(strip, 0, [at(3), home]) fails :outside_grid(found) and found == home
}

test "fires are listed in the order added" {
  catalog = four_fires(0)
  expect catalog.total_weight() == 12
  expect listed(catalog) == [
    "west: weight 5, 4 hours",
    "east: weight 2, 3 hours",
    "spot: weight 1, 1 hours",
    "dud: weight 4, 0 hours",
  ]
}

test "a fire is coded with the catalog's settings, and copied out as an ordinary saved fire" {
  bytes = four_fires(2).copy_out("east")
  expect bytes == saved_alone(east, 2, strip_homes())

  history = perimeter.decode(bytes)
  expect history.hour_count() == 3
  expect [3, 6, 9].map(x => history.first_burned(at(x))) == [2, 1, none]
}

test "a bad name or weight is refused, as is an unknown fire" {
  var catalog = four_fires(2)
  fire = fire_for(catalog, spot)
  expect catalog.add("west", 1, fire) fails :name_taken("west")
  expect catalog.add("", 1, fire) fails :bad_name_size(0)
  expect catalog.add("a".repeat(256), 1, fire) fails :bad_name_size(256)
  expect catalog.add("é".repeat(128), 1, fire) fails :bad_name_size(256)
  expect catalog.add("new", 0, fire) fails :bad_weight(0)
  expect catalog.add("new", 1_000_001, fire) fails :bad_weight(1_000_001)
  expect catalog.remove("West") fails :no_such_fire("West")
  expect catalog.copy_out("west ") fails :no_such_fire("west ")
  expect catalog.save() == four_fires(2).save()
}

test "names and weights may reach their limits, and names are compared exactly" {
  var catalog = four_fires(2)
  for name in ["a", "a".repeat(255), "West", "west "] {
    catalog.add(name, 1_000_000, fire_for(catalog, spot))
  }

  expect catalog.total_weight() == 4_000_012
}

test "a fire that's removed and added again goes last, and the others stay as they were" {
  var catalog = four_fires(2)
  catalog.remove("west")
  catalog.add("west", 1, fire_for(catalog, west))
  expect catalog.fires().map(fire => fire.name) == ["east", "spot", "dud", "west"]
  expect catalog.total_weight() == 8
  for fire in catalog.fires() {
    expect catalog.copy_out(fire.name) == four_fires(2).copy_out(fire.name)
  }
}

test "a new fire is taken only by a catalog like the one that started it" {
  var catalog = Catalog.new(strip, 2, strip_homes())
  for other in [
    Catalog.new(Grid { width: 11, height: 1 }, 2, strip_homes()),
    Catalog.new(strip, 3, strip_homes()),
    Catalog.new(strip, 2, [at(3), at(6), at(8)]),
    Catalog.new(strip, 2),
  ] {
    expect catalog.add("east", 1, fire_for(other, east)) fails :other_catalog
  }

  expect catalog.add("east", 1, fire_for(four_fires(2), east)) succeeds
}

test "a new fire refuses an area on another grid" {
  var fire = four_fires(2).new_fire()
  expect fire.add_hour(Area.new(Grid { width: 11, height: 1 })) fails :wrong_grid(_)
}

test "a catalog with homes takes a saved fire only if it's exact" {
  var catalog = Catalog.new(strip, 2, strip_homes())
  catalog.add_saved("exact", 2, saved_alone(east, 0))
  expect catalog.add_saved("near", 2, saved_alone(east, 1)) fails :homes_may_be_inexact
  expect catalog.add_saved("rough", 2, saved_alone(east, 3)) fails :tolerance_too_wide(3)
  expect catalog.add_saved("copy", 2, four_fires(2).copy_out("east")) fails :homes_may_be_inexact
  expect listed(catalog) == ["exact: weight 2, 3 hours"]
}

test "a catalog without homes takes a saved fire whose tolerance is no wider, byte for byte" {
  var catalog = Catalog.new(strip, 2)
  for tolerance in 0..=2 {
    catalog.add_saved("at {tolerance}", 2, saved_alone(east, tolerance))
    expect catalog.copy_out("at {tolerance}") == saved_alone(east, tolerance)
  }

  expect catalog.add_saved("at 3", 2, saved_alone(east, 3)) fails :tolerance_too_wide(3)
  expect catalog.total_weight() == 6
}

test "a saved fire is refused if it's on another grid, damaged or malformed" {
  var catalog = Catalog.new(strip, 2, each(strip_homes(), []))
  for grid in [Grid { width: 11, height: 1 }, Grid { width: 1, height: 10 }] {
    expect catalog.add_saved("east", 2, saved_alone(east, 0, grid: grid)) fails :wrong_grid(_)
  }

  bytes = saved_alone(east, 0)
  for (_, flipped) in each_bit_flipped(bytes) {
    expect catalog.add_saved("east", 2, flipped) fails :bad_fire(_)
  }

  too_short = with_checksum(bytes[..bytes.size - 5])
  expect catalog.add_saved("east", 2, too_short) fails :bad_fire(:damaged)
  expect catalog.fires().is_empty()
}

test "a saved fire's name and weight are checked too" {
  var catalog = four_fires(2)
  bytes = saved_alone(east, 0)
  expect catalog.add_saved("east", 2, bytes) fails :name_taken("east")
  expect catalog.add_saved("", 2, bytes) fails :bad_name_size(0)
  expect catalog.add_saved("new", -1, bytes) fails :bad_weight(-1)
}
