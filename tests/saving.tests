// Saving a catalog and reopening it.

import perimeter { Catalog, Risk }
import /support/damage { each_bit_flipped }
import ./strip { at, east, fire_for, four_fires, saved_alone, strip, west }

fn answers(catalog: Catalog) -> List<Text> {
  [none, some(0), some(1), some(2)].flat_map(deadline => {
    map = catalog.risk_map(deadline)
    List.filled_by(strip.width, x => "{catalog.risk_at(at(x), deadline)}, {map.at(at(x))}")
      + ["{catalog.home_risks(deadline)}", "{catalog.worst_fires(deadline)}"]
  })
}

test "a reopened catalog has the same settings, fires and answers" {
  catalog = four_fires(each(0, 2))
  reopened = Catalog.open(catalog.save())
  expect reopened.grid() == strip and reopened.tolerance() == catalog.tolerance()
  expect reopened.homes() == catalog.homes() and reopened.fires() == catalog.fires()
  expect answers(reopened) == answers(catalog)
}

test "a reopened catalog can be changed further" {
  var catalog = Catalog.open(four_fires(2).save())
  expect catalog.add("west", 1, fire_for(catalog, west)) fails :name_taken("west")
  expect catalog.remove("West") fails :no_such_fire("West")
  expect catalog.save() == four_fires(2).save()

  catalog.remove("west")
  catalog.add("west", 1, fire_for(catalog, west))
  risk = catalog.risk_at(at(3))
  expect risk.fires.map(fire => "{fire.name} in {fire.hour}") == ["east in 2", "west in 2"]
  expect risk.weight == 3 and catalog.total_weight() == 8
  expect catalog.copy_out("east") == four_fires(2).copy_out("east")
}

test "a catalog that's emptied keeps its homes, and has no risk" {
  var catalog = four_fires(2)
  for name in ["west", "east", "spot", "dud"] { catalog.remove(name) }
  empty = Catalog.open(catalog.save())
  safe = Risk { weight: 0, earliest: none }
  expect empty.homes() == [at(3), at(6), at(9)] and empty.home_risks() == [safe, safe, safe]
  expect empty.total_weight() == 0 and empty.worst_fires().is_empty()
  for x in 0..strip.width {
    expect empty.risk_map().at(at(x)) == safe and empty.risk_at(at(x)).fires.is_empty()
  }
}

test "a catalog that's cut short or has a flipped bit is refused" {
  bytes = four_fires(2).save()
  for (position, flipped) in each_bit_flipped(bytes) {
    match position {
      0..=2 => expect Catalog.open(flipped) fails :not_a_catalog
      3 => expect Catalog.open(flipped) fails :unknown_version(_)
      else => expect Catalog.open(flipped) fails :damaged
    }
  }

  for size in 0..3 { expect Catalog.open(bytes[..size]) fails :not_a_catalog }
  for size in 3..bytes.size { expect Catalog.open(bytes[..size]) fails :damaged }
}

test "a catalog is refused if a whole fire has been overwritten by another" {
  (first, second) = (saved_alone([(1, 1)], 0), saved_alone([(2, 2)], 0))
  expect first.size == second.size

  var catalog = Catalog.new(strip, 0)
  catalog.add_saved("spot", 1, first)
  expect Catalog.open(catalog.save().replace(first, second)) fails :damaged
}

test "opening keeps to max_cells" {
  bytes = four_fires(2).save()
  expect Catalog.open(bytes, max_cells: 10) succeeds
  expect Catalog.open(bytes, max_cells: 9) fails :too_many_cells(10)
}

test "a single fire and a catalog aren't taken for each other" {
  expect Catalog.open(saved_alone(east, 2)) fails :not_a_catalog
  expect perimeter.decode(four_fires(2).save()) fails :not_a_fire
}
