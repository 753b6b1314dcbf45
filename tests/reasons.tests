// The words in which a refusal gives its reason.

import perimeter { Catalog }
import ./strip { at, catalog_with, east, saved_alone, strip }

pub fn reason_for<T, E: Shown>(call: fn() -> T fails E) -> Text {
  _ = call() catch reason { return "{reason}" }
  "none"
}

test "a catalog says why it refuses a call" {
  var catalog = catalog_with([("east", 2, east)])
  expect reason_for(() => catalog.rename("east", "")) == "a fire's name takes 1 to 255 bytes, not 0"
  expect reason_for(() => catalog.reweigh("east", 0))
    == "a fire's weight is from 1 to 1000000, not 0"
  expect reason_for(() => catalog.remove("north")) == "the catalog has no fire named \"north\""
  expect reason_for(() => catalog.risk_at(at(10))) == "the cell (10, 0) is outside the grid"
  expect reason_for(() => catalog.risk_map(-1)) == "a deadline is an hour from 0 up, not -1"

  plain_copy = catalog.copy_out("east")
  expect reason_for(() => catalog.add_saved("copy", 2, plain_copy))
    == "a catalog with homes takes a saved fire only if its tolerance is 0"
}

test "a saved fire or catalog says why it can't be read" {
  catalog = catalog_with([("east", 2, east)])
  (saved, plain_copy) = (catalog.save(), catalog.copy_out("east"))
  history = perimeter.decode(plain_copy)
  expect reason_for(() => history.restore(3)) == "the fire has no hour 3"
  expect reason_for(() => perimeter.decode(plain_copy[..plain_copy.size - 1]))
    == "the coded fire is damaged or cut short"
  expect reason_for(() => perimeter.decode(plain_copy, max_cells: 9))
    == "the fire's grid has 10 cells, which is over max_cells"
  expect reason_for(() => perimeter.decode(saved)) == "this isn't a coded fire"
  expect reason_for(() => Catalog.open(plain_copy)) == "this isn't a saved catalog"
  expect reason_for(() => Catalog.open(saved[..saved.size - 1]))
    == "the catalog is damaged or cut short"
}

test "a tolerance over 32 is judged as it was asked for, though it's coded as 32" {
  (widest, too_wide) = (saved_alone(east, 32), saved_alone(east, 33))
  for bytes in [widest, too_wide] { expect perimeter.decode(bytes).restore(0).cell_count() == 10 }

  var catalog = Catalog.new(strip, 32)
  expect catalog.add_saved("widest", 1, widest) succeeds
  expect reason_for(() => catalog.add_saved("too wide", 1, too_wide))
    == "the fire's tolerance is 33, which is over the catalog's"
  other = Catalog.new(strip, 33)
  expect catalog.merge(other) fails :other_tolerance_too_wide(33)
}
