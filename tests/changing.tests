// Renaming and reweighing a fire where it stands, and setting one aside.

import perimeter { Catalog, Risk }
import ./strip { catalog_with, east, location, saved_alone, west }

test "batches that share a name can be merged once one of the two fires is renamed" {
  var first = catalog_with([("0", 5, west)]), second = catalog_with([("0", 2, east)])
  bytes = second.copy_out("0")
  expect first.merge(second) fails :name_taken("0")

  second.rename("0", "b0")
  first.merge(second)
  expect location(first, 6) == "b0 in 1, 0 in 3, weight 7, exact"
  expect first.copy_out("b0") == bytes
}

fn changed() -> Catalog {
  var catalog = catalog_with([("west", 5, west), ("east", 2, east)])
  catalog.rename("west", "w")
  catalog.reweigh("w", 10)
  catalog
}

test "a fire that's renamed and reweighed is as if it had been added that way" {
  catalog = changed()
  expect catalog.total_weight() == 12
  expect location(catalog, 3) == "w in 2, east in 2, weight 12, exact"
  expect catalog.save() == catalog_with([("w", 10, west), ("east", 2, east)]).save()
}

test "a fire may be given the name that it has" {
  var catalog = changed()
  catalog.rename("w", "w")
  expect catalog.save() == changed().save()
}

test "a new name or weight may reach the limits for adding" {
  (name, weight) = each(("e", 1), ("e".repeat(255), 1_000_000))
  var catalog = changed()
  catalog.rename("east", name)
  catalog.reweigh(name, weight)
  expect catalog.save() == catalog_with([("w", 10, west), (name, weight, east)]).save()
}

test "a bad new name or weight is refused, as is an unknown fire, and nothing changes" {
  var catalog = changed()
  expect catalog.rename("w", "east") fails :name_taken("east")
  expect catalog.rename("w", "") fails :bad_name_size(0)
  expect catalog.rename("w", "a".repeat(256)) fails :bad_name_size(256)
  expect catalog.rename("w", "é".repeat(128)) fails :bad_name_size(256)
  expect catalog.reweigh("w", 0) fails :bad_weight(0)
  expect catalog.reweigh("w", 1_000_001) fails :bad_weight(1_000_001)
  expect catalog.rename("west", each("new", "west", "east", "")) fails :no_such_fire("west")
  expect catalog.reweigh("west", each(1, 0)) fails :no_such_fire("west")
  expect catalog.save() == changed().save()
}

test "a fire that's copied as a catalog and removed can be merged back, and goes last" {
  var catalog = catalog_with([("east", 2, east), ("west", 5, west)])
  before = catalog.save()
  backup = catalog.copy_as_catalog("east").save()
  expect catalog.save() == before
  expect backup == catalog_with([("east", 2, east)]).save()

  catalog.remove("east")
  catalog.merge(Catalog.open(backup))
  expect location(catalog, 3) == "west in 2, east in 2, weight 7, exact"
  expect catalog.home_risks() == [
    Risk { weight: 7, earliest: 2 },
    Risk { weight: 7, earliest: 1 },
    Risk { weight: 0, earliest: none },
  ]
}

test "an unknown fire can't be copied as a catalog" {
  expect changed().copy_as_catalog("north") fails :no_such_fire("north")
}

test "a fire's copy can be merged in beside it, once the fire is renamed" {
  var catalog = catalog_with([("east", 2, east)])
  backup = catalog.copy_as_catalog("east")
  expect catalog.merge(backup) fails :name_taken("east")

  catalog.rename("east", "e")
  catalog.reweigh("e", 9)
  catalog.merge(backup)
  expect location(catalog, 6) == "e in 1, east in 1, weight 11, exact"
}

test "a copy as a catalog has the catalog's tolerance, and a plain copy has the fire's own" {
  var catalog = catalog_with([]), exact = catalog_with([], tolerance: 0)
  catalog.add_saved("west", 5, saved_alone(west, 0))
  expect exact.merge(catalog.copy_as_catalog("west")) fails :other_tolerance_too_wide(2)

  exact.add_saved("west", 5, catalog.copy_out("west"))
  expect location(exact, 5) == "west in 3, weight 5, exact"
}
