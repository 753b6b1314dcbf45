// Makes a catalog, and adds, changes, removes and copies its fires.

part of perimeter

// A district's fires, which share a grid, a tolerance and a list of homes. They're kept coded.
pub type Catalog {
  grid: Grid,
  tolerance: Tolerance,
  // Once each, row by row.
  homes: List<Cell>,
  // In the order added.
  entries: List<Entry>,
}
  claim are_listed_homes(@homes, @grid)
  claim every entry in @entries { entry.fits(@grid, @tolerance) }
  claim are_unique(@entries)
  // A merge takes in a second catalog, so it has its own claim.
  claim every pub method except [merge] {
    if (old self).is_sound() { @is_sound() }
  }

// Whether they're on the grid, once each, row by row.
fn are_listed_homes(homes: [Cell], grid: Grid) -> Bool {
  homes.all(home => grid.has(home))
    and every at in 1..homes.size { grid.index_of(homes[at - 1]) < grid.index_of(homes[at]) }
}

spec fn are_unique(entries: [Entry]) -> Bool {
  every later in 0..entries.size {
    every earlier in 0..later { entries[earlier].name != entries[later].name }
  }
}

// Whether each fire decodes, and its footprint covers all that it burns. Every catalog is sound,
// unless it comes from a forged file, or one was merged into it.
pub spec fn Catalog.is_sound(self) -> Bool {
  every entry in @entries { entry.is_sound() }
}

// Whether a fire may be added with this name and weight.
pub spec fn Catalog.accepts(self, name: Str, weight: Int) -> Bool {
  1 <= name.size <= 255 and 1 <= weight <= 1_000_000 and not @has_fire(name)
}

// Whether a fire that was saved alone may have this grid and tolerance.
pub spec fn Catalog.accepts_saved(self, grid: Grid, tolerance: Int) -> Bool {
  grid == @grid and tolerance <= @tolerance and (tolerance == 0 or @homes.is_empty())
}

pub spec fn Catalog.has_fire(self, name: Str) -> Bool {
  any entry in @entries { entry.name == name }
}

// Whether it's an earlier catalog with one more fire at the end, and no other change.
spec fn Catalog.extends(self, before: Catalog, name: Str, weight: Int) -> Bool {
  last = @entries.last() else return false
  @has_settings_of(before)
    and @entries == before.entries + [last]
    and last.name == name
    and last.weight == weight
    and last.is_sound()
}

spec fn Catalog.has_settings_of(self, other: Catalog) -> Bool {
  @grid == other.grid and @tolerance == other.tolerance and @homes == other.homes
}

// Whether it's the same as another catalog, apart from its fires' names and weights.
spec fn Catalog.has_fires_of(self, other: Catalog) -> Bool {
  @has_settings_of(other) and @entries.size == other.entries.size and every at, entry in @entries {
    entry.bytes == other.entries[at].bytes
      and entry.header == other.entries[at].header
      and entry.footprint == other.entries[at].footprint
  }
}

pub data ListedFire { name: Text, weight: Int, hour_count: Int }

// The homes may be given in any order, and more than once.
pub fn Catalog.new(grid: Grid, tolerance: Tolerance, homes: [Cell] = []) -> Catalog
    fails CatalogError {
  claim fails == homes.any(home => not grid.has(home))
  claim if succeeds {
    result.grid == grid and result.tolerance == tolerance and result.entries.is_empty()
  }

  claim if succeeds {
    every cell: Cell { result.homes.has(cell) == homes.has(cell) }
  }

  if homes.first_where(home => not grid.has(home)) is some(home) { fail :outside_grid(home) }

  var positions = homes.map(home => grid.index_of(home))
  positions.sort()
  positions.dedup()
  listed = positions.map(at => grid.cell_at(at))
  prove every home in homes { positions.has(grid.index_of(home)) }
  prove every home in homes { listed.has(home) }
  prove every at in positions {
    any home in homes { grid.index_of(home) == at }
  }

  prove every home in listed { homes.has(home) }
  Catalog { grid, tolerance, homes: listed, entries: [] }
}

pub fn Catalog.grid(self) -> Grid { @grid }

pub fn Catalog.tolerance(self) -> Tolerance { @tolerance }

// Returns each home once, row by row.
pub fn Catalog.homes(self) -> [Cell] { @homes }

// Returns the fires in the order added.
pub fn Catalog.fires(self) -> List<ListedFire> {
  @entries.map(entry => {
    ListedFire { name: entry.name, weight: entry.weight, hour_count: entry.header.hour_count }
  })
}

pub fn Catalog.total_weight(self) -> Int { @entries.sum(entry => entry.weight) }

// A fire that's being coded for a catalog. An encoder forgets its homes as they burn, so this
// remembers them, and the catalog can tell that they're its own.
pub type NewFire { encoder: Encoder, homes: List<Cell> }
  claim @encoder.truth.homes == @homes

// All that it has been told.
pub spec fn NewFire.truth(self) -> Truth { @encoder.truth }

// Starts a fire with the catalog's grid, tolerance and homes. Give it its hours, and then `add` it.
pub fn Catalog.new_fire(self) -> NewFire {
  claim result.truth() == Truth { grid: @grid, tolerance: @tolerance, homes: @homes, hours: [] }

  encoder = Encoder.new(@grid, @tolerance, @homes) catch _ { panic("the homes are on the grid") }
  NewFire { encoder, homes: @homes }
}

// Adds the next hour, as `Encoder.add_hour` does.
pub fn NewFire.add_hour(edit self, burned: Area) fails InputError { @encoder.add_hour(burned) }

// Adds a fire after the others. Its name has 1 to 255 bytes, and its weight, from 1 to 1,000,000,
// says how likely it is.
pub fn Catalog.add(edit self, name: Str, weight: Int, take fire: NewFire) fails CatalogError {
  spec truth = (old fire).truth()

  claim succeeds
    == ((old self).accepts(name, weight)
      and truth.grid == @grid
      and truth.tolerance == @tolerance
      and truth.homes == @homes)
  claim if fails { identical(self, old self) }
  claim if succeeds {
    @extends(old self, name, weight) and decode(@entries[@entries.size - 1].bytes).is_true_to(truth)
  }

  header = fire.encoder.header
  if header.grid != @grid or header.tolerance != @tolerance or fire.homes != @homes {
    fail :other_catalog
  }

  @append(name, weight, fire.encoder.finish())
}

// Adds a fire that was saved alone. It needs the catalog's grid, and no wider a tolerance. It
// doesn't say which homes it kept exact, so if the catalog has homes, its tolerance has to be 0.
pub fn Catalog.add_saved(edit self, name: Str, weight: Int, bytes: [u8]) fails CatalogError {
  claim before replay(header, _) { header.grid == old @grid }
  claim if decode(bytes) fails { fails }
  claim if decode(bytes) returns history {
    succeeds
      == ((old self).accepts(name, weight)
        and (old self).accepts_saved(history.grid(), history.tolerance()))
  }

  claim if fails { identical(self, old self) }
  claim if succeeds {
    @extends(old self, name, weight) and @entries[@entries.size - 1].bytes == bytes
  }

  // The header is checked before anything is decoded, since it may name a huge grid.
  (header, _) = envelope.open(bytes) catch reason { fail :bad_fire(reason) }
  if header.grid != @grid { fail :wrong_grid(header.grid) }
  if header.tolerance > @tolerance { fail :tolerance_too_wide(header.tolerance) }
  if header.tolerance > 0 and not @homes.is_empty() { fail :homes_may_be_inexact }

  @append(name, weight, bytes)
}

// Puts a fire after the others. Its header has been checked against the catalog.
fn Catalog.append(edit self, name: Str, weight: Int, take bytes: List<u8>) fails CatalogError {
  proved require any header: Header {
    envelope.is_sealed(bytes, header) and header.grid == @grid and header.tolerance <= @tolerance
  }

  claim succeeds == ((old self).accepts(name, weight) and decode(old bytes) succeeds)
  claim if fails { identical(self, old self) }
  claim if succeeds {
    @extends(old self, name, weight) and @entries[@entries.size - 1].bytes == old bytes
  }

  check_name(name)
  check_weight(weight)
  if @position_of(name) is not none { fail :name_taken(name) }

  // The footprint is of what's shown as burned, which may be more than what truly burned.
  history = decode(bytes, no_limit) catch reason { fail :bad_fire(reason) }
  footprint = Footprint.of(history.all_burned())
  @entries.push(Entry { name, weight, header: history.header, footprint, bytes })
}

// Gives a fire a new name, where it stands. That may be the one it has, but not another fire's.
pub fn Catalog.rename(edit self, name: Str, new_name: Str) fails CatalogError {
  claim succeeds
    == ((old self).has_fire(name)
      and 1 <= new_name.size <= 255
      and (new_name == name or not (old self).has_fire(new_name)))
  claim if fails { identical(self, old self) }
  claim @has_fires_of(old self)
  claim if succeeds {
    every at, entry in old @entries {
      @entries[at].name == (if entry.name == name { new_name } else { entry.name })
        and @entries[at].weight == entry.weight
    }
  }

  // It's still true to its hours, and exact at the homes.
  claim every truth: Truth {
    if succeeds and (old self).keeps(name, truth) { @keeps(new_name, truth) }
  }

  at = @position_of(name) else fail :no_such_fire(name)
  check_name(new_name)
  if new_name != name and @position_of(new_name) is not none { fail :name_taken(new_name) }
  @entries[at].name = new_name
}

// Gives a fire a new weight, where it stands.
pub fn Catalog.reweigh(edit self, name: Str, weight: Int) fails CatalogError {
  claim succeeds == ((old self).has_fire(name) and 1 <= weight <= 1_000_000)
  claim if fails { identical(self, old self) }
  claim @has_fires_of(old self)
  claim if succeeds {
    every at, entry in old @entries {
      @entries[at].name == entry.name
        and @entries[at].weight == (if entry.name == name { weight } else { entry.weight })
    }
  }

  claim every truth: Truth {
    if (old self).keeps(name, truth) { @keeps(name, truth) }
  }

  at = @position_of(name) else fail :no_such_fire(name)
  check_weight(weight)
  @entries[at].weight = weight
}

pub fn Catalog.remove(edit self, name: Str) fails CatalogError {
  claim succeeds == (old self).has_fire(name)
  claim if fails { identical(self, old self) }
  claim @has_settings_of(old self)
  claim @entries == (old @entries).filter(entry => entry.name != name)

  _ = @entries.remove(@position_of(name) else fail :no_such_fire(name))
}

// Returns a fire as it would be saved alone, for `decode` to read.
pub fn Catalog.copy_out(self, name: Str) -> List<u8> fails CatalogError {
  claim succeeds == @has_fire(name)
  claim every entry in @entries {
    if entry.name == name { succeeds and result == entry.bytes }
  }

  @entries[@position_of(name) else fail :no_such_fire(name)].bytes
}

// Returns a catalog with this one's grid, tolerance and homes, and just one of its fires. Unlike a
// plain copy, it says where the fire is exact, so it can be merged back.
pub fn Catalog.copy_as_catalog(self, name: Str) -> Catalog fails CatalogError {
  claim succeeds == @has_fire(name)
  claim every entry in @entries {
    if entry.name == name {
      succeeds and result.has_settings_of(self) and result.entries == [entry]
    }
  }

  claim if @is_sound() and succeeds { result.is_sound() }
  claim every truth: Truth {
    if @keeps(name, truth) { succeeds and result.keeps(name, truth) }
  }

  entry = @entries[@position_of(name) else fail :no_such_fire(name)]
  Catalog { grid: @grid, tolerance: @tolerance, homes: @homes, entries: [entry] }
}

fn Catalog.position_of(self, name: Str) -> Int? { @entries.find_where(entry => entry.name == name) }
