// Merges one catalog into another.

part of perimeter

// Whether another catalog may be merged into this one.
pub spec fn Catalog.accepts_merge(self, other: Catalog) -> Bool {
  other.grid == @grid
    and other.tolerance <= @tolerance
    and (every entry in other.entries { not @has_fire(entry.name) })
    and every entry in other.entries {
      every home in @homes { other.homes.has(home) or entry.is_surely_exact(home) }
    }
}

// Adds all of another catalog's fires after this one's, just as they are, or else none of them. The
// other needs the same grid and no wider a tolerance, and no name may be in both. If it lacks one
// of this catalog's homes, only a fire whose tolerance is 0 may be shown to burn that home.
pub fn Catalog.merge(edit self, other: Catalog) fails CatalogError {
  claim if other.is_sound() { succeeds == (old self).accepts_merge(other) }
  claim if fails { identical(self, old self) }
  claim if succeeds {
    @has_settings_of(old self) and @entries == old @entries + other.entries
  }

  claim if (old self).is_sound() and other.is_sound() { @is_sound() }

  // Every fire of either catalog is still true to its hours, and exact at this one's homes.
  claim if other.is_sound() and succeeds {
    every name: Text {
      every truth: Truth {
        if (old self).keeps(name, truth) or other.keeps(name, truth) { @keeps(name, truth) }
      }
    }
  }

  if other.grid != @grid { fail :other_grid(other.grid) }
  if other.tolerance > @tolerance { fail :other_tolerance_too_wide(other.tolerance) }
  if @first_shared_name(other) is some(name) { fail :name_taken(name) }

  unmarked = @homes_missing_from(other)
  for done, entry in other.entries {
    invariant if other.is_sound() {
      every at in 0..done {
        every home in unmarked { other.entries[at].is_surely_exact(home) }
      }
    }

    if entry.first_inexact(unmarked) is some(home) { fail :may_be_inexact_at(entry.name, home) }
  }

  @entries.extend(other.entries)
}

// Returns the first of the other catalog's names that this one has too.
fn Catalog.first_shared_name(self, other: Catalog) -> Text? {
  claim result == other.entries.first_where(entry => @has_fire(entry.name))?.name

  names = Set.of(@entries.map(entry => entry.name))
  other.entries.first_where(entry => names.has(entry.name))?.name
}

fn Catalog.homes_missing_from(self, other: Catalog) -> List<Cell> {
  claim every home: Cell {
    result.has(home) == (@homes.has(home) and not other.homes.has(home))
  }

  marked = Set.of(other.homes)
  @homes.filter(home => not marked.has(home))
}

// Returns the first of the cells at which the fire may be wrong, unless it was coded as a home.
fn Entry.first_inexact(self, cells: [Cell]) -> Cell? fails CatalogError {
  claim if @is_sound() {
    succeeds and (result is none) == every cell in cells { @is_surely_exact(cell) }
  }

  if @header.tolerance == 0 or not cells.any(cell => @footprint.covers(cell)) { return none }

  history = @decode()
  cells.first_where(cell => history.burned_by(cell, none) is not none)
}
