// Merges one catalog into another.

part of perimeter

// Adds all of another catalog's fires after this one's, just as they are, or else none of them. The
// other needs the same grid and no wider a tolerance, and no name may be in both. If it lacks one
// of this catalog's homes, only a fire whose tolerance is 0 may be shown to burn that home.
pub fn Catalog.merge(edit self, other: Catalog) fails CatalogError {
  if other.grid != @grid { fail :other_grid(other.grid) }
  if other.tolerance > @tolerance { fail :other_tolerance_too_wide(other.tolerance) }
  if @first_shared_name(other) is some(name) { fail :name_taken(name) }

  unmarked = @homes_missing_from(other)
  for entry in other.entries {
    if entry.first_inexact(unmarked) is some(home) { fail :may_be_inexact_at(entry.name, home) }
  }

  @entries.extend(other.entries)
}

// Returns the first of the other catalog's names that this one has too.
fn Catalog.first_shared_name(self, other: Catalog) -> Text? {
  names = Set.of(@entries.map(entry => entry.name))
  other.entries.first_where(entry => names.has(entry.name))?.name
}

fn Catalog.homes_missing_from(self, other: Catalog) -> List<Cell> {
  marked = Set.of(other.homes)
  @homes.filter(home => not marked.has(home))
}

// Returns the first of the cells at which the fire may be wrong, given that none was marked as a
// home. No fire is shown late, so it's right wherever it isn't shown to burn.
fn Entry.first_inexact(self, cells: [Cell]) -> Cell? fails CatalogError {
  if @header.tolerance == 0 or not cells.any(cell => @footprint.covers(cell)) { return none }

  history = @decode()
  cells.first_where(cell => history.burned_by(cell, none) is not none)
}
