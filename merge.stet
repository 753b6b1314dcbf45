// Merges one catalog into another.

part of perimeter

// Adds all of another catalog's fires after this one's, just as they are, or else none of them. The
// other needs the same grid and no wider a tolerance, and no name may be in both.
pub fn Catalog.merge(edit self, other: Catalog) fails CatalogError {
  if other.grid != @grid { fail :other_grid(other.grid) }
  if other.tolerance > @tolerance { fail :other_tolerance_too_wide(other.tolerance) }
  if @first_shared_name(other) is some(name) { fail :name_taken(name) }

  @entries.extend(other.entries)
}

// Returns the first of the other catalog's names that this one has too.
fn Catalog.first_shared_name(self, other: Catalog) -> Text? {
  names = Set.of(@entries.map(entry => entry.name))
  other.entries.first_where(entry => names.has(entry.name))?.name
}
