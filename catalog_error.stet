// Why a catalog refuses a call. `Catalog.open` has reasons of its own, in catalog_file.stet.

part of perimeter

// A call that fails with one of these changes nothing.
pub type CatalogError =
  // From `Catalog.new` for a home, and from `risk_at` and `RiskMap.at` for a location.
  | outside_grid(Cell)
  // From `add`, `add_saved` and `rename`.
  | bad_name_size(Size)
  // From `add`, `add_saved` and `reweigh`.
  | bad_weight(Int)
  // From `add`, `add_saved`, `rename` and `merge`.
  | name_taken(Text)
  // From `rename`, `reweigh`, `remove`, `copy_out` and `copy_as_catalog`.
  | no_such_fire(Text)
  // From `add`, and never from `merge`. The new fire was started by a catalog with another grid,
  // tolerance or homes.
  | other_catalog
  // From `add_saved`, for bytes that don't decode.
  | bad_fire(DecodeError)
  // From `add_saved`, with the saved fire's grid.
  | wrong_grid(Grid)
  // From `add_saved`, with the saved fire's tolerance.
  | tolerance_too_wide(Tolerance)
  // From `add_saved`, if the catalog has homes and the saved fire's tolerance isn't 0.
  | homes_may_be_inexact
  // From the four questions: `risk_at`, `risk_map`, `home_risks` and `worst_fires`.
  | negative_deadline(Int)
  // From those and `merge`, with the name of a forged fire that doesn't decode.
  | damaged_fire(Text)
  // From `merge`, with the other catalog's grid.
  | other_grid(Grid)
  // From `merge`, with the other catalog's tolerance.
  | other_tolerance_too_wide(Tolerance)
  // From `merge`, with a fire of the other catalog, and a home that its catalog lacks.
  | may_be_inexact_at(Text, Cell)

CatalogError is Shown {
  fn text(self) -> Text {
    match self {
      :outside_grid(cell) => "{InputError.outside_grid(cell)}"
      :bad_name_size(size) => "a fire's name takes 1 to {max_name_size} bytes, not {size}"
      :bad_weight(weight) => "a fire's weight is from 1 to {max_weight}, not {weight}"
      :name_taken(name) => "the catalog already has a fire named \"{name}\""
      :no_such_fire(name) => "the catalog has no fire named \"{name}\""
      :other_catalog => "the fire was started for a catalog with another grid, tolerance or homes"
      :bad_fire(reason) => "{reason}"
      :wrong_grid(grid) => "the fire's grid is {grid.width} by {grid.height}, unlike the catalog's"
      :tolerance_too_wide(found) => "the fire's tolerance is {found}, which is over the catalog's"
      :homes_may_be_inexact => "a catalog with homes takes a saved fire only if its tolerance is 0"
      :negative_deadline(hour) => "a deadline is an hour from 0 up, not {hour}"
      :damaged_fire(name) => "the catalog's fire \"{name}\" is damaged"
      :other_grid(grid) =>
        "the other catalog's grid is {grid.width} by {grid.height}, unlike this one's"
      :other_tolerance_too_wide(found) =>
        "the other catalog's tolerance is {found}, which is over this one's"
      :may_be_inexact_at(name, home) => "the fire \"{name}\" may not be exact at ({home.x}, {home.y}), a home that its catalog lacks"
    }
  }
}
