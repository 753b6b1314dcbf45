part of perimeter

const max_name_size = 255
const max_weight = 1_000_000

type Name = Text where 1 <= it.size <= max_name_size
type Weight = Int where 1 <= it <= max_weight

// A district's fires, which share a grid, a tolerance and a list of homes. They're kept coded.
pub type Catalog {
  grid: Grid,
  tolerance: Tolerance,
  // Once each, row by row.
  homes: List<Cell>,
  // In the order added.
  entries: List<Entry>,
}

// One fire of a catalog. Its bytes are an ordinary saved fire.
data Entry { name: Name, weight: Weight, header: Header, footprint: Footprint, bytes: List<u8> }

pub data ListedFire { name: Text, weight: Int, hour_count: Int }

// A call that fails with one of these changes nothing.
pub type CatalogError =
  | outside_grid(Cell)
  | bad_name_size(Size)
  | bad_weight(Int)
  | name_taken(Text)
  | no_such_fire(Text)
  | other_catalog
  | bad_fire(DecodeError)
  | wrong_grid(Grid)
  | tolerance_too_wide(Tolerance)
  | homes_may_be_inexact
  | negative_deadline(Int)
  | damaged_fire(Text)

CatalogError is Shown {
  fn text(self) -> Text {
    match self {
      :outside_grid(cell) => "{InputError.outside_grid(cell)}"
      :bad_name_size(size) => "a fire's name takes 1 to {max_name_size} bytes, not {size}"
      :bad_weight(weight) => "a fire's weight is from 1 to {max_weight}, not {weight}"
      :name_taken(name) => "the catalog already has a fire named \"{name}\""
      :no_such_fire(name) => "the catalog has no fire named \"{name}\""
      :other_catalog => "the fire was started for a catalog with another grid, tolerance or homes"
      :bad_fire(reason) => "{reason}"
      :wrong_grid(grid) => "the fire's grid is {grid.width} by {grid.height}, unlike the catalog's"
      :tolerance_too_wide(found) => "the fire's tolerance is {found}, which is over the catalog's"
      :homes_may_be_inexact => "a catalog with homes takes a saved fire only if its tolerance is 0"
      :negative_deadline(hour) => "a deadline is an hour from 0 up, not {hour}"
      :damaged_fire(name) => "the catalog's fire \"{name}\" is damaged"
    }
  }
}

// The homes may be given in any order, and more than once.
pub fn Catalog.new(grid: Grid, tolerance: Tolerance, homes: [Cell] = []) -> Catalog
    fails CatalogError {
  if homes.first_where(home => not grid.has(home)) is some(home) { fail :outside_grid(home) }

  var positions = homes.map(home => grid.index_of(home))
  positions.sort()
  positions.dedup()
  Catalog { grid, tolerance, homes: positions.map(at => grid.cell_at(at)), entries: [] }
}

pub fn Catalog.grid(self) -> Grid { @grid }

pub fn Catalog.tolerance(self) -> Tolerance { @tolerance }

// Returns each home once, row by row.
pub fn Catalog.homes(self) -> [Cell] { @homes }

// Returns the fires in the order added.
pub fn Catalog.fires(self) -> List<ListedFire> {
  @entries.map(entry => {
    ListedFire { name: entry.name, weight: entry.weight, hour_count: entry.header.hour_count }
  })
}

pub fn Catalog.total_weight(self) -> Int { @entries.sum(entry => entry.weight) }

// A fire that's being coded for a catalog. An encoder forgets its homes as they burn, so this
// remembers them, and the catalog can tell that they're its own.
pub type NewFire { encoder: Encoder, homes: List<Cell> }

// Starts a fire with the catalog's grid, tolerance and homes. Give it its hours, and then `add` it.
pub fn Catalog.new_fire(self) -> NewFire {
  encoder = Encoder.new(@grid, @tolerance, @homes) catch _ { panic("the homes are on the grid") }
  NewFire { encoder, homes: @homes }
}

// Adds the next hour, as `Encoder.add_hour` does.
pub fn NewFire.add_hour(edit self, burned: Area) fails InputError { @encoder.add_hour(burned) }

// Adds a fire after the others. Its name has 1 to 255 bytes, and its weight, from 1 to 1,000,000,
// says how likely it is.
pub fn Catalog.add(edit self, name: Str, weight: Int, take fire: NewFire) fails CatalogError {
  header = fire.encoder.header
  if header.grid != @grid or header.tolerance != @tolerance or fire.homes != @homes {
    fail :other_catalog
  }

  @keep(name, weight, fire.encoder.finish())
}

// Adds a fire that was saved alone. It needs the catalog's grid, and no wider a tolerance. It
// doesn't say which homes it kept exact, so if the catalog has homes, its tolerance has to be 0.
pub fn Catalog.add_saved(edit self, name: Str, weight: Int, take bytes: List<u8>)
    fails CatalogError {
  // The header is checked before anything is decoded, since it may name a huge grid.
  (header, _) = envelope.open(bytes) catch reason { fail :bad_fire(reason) }
  if header.grid != @grid { fail :wrong_grid(header.grid) }
  if header.tolerance > @tolerance { fail :tolerance_too_wide(header.tolerance) }
  if header.tolerance > 0 and not @homes.is_empty() { fail :homes_may_be_inexact }

  @keep(name, weight, bytes)
}

fn Catalog.keep(edit self, name: Str, weight: Int, take bytes: List<u8>) fails CatalogError {
  if not (1 <= name.size <= max_name_size) { fail :bad_name_size(name.size) }
  if not (1 <= weight <= max_weight) { fail :bad_weight(weight) }
  if @position_of(name) is not none { fail :name_taken(name) }

  // The footprint is of what's shown as burned, which may be more than what truly burned.
  history = decode(bytes, @grid.cell_count()) catch reason { fail :bad_fire(reason) }
  footprint = Footprint.of(Bitmap.at_least(@grid, history.hours_burned, 1))
  @entries.push(Entry { name, weight, header: history.header, footprint, bytes })
}

pub fn Catalog.remove(edit self, name: Str) fails CatalogError {
  _ = @entries.remove(@position_of(name) else fail :no_such_fire(name))
}

// Returns a fire as it would be saved alone, for `decode` to read.
pub fn Catalog.copy_out(self, name: Str) -> List<u8> fails CatalogError {
  @entries[@position_of(name) else fail :no_such_fire(name)].bytes
}

fn Catalog.position_of(self, name: Str) -> Int? { @entries.find_where(entry => entry.name == name) }
