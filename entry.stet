// One fire of a catalog.

part of perimeter

const max_name_size = 255
const max_weight = 1_000_000

// A fire's grid is checked against the catalog's before it's decoded, so decoding needs no limit.
const no_limit = system.default_decode_limit

type Name = Text where 1 <= it.size <= max_name_size
type Weight = Int where 1 <= it <= max_weight

// Its bytes are an ordinary saved fire.
type Entry { name: Name, weight: Weight, header: Header, footprint: Footprint, bytes: List<u8> }
  claim envelope.is_sealed(@bytes, @header)

fn check_name(name: Str) fails CatalogError {
  if not (1 <= name.size <= max_name_size) { fail :bad_name_size(name.size) }
}

fn check_weight(weight: Int) fails CatalogError {
  if not (1 <= weight <= max_weight) { fail :bad_weight(weight) }
}

fn Entry.fits(self, grid: Grid, tolerance: Tolerance) -> Bool {
  @header.grid == grid and @header.tolerance <= tolerance and @footprint.fits(grid)
}

// Whether it decodes, and its footprint covers all that it burns.
spec fn Entry.is_sound(self) -> Bool {
  history = decode(@bytes) catch _ { return false }
  history.header == @header and every cell: Cell {
    if history.grid().has(cell) and history.shown_hour(cell) < history.hour_count() {
      @footprint.holds(cell)
    }
  }
}

// The questions and merging decode a catalog's fire only by this, so that claims can count its
// calls. It fails only for a fire that came from a forged catalog.
fn Entry.decode(self) -> History fails CatalogError {
  claim replay.calls.size <= 1
  claim before decode(bytes, _) { bytes == @bytes }
  claim if @is_sound() { succeeds }
  claim if succeeds {
    every cell: Cell {
      every deadline: Int? { result.hour_by(cell, deadline) == @hour_at(cell, deadline) }
    }
  }

  decode(@bytes, no_limit) catch _ { fail :damaged_fire(@name) }
}
