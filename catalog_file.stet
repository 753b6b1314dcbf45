// Saves a catalog and reopens it. FORMAT.md describes the bytes.

part of perimeter

const catalog_magic = "FCT"
const catalog_version = 1

pub type OpenError = not_a_catalog | unknown_version(u8) | damaged | too_many_cells(Size)

OpenError is Shown {
  fn text(self) -> Text {
    match self {
      :not_a_catalog => "this isn't a saved catalog"
      :unknown_version(found) =>
        "the catalog is in version {found} of the format, not {catalog_version}"
      :damaged => "the catalog is damaged or cut short"
      :too_many_cells(count) => "the catalog's grid has {count} cells, which is over max_cells"
    }
  }
}

// Returns the bytes to save, for `Catalog.open` to read.
pub fn Catalog.save(self) -> List<u8> {
  var out = copy catalog_magic.bytes
  out.push(catalog_version)
  out.put_le16(u16(@grid.width))
  out.put_le16(u16(@grid.height))
  out.put_le16(u16(@tolerance))
  put_homes(edit out, @homes)
  put_entries(edit out, @entries)

  // This mustn't be the CRC that each fire ends with. That one comes out the same over any two
  // fires of one size, so it wouldn't notice if one took the other's place.
  out.put_le32(crc.crc32c(0, out))
  out
}

// Reads what `save` returned, without decoding any fire. A few bytes can name a huge grid, so pass
// `max_cells` if you don't trust their source.
pub fn Catalog.open(bytes: [u8], max_cells: Size = system.default_decode_limit) -> Catalog
    fails OpenError {
  if not bytes.starts_with(catalog_magic) { fail :not_a_catalog }
  if bytes.size < 8 { fail :damaged }
  if bytes[3] != catalog_version { fail :unknown_version(bytes[3]) }

  end = bytes.size - 4
  if bytes.load_le32(end) != crc.crc32c(0, bytes[..end]) { fail :damaged }
  catalog = read_catalog(bytes[4..end]) catch _ { fail :damaged }
  if catalog.grid.cell_count() > max_cells { fail :too_many_cells(catalog.grid.cell_count()) }
  catalog
}

fn read_catalog(body: [u8]) -> Catalog {
  var input = cursor.new(body)
  width = Side.of(input.le16()) else fail Malformed {}
  height = Side.of(input.le16()) else fail Malformed {}
  grid = Grid { width, height }
  tolerance: Tolerance = input.le16()
  homes = get_homes(edit input)
  entries = get_entries(edit input)

  is_sound = input.is_at_end()
    and are_listed_homes(homes, grid)
    and entries.all(entry => entry.fits(grid, tolerance))
    and have_unique_names(entries)
  if not is_sound { fail Malformed {} }
  Catalog { grid, tolerance, homes, entries }
}

fn have_unique_names(entries: [Entry]) -> Bool {
  claim result == are_unique(entries)

  var names = Set<Text>()
  for done, entry in entries {
    invariant are_unique(entries[..done])
    invariant every name: Text {
      names.has(name) == any at in 0..done { entries[at].name == name }
    }

    if not names.add(entry.name) { return false }
  }

  true
}

fn put_homes(edit out: List<u8>, homes: [Cell]) {
  out.put_le64(u64(homes.size))
  for home in homes {
    out.put_le16(u16(home.x))
    out.put_le16(u16(home.y))
  }
}

fn get_homes(edit input: Cursor) -> List<Cell> {
  var homes = List<Cell>()
  for _ in 0..get_size(edit input) {
    x = input.le16()
    homes.push(Cell { x, y: input.le16() })
  }

  homes
}

fn put_entries(edit out: List<u8>, entries: [Entry]) {
  out.put_le64(u64(entries.size))
  for entry in entries { put_entry(edit out, entry) }
}

fn get_entries(edit input: Cursor) -> List<Entry> {
  var entries = List<Entry>()
  for _ in 0..get_size(edit input) { entries.push(get_entry(edit input)) }
  entries
}

fn put_entry(edit out: List<u8>, entry: Entry) {
  out.push(u8(entry.name.size))
  out.extend(entry.name.bytes)
  out.put_le32(u32(entry.weight))
  put_footprint(edit out, entry.footprint)
  out.put_le64(u64(entry.bytes.size))
  out.extend(entry.bytes)
}

fn get_entry(edit input: Cursor) -> Entry {
  name_size = input.u8()
  text = input.bytes(name_size).utf8() else fail Malformed {}
  name = Name.of(text) else fail Malformed {}
  weight = Weight.of(input.le32()) else fail Malformed {}
  footprint = get_footprint(edit input)
  size = get_size(edit input)
  bytes = input.bytes(size)
  (header, _) = envelope.open(bytes)
  Entry { name, weight, header, footprint, bytes }
}

fn put_footprint(edit out: List<u8>, footprint: Footprint) {
  out.put_le16(u16(footprint.box.left))
  out.put_le16(u16(footprint.box.right))
  out.put_le16(u16(footprint.box.top))
  out.put_le16(u16(footprint.box.bottom))
  out.put_le64(footprint.tiles)
}

fn get_footprint(edit input: Cursor) -> Footprint {
  box = Rectangle {
    left: input.le16(),
    right: input.le16(),
    top: input.le16(),
    bottom: input.le16(),
  }

  Footprint { box, tiles: input.le64() }
}

fn get_size(edit input: Cursor) -> Size { Size.of(input.le64()) else fail Malformed {} }
