// Saves a catalog and reopens it. FORMAT.md describes the bytes.

part of perimeter

const catalog_magic = "FCT"
const catalog_version = 1

pub type OpenError = not_a_catalog | unknown_version(u8) | damaged | too_many_cells(Size)

OpenError is Shown {
  fn text(self) -> Text {
    match self {
      :not_a_catalog => "this isn't a saved catalog"
      :unknown_version(found) =>
        "the catalog is in version {found} of the format, not {catalog_version}"
      :damaged => "the catalog is damaged or cut short"
      :too_many_cells(count) => "the catalog's grid has {count} cells, which is over max_cells"
    }
  }
}

// Whether the bytes are an undamaged file with this catalog, and nothing else.
pub spec fn Catalog.is_saved_as(self, bytes: [u8]) -> Bool {
  bytes.size >= 8
    and bytes[..4] == ['F', 'C', 'T', 1]
    and bytes[4..bytes.size - 4] == catalog_bytes(self)
    and has_catalog_checksum(bytes)
}

spec fn has_catalog_checksum(bytes: [u8]) -> Bool {
  8 <= bytes.size <= Size.max_items()
    and bytes.load_le32(bytes.size - 4) == crc.crc32c(0, bytes[..bytes.size - 4])
}

// Returns the bytes to save, for `Catalog.open` to read.
pub fn Catalog.save(self) -> List<u8> {
  claim @is_saved_as(result)
  claim result.size
    == 30 + 4 * @homes.size + @entries.sum(entry => 29 + entry.name.size + entry.bytes.size)

  var out = copy catalog_magic.bytes
  out.push(catalog_version)
  out.put_le16(u16(@grid.width))
  out.put_le16(u16(@grid.height))
  out.put_le16(u16(@tolerance))
  put_homes(edit out, @homes)
  put_entries(edit out, @entries)

  // This mustn't be the CRC that each fire ends with. That one comes out the same over any two
  // fires of one size, so it wouldn't notice if one took the other's place.
  out.put_le32(crc.crc32c(0, out))
  out
}

// Reads what `save` returned, without decoding any fire. A few bytes can name a huge grid, so pass
// `max_cells` if you don't trust their source.
pub fn Catalog.open(bytes: [u8], max_cells: Size = system.default_decode_limit) -> Catalog
    fails OpenError {
  // That's for any bytes at all, even forged ones with a good checksum.
  claim never panics
  claim terminates
  claim never uses replay

  claim if succeeds {
    result.grid.cell_count() <= max_cells and has_catalog_checksum(bytes)
  }

  claim every catalog: Catalog {
    if catalog.is_saved_as(bytes) and catalog.grid.cell_count() <= max_cells {
      succeeds and identical(result, catalog)
    }
  }

  if not bytes.starts_with(catalog_magic) { fail :not_a_catalog }
  if bytes.size < 8 { fail :damaged }
  if bytes[3] != catalog_version { fail :unknown_version(bytes[3]) }

  end = bytes.size - 4
  if bytes.load_le32(end) != crc.crc32c(0, bytes[..end]) { fail :damaged }
  catalog = read_catalog(bytes[4..end]) catch _ { fail :damaged }
  if catalog.grid.cell_count() > max_cells { fail :too_many_cells(catalog.grid.cell_count()) }
  catalog
}

fn read_catalog(body: [u8]) -> Catalog {
  claim every catalog: Catalog {
    if body == catalog_bytes(catalog) { succeeds and identical(result, catalog) }
  }

  var input = cursor.new(body)
  width = Side.of(input.le16()) else fail Malformed {}
  height = Side.of(input.le16()) else fail Malformed {}
  grid = Grid { width, height }
  tolerance: Tolerance = input.le16()
  homes = get_homes(edit input)
  entries = get_entries(edit input)

  is_well_formed = input.is_at_end()
    and are_listed_homes(homes, grid)
    and entries.all(entry => entry.fits(grid, tolerance))
    and have_unique_names(entries)
  if not is_well_formed { fail Malformed {} }
  Catalog { grid, tolerance, homes, entries }
}

fn have_unique_names(entries: [Entry]) -> Bool {
  claim result == are_unique(entries)

  var names = Set<Text>()
  for done, entry in entries {
    invariant every name: Text {
      names.has(name) == any at in 0..done { entries[at].name == name }
    }

    if not names.add(entry.name) { return false }
  }

  true
}

fn put_homes(edit out: List<u8>, homes: [Cell]) {
  claim out == old out + homes_bytes(homes)

  out.put_le64(u64(homes.size))
  for done, home in homes {
    invariant out == old out + le64_bytes(homes.size) + homes[..done].flat_map(home_bytes)

    out.put_le16(u16(home.x))
    out.put_le16(u16(home.y))
  }
}

fn get_homes(edit input: Cursor) -> List<Cell> {
  claim every homes: List<Cell> {
    if homes.all(is_storable) and (old input.rest).starts_with(homes_bytes(homes)) {
      succeeds and result == homes and old input.rest == homes_bytes(homes) + input.rest
    }
  }

  count = get_size(edit input)
  var found = List<Cell>()
  for done in 0..count {
    invariant every homes: List<Cell> {
      if homes.all(is_storable) and (old input.rest).starts_with(homes_bytes(homes)) {
        count == homes.size
          and found == homes[..done]
          and old input.rest == le64_bytes(count) + homes[..done].flat_map(home_bytes) + input.rest
      }
    }

    found.push(get_home(edit input))
  }

  found
}

fn get_home(edit input: Cursor) -> Cell {
  claim every home: Cell {
    if is_storable(home) and (old input.rest).starts_with(home_bytes(home)) {
      succeeds and result == home and old input.rest == home_bytes(home) + input.rest
    }
  }

  Cell { x: input.le16(), y: input.le16() }
}

fn put_entries(edit out: List<u8>, entries: [Entry]) {
  claim out == old out + entries_bytes(entries)

  out.put_le64(u64(entries.size))
  for done, entry in entries {
    invariant out == old out + le64_bytes(entries.size) + entries[..done].flat_map(entry_bytes)

    put_entry(edit out, entry)
  }
}

fn get_entries(edit input: Cursor) -> List<Entry> {
  claim every entries: List<Entry> {
    if entries.all(entry => entry.footprint.fits(entry.header.grid))
        and (old input.rest).starts_with(entries_bytes(entries)) {
      succeeds and result == entries and old input.rest == entries_bytes(entries) + input.rest
    }
  }

  count = get_size(edit input)
  var found = List<Entry>()
  for done in 0..count {
    invariant every entries: List<Entry> {
      if entries.all(entry => entry.footprint.fits(entry.header.grid))
          and (old input.rest).starts_with(entries_bytes(entries)) {
        count == entries.size
          and found == entries[..done]
          and old input.rest
            == le64_bytes(count) + entries[..done].flat_map(entry_bytes) + input.rest
      }
    }

    found.push(get_entry(edit input))
  }

  found
}

fn put_entry(edit out: List<u8>, entry: Entry) {
  claim out == old out + entry_bytes(entry)

  out.push(u8(entry.name.size))
  out.extend(entry.name.bytes)
  out.put_le32(u32(entry.weight))
  put_footprint(edit out, entry.footprint)
  out.put_le64(u64(entry.bytes.size))
  out.extend(entry.bytes)
}

fn get_entry(edit input: Cursor) -> Entry {
  claim every entry: Entry {
    if entry.footprint.fits(entry.header.grid)
        and (old input.rest).starts_with(entry_bytes(entry)) {
      succeeds and result == entry and old input.rest == entry_bytes(entry) + input.rest
    }
  }

  name_size = input.u8()
  text = input.bytes(name_size).utf8() else fail Malformed {}
  name = Name.of(text) else fail Malformed {}
  weight = Weight.of(input.le32()) else fail Malformed {}
  footprint = get_footprint(edit input)
  size = get_size(edit input)
  bytes = input.bytes(size)
  (header, _) = envelope.open(bytes)
  Entry { name, weight, header, footprint, bytes }
}

fn put_footprint(edit out: List<u8>, footprint: Footprint) {
  claim out == old out + footprint_bytes(footprint)

  out.put_le16(u16(footprint.box.left))
  out.put_le16(u16(footprint.box.right))
  out.put_le16(u16(footprint.box.top))
  out.put_le16(u16(footprint.box.bottom))
  out.put_le64(footprint.zones)
}

fn get_footprint(edit input: Cursor) -> Footprint {
  claim every footprint: Footprint {
    if footprint.fits(Grid { width: 65_535, height: 65_535 })
        and (old input.rest).starts_with(footprint_bytes(footprint)) {
      succeeds and result == footprint and old input.rest == footprint_bytes(footprint) + input.rest
    }
  }

  box = Rectangle {
    left: input.le16(),
    right: input.le16(),
    top: input.le16(),
    bottom: input.le16(),
  }

  Footprint { box, zones: input.le64() }
}

fn get_size(edit input: Cursor) -> Size {
  claim every size: Size {
    if (old input.rest).starts_with(le64_bytes(size)) {
      succeeds and result == size and old input.rest == le64_bytes(size) + input.rest
    }
  }

  Size.of(input.le64()) else fail Malformed {}
}
