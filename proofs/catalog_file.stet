// The bytes of each part of a saved catalog. Its writer appends those, and its reader gives the
// part back if they come next.

part of perimeter

spec fn catalog_bytes(catalog: Catalog) -> [u8] {
  le16_bytes(catalog.grid.width)
    + le16_bytes(catalog.grid.height)
    + le16_bytes(catalog.tolerance)
    + homes_bytes(catalog.homes)
    + entries_bytes(catalog.entries)
}

spec fn homes_bytes(homes: [Cell]) -> [u8] { le64_bytes(homes.size) + homes.flat_map(home_bytes) }

spec fn home_bytes(home: Cell) -> [u8] { le16_bytes(home.x) + le16_bytes(home.y) }

spec fn is_storable(cell: Cell) -> Bool { 0 <= cell.x <= 65_535 and 0 <= cell.y <= 65_535 }

spec fn entries_bytes(entries: [Entry]) -> [u8] {
  le64_bytes(entries.size) + entries.flat_map(entry_bytes)
}

spec fn entry_bytes(entry: Entry) -> [u8] {
  [u8.wrap(entry.name.size)]
    + entry.name.bytes
    + le32_bytes(entry.weight)
    + footprint_bytes(entry.footprint)
    + le64_bytes(entry.bytes.size)
    + entry.bytes
}

spec fn footprint_bytes(footprint: Footprint) -> [u8] {
  box = footprint.box
  le16_bytes(box.left)
    + le16_bytes(box.right)
    + le16_bytes(box.top)
    + le16_bytes(box.bottom)
    + le64_bytes(footprint.zones)
}

spec fn le16_bytes(n: Int) -> [u8] { [u8.wrap(n), u8.wrap(n >> 8)] }

spec fn le32_bytes(n: Int) -> [u8] {
  [u8.wrap(n), u8.wrap(n >> 8), u8.wrap(n >> 16), u8.wrap(n >> 24)]
}

spec fn le64_bytes(n: Int) -> [u8] {
  [
    u8.wrap(n),
    u8.wrap(n >> 8),
    u8.wrap(n >> 16),
    u8.wrap(n >> 24),
    u8.wrap(n >> 32),
    u8.wrap(n >> 40),
    u8.wrap(n >> 48),
    u8.wrap(n >> 56),
  ]
}
