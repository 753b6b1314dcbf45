// The header and checksum that surround a file's hours.

must not panic

import crc
import ./grid { Grid, Side }

const magic = "FPC"
const version = 1
const header_size = 12
const checksum_size = 4

// The header stores each of these in 16 bits.
pub const max_hours = 65_535
pub type HourCount = Int where 0 <= it <= max_hours
pub type Tolerance = Int where 0 <= it <= 65_535

pub data Header { grid: Grid, tolerance: Tolerance, hour_count: HourCount }

pub type DecodeError = not_a_fire | unknown_version(u8) | damaged | too_many_cells(Size)

DecodeError is Shown {
  fn text(self) -> Text {
    match self {
      :not_a_fire => "this isn't a coded fire"
      :unknown_version(found) => "the fire is in version {found} of the format, not {version}"
      :damaged => "the coded fire is damaged or cut short"
      :too_many_cells(count) => "the fire's grid has {count} cells, which is over max_cells"
    }
  }
}

pub fn seal(header: Header, body: [u8]) -> List<u8> {
  claim is_sealed(result, header) and body_of(result) == body

  var bytes = copy magic.bytes
  bytes.push(version)
  bytes.put_le16(u16(header.grid.width))
  bytes.put_le16(u16(header.grid.height))
  bytes.put_le16(u16(header.tolerance))
  bytes.put_le16(u16(header.hour_count))
  bytes.extend(body)
  bytes.put_le32(crc.crc32(0, bytes))
  bytes
}

pub spec fn has_good_checksum(bytes: [u8]) -> Bool {
  bytes.size >= 4 and bytes.load_le32(bytes.size - 4) == crc.crc32(0, bytes[..bytes.size - 4])
}

// Whether the bytes are an undamaged file with this header.
pub spec fn is_sealed(bytes: [u8], header: Header) -> Bool {
  header_size + checksum_size <= bytes.size <= Size.max_items()
    and bytes[..3] == "FPC".bytes
    and bytes[3] == 1
    and bytes.load_le16(4) == header.grid.width
    and bytes.load_le16(6) == header.grid.height
    and bytes.load_le16(8) == header.tolerance
    and bytes.load_le16(10) == header.hour_count
    and has_good_checksum(bytes)
}

pub spec fn body_of(bytes: [u8]) -> [u8] {
  require bytes.size >= header_size + checksum_size

  bytes[header_size..bytes.size - checksum_size]
}

// Returns the header and the body.
pub fn open(bytes: [u8]) -> (Header, [u8]) fails DecodeError {
  claim if succeeds { is_sealed(bytes, result.0) }
  claim every header: Header {
    if is_sealed(bytes, header) {
      succeeds and result.0 == header and result.1 == body_of(bytes)
    }
  }

  if not bytes.starts_with(magic) { fail :not_a_fire }
  if bytes.size < header_size + checksum_size { fail :damaged }
  if bytes[3] != version { fail :unknown_version(bytes[3]) }

  end = bytes.size - checksum_size
  if bytes.load_le32(end) != crc.crc32(0, bytes[..end]) { fail :damaged }
  width = Side.of(bytes.load_le16(4)) else fail :damaged
  height = Side.of(bytes.load_le16(6)) else fail :damaged
  header = Header {
    grid: Grid { width, height },
    tolerance: bytes.load_le16(8),
    hour_count: bytes.load_le16(10),
  }

  (header, bytes[header_size..end])
}
