import /support/damage { each_bit_flipped }

const sample = Header { grid: Grid { width: 300, height: 2 }, tolerance: 3, hour_count: 72 }

test "opening undoes sealing" (header: Header, body: List<u8>) {
  bytes = seal(header, body)
  (found_header, found_body) = open(bytes)
  expect found_header == header and found_body == body
}

test "every flipped bit and every cut is noticed" {
  bytes = seal(sample, [1, 2, 3])
  for (position, flipped) in each_bit_flipped(bytes) {
    match position {
      0..=2 => expect open(flipped) fails :not_a_fire
      3 => expect open(flipped) fails :unknown_version(_)
      else => expect open(flipped) fails :damaged
    }
  }

  for size in 0..3 { expect open(bytes[..size]) fails :not_a_fire }
  for size in 3..bytes.size { expect open(bytes[..size]) fails :damaged }
}

test "a grid with no cells is refused, even with a good checksum" {
  var bytes = copy seal(sample, [])[..header_size]
  bytes.store_le16(each(4, 6), 0)
  bytes.put_le32(crc.crc32(0, bytes))
  expect open(bytes) fails :damaged
}
