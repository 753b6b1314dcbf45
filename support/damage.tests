// Damages a file, for the tests of whatever reads one.

// Returns a copy of the bytes for each of their bits, with that bit flipped, and the position of
// the byte that it's in. The bytes before `from` are left alone.
pub fn each_bit_flipped(bytes: [u8], from: Size = 0) -> List<(Int, List<u8>)> {
  var copies = List<(Int, List<u8>)>()
  for position in from..bytes.size {
    for bit in 0..8 {
      var flipped = copy bytes
      flipped[position] ^= u8(1) << bit
      copies.push((position, flipped))
    }
  }

  copies
}

test "each bit is flipped once, by itself" {
  copies = each_bit_flipped([7, 0, 0xff], from: 1)
  expect copies.size == 16 and Set.of(copies).size == 16
  expect copies[0] == (1, [7, 1, 0xff]) and copies[15] == (2, [7, 0, 0x7f])
}
