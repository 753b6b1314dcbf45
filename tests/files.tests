// Files that this encoder didn't just write: old ones, and forged ones.

import codec
import perimeter { Area, Cell, Encoder, Grid }
import random
import /support/damage { each_bit_flipped }
import ./forger
import ./plain { all_cells, with_checksum }
import ./plain_decoder

// It has stretches, patches and corrections for homes. Files are kept for years, so don't
// regenerate this to suit a change in the format. Give that a new version number.
const version_1_file: List<Text> = [
  "4650430146000c0001000500f581c3934c386dc03a0611f96146744de0522244b53a753573c475c3b33bf044",
  "86dcf9f011ad251d3486fab7551281d1f45f14559e1556507b31",
]

fn bytes_of(hex: Str) -> List<u8> { codec.from_hex(hex) else panic("it's hex") }

fn sample() -> List<u8> { bytes_of(version_1_file.join("")) }

fn decoded_hours(bytes: [u8]) -> List<Int?> {
  history = perimeter.decode(bytes)
  all_cells(history.grid()).map(cell => history.first_burned(cell))
}

test "a version 1 file still decodes to the same fire" {
  picture = decoded_hours(sample()).map(first => if first is some(hour) { "{hour}" } else { "." })
  expect picture.chunks(70).map(row => row.join("")) == [
    "111111111111111111222222222333333334444444............................",
    "1111111111111111111122222223333333344444444....................4......",
    "1111111111111111111112222222233333344444444..................33333....",
    "111000000000001111111.2223222333333344444444................3333333...",
    "1110000000000011111111....222333333344444444................3333333...",
    "1100000000000001111111....222333333344444444..............22222222222.",
    "1100000000000001111111....222333333344444444..............22222222222.",
    "1100000000000001111111....222333333344444444..............22222222222.",
    "11000000000000011111112222222333333344444444................3333333...",
    "11111000000011111111122222222333333344444444................3333333...",
    "11111111111111111111122222223333333344444444.................33333....",
    "1111111111111111111122222222333333334444444...................444.....",
  ]
}

test "a file that's cut short or has a flipped bit is refused" {
  original = sample()
  for size in 3..original.size { expect perimeter.decode(original[..size]) fails :damaged }
  for (_, flipped) in each_bit_flipped(original, from: 4) {
    expect perimeter.decode(flipped) fails :damaged
  }
}

// The proofs would still hold if the encoder and the decoder changed a code together. The gaps
// between corrections only reach their highest order on a grid as large as this.
test "a lone correction on a large grid is written as the format says" {
  grid = Grid { width: 1024, height: 512 }
  home = Cell { x: 1001, y: 500 }
  var encoder = Encoder.new(grid, 2, [home]), burned = Area.new(grid)
  for cell in [Cell { x: 1000, y: 500 }, Cell { x: 1000, y: 501 }, Cell { x: 1001, y: 501 }] {
    burned.burn(cell)
  }

  encoder.add_hour(burned)
  burned.burn(home)
  encoder.add_hour(burned)
  bytes = encoder.finish()
  expect plain_decoder.first_hours(bytes)[500 * 1024 + 1001] == 1
  expect perimeter.decode(bytes).first_burned(home) == 1
}

// The checksum is made good, so that the damage gets through to the rest of the decoder.
fn expect_same_verdict(unsealed: [u8]) {
  forged = with_checksum(unsealed)
  expected = plain_decoder.first_hours(forged) catch _ {
    expect perimeter.decode(forged) fails :damaged
    return
  }

  expect decoded_hours(forged) == expected
}

test "with any one bit of the body flipped, a file is read or refused as the format says" {
  original = sample()
  for (_, flipped) in each_bit_flipped(original[..original.size - 4], from: 12) {
    expect_same_verdict(flipped)
  }
}

test "with several bytes replaced, a file is read or refused as the format says" (seed: Int) {
  var rng = random.new(seed), bytes = sample()
  bytes.truncate(bytes.size - 4)
  for _ in 0..=rng.below(6) { bytes[8 + rng.below(bytes.size - 8)] = u8(rng.below(256)) }
  expect_same_verdict(bytes)
}

test "with any field out of its range, a file is read or refused as the format says" (seed: Int) {
  var rng = random.new(seed)
  for _ in 0..200 { expect_same_verdict(forger.forge(edit rng)) }
}

// Each file has a grid of 5 by 1, and a patch whose one band is the leftmost cell. They differ in
// the column that the band's sides are counted from.
test "a patch whose column is outside the grid is refused, even if its bands are inside" {
  from_column_4 = "4650430105000100000001001546d0010b5751a6"
  from_column_5 = "465043010500010000000100954621066fa4cbd8"
  expect decoded_hours(bytes_of(from_column_4)) == [0, none, none, none, none]
  expect perimeter.decode(bytes_of(from_column_5)) fails :damaged
}
