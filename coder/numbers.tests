test "the code, worked by hand" {
  // With order 1, 4 has v = 0b110. That's a zero, a one, and then the bits 0 and 1.
  var writer = Writer.new()
  put(edit writer, 4, 1)
  expect writer.finish() == [0b1010]
}

test "numbers read back as they were written" (numbers: List<(Number, Signed, Order)>) {
  var writer = Writer.new()
  for (plain, signed, order) in numbers {
    put(edit writer, plain, order)
    put_signed(edit writer, signed, order)
  }

  bytes = writer.finish()
  var reader = Reader.new(bytes)
  for (plain, signed, order) in numbers {
    expect get(edit reader, order) == plain
    expect get_signed(edit reader, order) == signed
  }
}

test "a code that's cut short or too long is refused" {
  too_long: List<u8> = [0, 0, 0, 0, 0, 2, 0, 0, 0, 0, 0, 0]
  bytes: List<u8> = each([], [0], [0x80], too_long)
  var reader = Reader.new(bytes)
  expect get(edit reader, 0) fails Malformed {}
}
