test "columns has just the bits in its range, whose ends may be outside the word" {
  (from, to) = (each(-70, 0, 1, 63, 64), each(-1, 0, 1, 63, 64, 130))
  expect columns(from, to) == bits_where(0, 0, 64, cell => from <= cell.x < to)
}

test "a word's spans and its cells both give back its bits" (bits: u64) {
  var rest = bits, from_spans = u64(0), from_cells = u64(0)
  while rest != 0 {
    (left, right) = take_span(edit rest)
    from_spans |= columns(left, right)
  }

  for_each_cell(Cell { x: 128, y: 0 }, bits, cell => { from_cells |= bit_of(cell) })
  expect from_spans == bits and from_cells == bits
}
