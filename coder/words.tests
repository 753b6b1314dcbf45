import random
import ./grid { Cell }
import ./tiles { first_cell_of, stride, word_of }

// The sides cross the marks where a tile ends.
type Length = Int where 1 <= it <= 130

// The words of the first three strips and the margin beside them, down to row 255.
fn some_words() -> List<Word> {
  [-64, 0, 64, 128, 192].flat_map(x => List.filled_by(320, y => Word(word_of(Cell {
    x,
    y: y - 64,
  }))))
}

fn plain_full(grid: Grid) -> Map<Word, u64> {
  Map.of(some_words(), word => {
    first = first_cell_of(word)
    var bits = u64(0)
    for k in 0..64 {
      if grid.has(Cell { ..first, x: first.x + k }) { bits |= u64(1) << k }
    }

    (word, bits)
  })
}

fn plain_pieces(bits_of: fn(Word) -> u64) -> List<Piece> {
  some_words().map(word => Piece { word, cells: bits_of(word) }).filter(piece => piece.cells != 0)
}

fn some_bits(edit rng: random.Rng) -> u64 { u64(rng.below(256)) <<% rng.below(64) }

// That's the spill of a shape in the strip before.
fn shifted_right(top: Int, rows: [u64], shift: Int) -> Shape {
  if shift == 0 {
    Shape.new(top, rows, 0)
  } else {
    Shape.new(top - stride, rows, 64 - shift).spill()
  }
}

test "words agree with a plain map of them" (width: Length, height: Length, seed: Int) {
  var rng = random.new(seed)
  var full = Words.full(Grid { width, height }), plain = plain_full(Grid { width, height })
  var grown = Words.empty(), added = Map.of(some_words(), word => (word, u64(0)))
  for _ in 0..rng.below(12) {
    top = word_of(Cell { x: 64 * rng.below(4), y: 4 * rng.below(48) - 36 })
    rows = List.filled_by(4 * rng.below(18), _ => some_bits(edit rng))
    (bits, shift) = (some_bits(edit rng), rng.below(64))
    expect full.have_any(top + 1, top + 1 + rows.size, bits)
      == any row in 0..rows.size { plain[top + 1 + row] & bits != 0 }
    shapes = [rows, rows.map(_ => bits)]
    found = shapes.map(shape => any row in 0..shape.size {
      plain[top + row] & (shape[row] <<% shift) != 0
    })

    expect full.overlap(Shape.new(top, shapes[0], shift), Shape.new(top, shapes[1], shift))
      == Overlap { outer: found[0], inner: found[1] }

    match rng.below(3) {
      0 => full.remove_shape(shifted_right(top, rows, shift))
      1 => full.remove_each(top, top + rows.size, word => rows[word - top] >> shift)
      else => for row, each in rows { full.remove(top + row, each >> shift) }
    }

    for row, each in rows {
      plain[top + row] &= ~(each >> shift)
      grown.add(top + row + 3, each)
      added[top + row + 3] |= each
    }
  }

  expect some_words().all(word => full.get(word) == plain[word] and grown.get(word) == added[word])
  expect grown.shared_with(full) == plain_pieces(word => added[word] & plain[word])

  first = plain_full(Grid { width, height })
  expect Words.full(Grid { width, height }).beyond(full)
    == plain_pieces(word => first[word] & ~plain[word])
}
