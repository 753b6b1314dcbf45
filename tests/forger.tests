// Writes small files from FORMAT.md, a field at a time, and uses none of the package's code.
//
// Now and then a field is just outside its range, and the rest of the file carries on as if it
// weren't. So a decoder has only that field to refuse it for, which is rarely true of a real file
// that's been damaged.

import random
import cursor/low_bits { Writer }

// Returns a file without its checksum.
pub fn forge(edit rng: random.Rng) -> List<u8> {
  (width, height) = (rng.between(1, 7), rng.between(1, 7))
  (tolerance, hour_count) = (rng.below(1 << rng.below(9)), rng.below(5))
  var header = copy "FPC".bytes
  header.push(1)
  for field in [width, height, tolerance, hour_count] { header.put_le16(u16(field)) }

  var forger = Forger { rng: random.new(rng.below(1 << 60)), out: Writer.append_to(header) }
  for _ in 0..hour_count {
    for _ in 0..forger.count(0, Int(rng.chance(0.3)), 0) {
      forger.stretch(width, height, tolerance)
    }

    var top = 0
    for _ in 0..forger.count(0, 2, 0) {
      top += forger.code(max(forger.pick(0, height - 1 - top), 0), 2)
      forger.patch(width, height - top)
    }
  }

  forger.corrections(width * height, hour_count)
  if rng.chance(slip_chance) { forger.out.put(rng.below(2), rng.between(1, 8)) }
  forger.out.finish()
}

const slip_chance = 0.05

type Forger { rng: random.Rng, out: Writer }

// Returns a number in low..=high, unless it slips to one that's just outside.
fn Forger.pick(edit self, low: Int, high: Int) -> Int {
  if low <= high and not @rng.chance(slip_chance) { return @rng.between(low, high) }
  if @rng.chance(0.5) { low - 1 } else { high + 1 }
}

// Writes `below(limit)`, and returns its number. It can only slip if the limit fits in its bits.
fn Forger.below(edit self, limit: Int) -> Int {
  width = u64(limit - 1).bit_width()
  number = @pick(0, limit - 1).clamp(0, (1 << width) - 1)
  @out.put(number, width)
  number
}

fn Forger.code(edit self, number: Int, order: Int) -> Int {
  value = number + (1 << order)
  width = u64(value).bit_width() - 1
  @out.unary(u32(width - order))
  @out.put(value - (1 << width), width)
  number
}

// Chooses a count in least..=most, and writes how far it is over the least.
fn Forger.count(edit self, least: Int, most: Int, order: Int) -> Int {
  least + @code(@rng.below(most - least + 1), order)
}

// Writes how far it is from one number to another, and returns the second.
fn Forger.step(edit self, from: Int, to: Int, order: Int) -> Int {
  _ = @code(if to < from { 2 * (from - to) - 1 } else { 2 * (to - from) }, order)
  to
}

// It's left to chance whether the stretch starts on the edge, and whether its loop is long enough.
fn Forger.stretch(edit self, width: Int, height: Int, tolerance: Int) {
  for limit in [width, height, 4] { _ = @below(limit) }
  var depth = 1
  for _ in 0..@count(1, 2, 2) {
    if @below(2) == 1 { _ = @count(1, 4, 2) }
    _ = @count(1, 6, min(u64(tolerance).bit_width(), 6))
    depth = @step(depth, if @rng.chance(0.8) { @pick(1, 2) } else { @pick(31, 32) }, 1)
  }
}

fn Forger.patch(edit self, width: Int, rows: Int) {
  var left = @below(width), right = left, rows_left = rows
  for _ in 0..@count(1, rows.clamp(1, 2), 0) {
    left = @step(left, @pick(0, width - 1), 0)
    right = @step(right, @pick(left + 1, width), 0)
    rows_left -= 1 + @code(max(@pick(0, (rows_left - 1) / 2), 0), 0)
  }
}

fn Forger.corrections(edit self, cell_count: Int, hour_count: Int) {
  count = @count(0, 2, 0)
  order = u64(cell_count / (count + 1) / 4).bit_width()
  var cells_left = cell_count
  for _ in 0..count {
    cells_left -= 1 + @code(max(@pick(0, cells_left - 1), 0), order)
    _ = @below(hour_count + 1)
  }
}
