// Variable-length codes for the numbers in a file, which are mostly small.
//
// They're Exp-Golomb codes. For a number n and an order k, let v be n + 2^k, and w the position of
// its highest bit. The code is w - k zero bits, a one bit, and the w lower bits of v, lowest first.
// A higher order suits larger numbers.

must not panic

import cursor/low_bits { Reader, Writer }

// The largest number in a file is a count of places along an edge, which is under 2^34.
const max_width = 40

pub type Order = Int where 0 <= it <= 16
pub type Number = Int where 0 <= it < 1 << max_width
pub type Signed = Int where -(1 << (max_width - 1)) <= it < 1 << (max_width - 1)

// The bits ran out, or they say something that no encoder would.
pub data Malformed {}

pub fn put(edit writer: Writer, number: Number, order: Order) {
  value = number + (1 << order)
  width = u64(value).bit_width() - 1
  writer.unary(u32(width - order))
  writer.put(value, min(width, 32))
  if width > 32 { writer.put(value >> 32, width - 32) }
}

// Writes 0, -1, 1, -2… as 0, 1, 2, 3…
pub fn put_signed(edit writer: Writer, number: Signed, order: Order) {
  put(edit writer, if number < 0 { -2 * number - 1 } else { 2 * number }, order)
}

pub fn get(edit reader: Reader, order: Order) -> Number fails Malformed {
  zeros = reader.unary() catch _ { fail Malformed {} }
  if zeros > max_width - order { fail Malformed {} }
  width = zeros + order
  Number.of((1 << width) + get_fixed(edit reader, width) - (1 << order)) else fail Malformed {}
}

pub fn get_signed(edit reader: Reader, order: Order) -> Signed fails Malformed {
  code = get(edit reader, order)
  if code % 2 == 1 { -(code + 1) / 2 } else { code / 2 }
}

// Reads a number that was written in exactly `width` bits.
pub fn get_fixed(edit reader: Reader, width: Int) -> Number fails Malformed {
  require 0 <= width <= max_width

  reader.unsigned(width) catch _ { fail Malformed {} }
}
