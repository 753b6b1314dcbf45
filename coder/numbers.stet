// Variable-length codes for the numbers in a file, which are mostly small.
//
// They're Exp-Golomb codes. For a number n and an order k, let v be n + 2^k, and w the position of
// its highest bit. The code is w - k zero bits, a one bit, and the w lower bits of v, lowest first.
// A higher order suits larger numbers.

must not panic

part proofs/numbers

import cursor/low_bits { Writer }
import ./bits { Malformed, Reader, fixed_bits, written }

// The largest number in a file is a count of places along an edge, which is under 2^34.
const max_width = 40

pub type Order = Int where 0 <= it <= 16
pub type Number = Int where 0 <= it < 1 << max_width
pub type Signed = Int where -(1 << (max_width - 1)) <= it < 1 << (max_width - 1)

// A number that's out of range has no code. It gets a 2 in place of one, which no stream can have.
pub spec fn code_bits(number: Int, order: Int) -> [Int] {
  opaque

  if not (0 <= number < 1 << max_width) { return [2] }
  value = number + pow2(order)
  width = highest_bit(value)
  fixed_bits(pow2(width - order), width - order + 1) + fixed_bits(value - pow2(width), width)
}

pub spec fn signed_bits(number: Int, order: Int) -> [Int] {
  code_bits(if number < 0 { -2 * number - 1 } else { 2 * number }, order)
}

pub fn put(edit writer: Writer, number: Number, order: Order) {
  claim written(writer) == written(old writer) + code_bits(number, order)

  value = number + (1 << order)
  width = u64(value).bit_width() - 1
  proof shifts_are_powers()
  proof highest_bit_is(value, width)
  bits.put(edit writer, 1 << (width - order), width - order + 1)
  bits.put(edit writer, value - (1 << width), width)
}

// Writes 0, -1, 1, -2… as 0, 1, 2, 3…
pub fn put_signed(edit writer: Writer, number: Signed, order: Order) {
  claim written(writer) == written(old writer) + signed_bits(number, order)

  put(edit writer, if number < 0 { -2 * number - 1 } else { 2 * number }, order)
}

pub fn get(edit reader: Reader, order: Order) -> Number fails Malformed {
  claim every number: Int {
    if (old reader).has_next(code_bits(number, order)) {
      succeeds
        and result == number
        and (old reader).rest() == code_bits(number, order) + reader.rest()
    }
  }

  prove every number: Int {
    if reader.has_next(code_bits(number, order)) { starts_code(reader.rest(), number, order) }
  } by {
    if 0 <= number < 1 << max_width { code_width(number, order) }
  }

  zeros = reader.peek_zeros()
  if zeros > max_width - order { fail Malformed {} }
  _ = reader.get(zeros + 1)
  width = zeros + order
  low_part = reader.get(width)
  proof shifts_are_powers()
  Number.of((1 << width) + low_part - (1 << order)) else fail Malformed {}
}

pub fn get_signed(edit reader: Reader, order: Order) -> Signed fails Malformed {
  claim every number: Signed {
    if (old reader).has_next(signed_bits(number, order)) {
      succeeds
        and result == number
        and (old reader).rest() == signed_bits(number, order) + reader.rest()
    }
  }

  code = get(edit reader, order)
  if code % 2 == 1 { -(code + 1) / 2 } else { code / 2 }
}
