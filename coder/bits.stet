// Writes and reads numbers of a fixed width, lowest bit first.
//
// Its claims treat a stream as a list of bits. Reading doesn't use low_bits.Reader, since a claim
// can't name the bytes that one of those has left.

must not panic

part proofs/bits

import masks
import cursor/low_bits { Writer }

// The bits ran out, or they say something that no encoder would.
pub data Malformed {}

pub type Width = Int where 0 <= it <= 48

pub spec fn bits_of(bytes: [u8]) -> [Int] {
  opaque

  claim result.size == 8 * bytes.size
  claim every at in 0..result.size { result[at] == low_bits.bit_at(bytes, at) }

  range_list(0, 8 * bytes.size).map(at => low_bits.bit_at(bytes, at))
}

pub spec fn written(writer: Writer) -> [Int] {
  opaque

  claim result.size == writer.position()
  claim every at in 0..result.size {
    result[at] == low_bits.written_bit(writer.out, writer.out.size, writer.buffer, at)
  }

  range_list(0, writer.position())
    .map(at => low_bits.written_bit(writer.out, writer.out.size, writer.buffer, at))
}

pub spec fn fixed_bits(number: Int, width: Int) -> [Int] {
  opaque

  decreases max(width, 0)
  claim result.size == max(width, 0)

  if width <= 0 { [] } else { [number % 2] + fixed_bits(number / 2, width - 1) }
}

// Whether these are the zeros that fill a last byte.
pub spec fn is_padding(bits: [Int]) -> Bool {
  bits.size < 8 and every bit in bits { bit == 0 }
}

pub inline fn put(edit writer: Writer, number: Int, width: Width) {
  require 0 <= number < 1 << width

  claim written(writer) == written(old writer) + fixed_bits(number, width)

  if width <= 32 {
    put_short(edit writer, number, width)
  } else {
    put_short(edit writer, number % (1 << 32), 32)
    put_short(edit writer, number / (1 << 32), width - 32)
    proof fixed_bits_split(number, 32, width - 32)
  }
}

inline fn put_short(edit writer: Writer, number: Int, width: Width) {
  require width <= 32
  proved require 0 <= number < pow2(width)

  claim written(writer) == written(old writer) + fixed_bits(number, width)

  writer.put(number, width)
  proof written_number_has_bits(writer, (old writer).position(), width)
}

pub fn finish(take writer: Writer) -> List<u8> {
  claim written(writer).is_prefix_of(bits_of(result))
  claim is_padding(bits_of(result)[written(writer).size..])

  writer.align()
  writer.finish()
}

pub type Reader { bytes: [u8], pub readonly position: Int } where 0 <= position <= 8 * bytes.size

pub spec fn Reader.rest(self) -> [Int] { bits_of(@bytes)[@position..] }

pub spec fn Reader.has_next(self, bits: [Int]) -> Bool { bits.is_prefix_of(@rest()) }

pub fn Reader.new(bytes: [u8]) -> Reader {
  claim result.rest() == bits_of(bytes)

  Reader { bytes, position: 0 }
}

pub inline fn Reader.get(edit self, width: Width) -> Int fails Malformed {
  claim if succeeds { 0 <= result < 1 << width }
  claim every number in 0..pow2(width) {
    if (old self).has_next(fixed_bits(number, width)) {
      succeeds and result == number and (old self).rest() == fixed_bits(number, width) + @rest()
    }
  }

  if width > 8 * @bytes.size - @position { fail Malformed {} }
  found = Int(low_bits.peek_at(@bytes, @position) & ((u64(1) << width) - 1))
  proof low_bits.buffer_has_number(
    low_bits.peek_at(@bytes, @position),
    @bytes,
    @position,
    64 - (@position & 7),
    width,
  )
  proof number_has_bits(@bytes, @position, width)
  prove every number in 0..pow2(width) {
    if fixed_bits(number, width) == fixed_bits(found, width) { number == found }
  } by {
    fixed_bits_differ(number, found, width)
  }

  @position += width
  found
}

// Counts the zeros before the next one bit, without moving. A count over 48 may be wrong.
pub inline fn Reader.peek_zeros(self) -> Int {
  claim 0 <= result <= 64
  claim every zeros in 0..48 {
    if @has_next(fixed_bits(pow2(zeros), zeros + 1)) { result == zeros }
  } by {
    one_bit_is_set(zeros)
  }

  masks.first_set_bit(low_bits.peek_at(@bytes, @position))
}

// Whether all that's left is the zeros that fill the last byte.
pub fn Reader.is_at_end(self) -> Bool {
  claim result == is_padding(@rest())

  left = 8 * @bytes.size - @position
  left < 8 and masks.first_set_bit(low_bits.peek_at(@bytes, @position)) >= left
}
