// How low_bits' numbers are related to lists of bits.

part of bits

proof fn fixed_bits_split(number: Int, low: Int, high: Int) {
  require number >= 0, low >= 0, high >= 0
  decreases low

  claim fixed_bits(number, low + high)
    == fixed_bits(number % pow2(low), low) + fixed_bits(number / pow2(low), high)

  if low > 0 { fixed_bits_split(number / 2, low - 1, high) }
}

proof fn fixed_bits_differ(a: Int, b: Int, width: Int) {
  require 0 <= a < pow2(width), 0 <= b < pow2(width)
  decreases max(width, 0)

  claim if fixed_bits(a, width) == fixed_bits(b, width) { a == b }

  if width > 0 { fixed_bits_differ(a / 2, b / 2, width - 1) }
}

proof fn one_bit_is_set(zeros: Int) {
  require zeros >= 0
  decreases zeros

  claim every at in 0..zeros + 1 { fixed_bits(pow2(zeros), zeros + 1)[at] == Int(at == zeros) }

  if zeros > 0 { one_bit_is_set(zeros - 1) }
}

proof fn number_has_bits(bytes: [u8], start: Int, width: Int) {
  require 0 <= start, 0 <= width, start + width <= 8 * bytes.size
  decreases width

  claim bits_of(bytes)[start..start + width]
    == fixed_bits(low_bits.number_at(bytes, start, width), width)

  if width > 0 { number_has_bits(bytes, start + 1, width - 1) }
}

proof fn written_number_has_bits(writer: Writer, start: Int, width: Int) {
  require 0 <= start, 0 <= width, start + width <= writer.position()
  decreases width

  claim writer.number_at(start, width) >= 0
  claim written(writer)[start..start + width] == fixed_bits(writer.number_at(start, width), width)

  if width > 0 { written_number_has_bits(writer, start + 1, width - 1) }
}
