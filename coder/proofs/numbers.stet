// Where a code's highest bit is.

part of numbers

spec fn highest_bit(value: Int) -> Int {
  decreases max(value, 0)
  claim result >= 0 and (value < 1 or pow2(result) <= value < 2 * pow2(result))

  if value <= 1 { 0 } else { 1 + highest_bit(value / 2) }
}

spec fn starts_code(rest: [Int], number: Int, order: Int) -> Bool {
  width = highest_bit(number + pow2(order))
  low_part = number + pow2(order) - pow2(width)
  lead = fixed_bits(pow2(width - order), width - order + 1)
  0 <= number < 1 << max_width
    and order <= width <= max_width
    and 0 <= low_part < pow2(width)
    and code_bits(number, order) == lead + fixed_bits(low_part, width)
    and lead.is_prefix_of(rest)
    and fixed_bits(low_part, width).is_prefix_of(rest[lead.size..])
}

proof fn highest_bit_is(value: Int, width: Int) {
  require width >= 0, pow2(width) <= value < 2 * pow2(width)
  decreases width

  claim highest_bit(value) == width

  if width > 0 { highest_bit_is(value / 2, width - 1) }
}

proof fn code_width(number: Number, order: Order) {
  claim order <= highest_bit(number + pow2(order)) <= max_width

  width = highest_bit(number + pow2(order))
  prove pow2(order) <= 1 << 16
  powers_keep_order(max_width + 1, width)
}

proof fn powers_keep_order(low: Int, high: Int) {
  claim if 0 <= low <= high { pow2(low) <= pow2(high) }
}

// The prover sometimes finds this by itself, but not in every program that imports the package.
proof fn shifts_are_powers() {
  claim every count in 0..64 { 1 << count == pow2(count) }
}
