// How large a sparse number is, given its top block, and what's left when it's cut.
part of sparse

proof fn top_block_bounds_above(coefficient: Int, tens: Int, below: Int, bits: Int) {
  require tens >= 0, bits >= 0, coefficient.abs() < power(2, bits), below.abs() < power(10, tens)
  claim (coefficient * power(10, tens) + below).abs() < power(10, tens + (bits / 3 + 1))

  count = bits / 3 + 1
  laws.eights_are_below_tens(count)
  big.exponents_add(10, count, tens)
}

proof fn ten_bits_reach_three_tens(bits: Int) {
  require bits >= 0
  claim power(10, bits * 3 / 10) <= power(2, bits)
  decreases bits

  if bits >= 10 { ten_bits_reach_three_tens(bits - 10) }
}

proof fn top_block_bounds_below(coefficient: Int, tens: Int, below: Int, bits: Int) {
  require tens >= 0, bits >= 0, coefficient >= power(2, bits), 10 * below.abs() < power(10, tens)
  claim power(10, tens + bits * 3 / 10 - 1) <= coefficient * power(10, tens) + below

  ten_bits_reach_three_tens(bits)
  big.exponents_add(10, bits * 3 / 10, tens)
}

// A number that's rounded down twice ends up where it would if that were done at once.
proof fn cuts_combine(n: Int, first: Int, first_cut: Int, second: Int, second_cut: Int) {
  require first_cut >= 0, second_cut >= 0
  require is_cut(first, n, first_cut), is_cut(second, first, second_cut)
  claim is_cut(second, n, first_cut + second_cut)

  big.exponents_add(10, second_cut, first_cut)
}

proof fn cut_digits_count(n: Int, first: Int, dropped: Int) {
  size = decimal(first).size

  require dropped >= 0, first >= 0, is_cut(first, n, dropped), power(10, dropped) <= n

  claim size >= 1 and power(10, dropped + size - 1) <= n < power(10, dropped + size)

  digits.length_is_set_by_powers(first, size)
  digits.length_is_set_by_powers(first, size - 1)
  big.exponents_add(10, size, dropped)
}
