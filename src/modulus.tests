test "the cycles of a power of ten shrink to 1" {
  var modulus = Modulus(4, 4), numbers = List<Text>()
  for _ in 0..8 {
    numbers.push(modulus.number.decimal())
    modulus = modulus.cycle()
  }

  expect numbers.join(" ") == "10000 1000 100 20 4 2 1 1"
}

test "the binomial shortcut agrees with plain squaring" (
  twos: u8,
  fives: u8,
  base: Nat,
  exponent: Nat,
  doublings: u8,
) {
  modulus = Modulus(twos, fives)
  long_exponent = exponent.shl(doublings).add(exponent)
  for factor in [1, 2, 5, 10] {
    scaled = base.mul(nat(factor))
    expect modulus.raise(scaled, long_exponent)
      == big.pow_mod(scaled, long_exponent, modulus.number)
  }
}
