// A term has about as many zeros as digits, so that some blocks overlap and some do not.
type Zeros = Int where 0 <= it <= 40
type Coefficient = small(Few) | nines(Few) | large(u64)
type Few = Int where 0 <= it <= 10
data Term { is_negative: Bool, coefficient: Coefficient, zeros: Zeros }

fn Coefficient.number(self) -> Nat {
  match self {
    :small(n) => nat(n)
    :nines(count) => subtract(nat(10).pow(count), nat(1))
    :large(n) => Nat.from_u64(n)
  }
}

// Adds up the terms in both ways.
fn totals(terms: [Term]) -> (Sparse, Integer) {
  var total = Sparse.zero, full = Integer.from_int(0)
  for term in terms {
    block = Sparse(term.coefficient.number(), nat(term.zeros))
    value = term.coefficient.number().mul(nat(10).pow(term.zeros)).to_integer()
    total = if term.is_negative { total.minus(block) } else { total.plus(block) }
    full = if term.is_negative { full.sub(value) } else { full.add(value) }
  }

  (total, full)
}

test "sums and products are those of the full numbers" (left: [Term; 5], right: [Term; 3]) {
  (a, full_a) = totals(left)
  (b, full_b) = totals(right)
  expect a.divided(nat(0)) == full_a and a.sign() == full_a.sign()
  expect a.plus(b).divided(nat(0)) == full_a.add(full_b)
  expect a.times(b).divided(nat(0)) == full_a.mul(full_b)
  expect a.is_below(b) == (full_a.compare(full_b) < 0)
  expect a.minus(a) is :zero
}

test "the length and the first digits are those of the full number" (terms: [Term; 6]) {
  (signed, full) = totals(terms)
  if full.is_zero() { return }

  number = if full.negative { signed.negated() } else { signed }
  written = full.magnitude.decimal()
  expect number.length() == nat(written.size)
  for dropped in 0..written.size {
    expect number.without_last(nat(dropped)).decimal() == written[..written.size - dropped]
  }
}

type Blocks = Int where 1 <= it <= 4
type FewDigits = Int where 1 <= it <= 12

test "rounding down keeps the first digits, in few blocks" (
  terms: [Term; 8],
  blocks: Blocks,
  precision: FewDigits,
) {
  (number, full) = totals(terms)
  rounded = number.rounded_down(blocks, precision)
  lost = full.sub(rounded.divided(nat(0)))
  expect not lost.negative
  expect lost.magnitude.mul(nat(10).pow(precision)).compare(full.magnitude) <= 0
  expect rounded.fits_in(blocks, blocks * (8 * precision + 16))
}

test "a borrow or a carry can run for a googol digits" {
  googol = nat(10).pow(100)
  nines = Sparse(nat(1), googol).minus(Sparse(nat(1)))
  expect nines.length() == googol
  expect nines.without_last(subtract(googol, nat(5))) == nat(99999)
  expect nines.plus(Sparse(nat(1))).length() == googol.add(nat(1))
  expect nines.minus(Sparse(nat(1), googol)).sign() == -1
}
