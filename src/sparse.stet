// Whole numbers, of either sign, that are kept as a few blocks of digits with any distance between
// them. 10^10^12 - 1 is two blocks, so its borrow runs for a trillion digits at no cost.
part proofs/blocks

import big { Integer, Nat, power }
import ./digits { is_cut }
import ./laws
import ./naturals { nat, subtract }

pub type Sparse = zero | blocks(Frozen<Block>)

// The number coefficient * 10^tens + below. What's below is too small to outweigh the block.
pub type Block { coefficient: Integer, tens: Nat, below: Sparse }
  claim @coefficient.value() != 0 and 10 * @below.value().abs() < power(10, @tens.value())

pub spec fn Sparse.value(self) -> Int {
  match self {
    :zero => 0
    :blocks(top) => top.coefficient.value() * power(10, top.tens.value()) + top.below.value()
  }
}

pub fn Sparse.new(coefficient: Nat, tens: Nat = Nat.zero()) -> Sparse {
  claim result.value() == coefficient.value() * power(10, tens.value())

  stack(coefficient.to_integer(), tens, :zero)
}

pub fn Sparse.sign(self) -> Int {
  claim result == @value().sign()

  match self {
    :zero => 0
    :blocks(top) => top.coefficient.sign()
  }
}

pub fn Sparse.or_zero(self) -> Sparse {
  claim result.value() == max(@value(), 0)

  if @sign() < 0 { :zero } else { self }
}

pub fn Sparse.is_below(self, other: Sparse) -> Bool {
  claim result == (@value() < other.value())

  @minus(other).sign() < 0
}

// The number has no more digits than this, and may have a tenth fewer in its top block.
pub fn Sparse.most_digits(self) -> Nat {
  claim @value().abs() < power(10, result.value())

  :blocks(top) = self else return nat(0)
  bits = top.coefficient.magnitude.bit_length()
  proof top_block_bounds_above(top.coefficient.value(), top.tens.value(), top.below.value(), bits)
  top.tens.add(nat(bits / 3 + 1))
}

// A positive number is at least ten to this power, which is nearly the highest that it reaches.
pub fn Sparse.least_tens(self) -> Nat {
  claim if @value() > 0 { power(10, result.value()) <= @value() }

  :blocks(top) = self else return nat(0)
  bits = top.coefficient.magnitude.bit_length() - 1
  proof if top.coefficient.value() > 0 {
    top_block_bounds_below(top.coefficient.value(), top.tens.value(), top.below.value(), bits)
  }

  top.tens.add(nat(bits * 3 / 10)).checked_sub(nat(1)) else nat(0)
}

// Returns coefficient * 10^tens + below, where no block of `below` starts above 10^tens.
fn stack(coefficient: Integer, tens: Nat, below: Sparse) -> Sparse {
  claim result.value() == coefficient.value() * power(10, tens.value()) + below.value()

  if coefficient.is_zero() { return below }
  if below is :blocks(next) and tens.compare(below.most_digits()) <= 0 {
    merged = shifted_up(coefficient, subtract(tens, next.tens)).add(next.coefficient)
    proof big.exponents_add(10, tens.value() - next.tens.value(), next.tens.value())
    if merged.is_zero() { return next.below }
    return :blocks(Frozen.of(Block { coefficient: merged, tens: next.tens, below: next.below }))
  }

  :blocks(Frozen.of(Block { coefficient, tens, below }))
}

pub fn Sparse.plus(self, other: Sparse) -> Sparse {
  claim result.value() == @value() + other.value()

  :blocks(ours) = self else return other
  :blocks(theirs) = other else return self
  if ours.tens.compare(theirs.tens) >= 0 {
    stack(ours.coefficient, ours.tens, ours.below.plus(other))
  } else {
    stack(theirs.coefficient, theirs.tens, @plus(theirs.below))
  }
}

pub fn Sparse.minus(self, other: Sparse) -> Sparse {
  claim result.value() == @value() - other.value()

  @plus(other.negated())
}

pub fn Sparse.negated(self) -> Sparse {
  claim result.value() == -@value()

  :blocks(top) = self else return :zero
  stack(top.coefficient.neg(), top.tens, top.below.negated())
}

pub fn Sparse.times(self, other: Sparse) -> Sparse {
  claim result.value() == @value() * other.value()

  :blocks(top) = other else return :zero
  @scaled(top.coefficient, top.tens).plus(@times(top.below))
}

fn Sparse.scaled(self, factor: Integer, tens: Nat) -> Sparse {
  claim result.value() == @value() * (factor.value() * power(10, tens.value()))

  :blocks(top) = self else return :zero
  proof big.exponents_add(10, top.tens.value(), tens.value())
  stack(top.coefficient.mul(factor), top.tens.add(tens), top.below.scaled(factor, tens))
}

// Writes out what's left of a number that isn't negative, once its last `count` digits are dropped.
pub fn Sparse.without_last(self, count: Nat) -> Nat {
  proved require @value() >= 0
  claim is_cut(result.value(), @value(), count.value())

  @divided(count).magnitude
}

// Divides by 10^count, and rounds down.
fn Sparse.divided(self, count: Nat) -> Integer {
  claim is_cut(result.value(), @value(), count.value())

  :blocks(top) = self else return Integer.from_int(0)
  most_digits = @most_digits()
  if count.compare(most_digits) >= 0 {
    proof laws.power_grows(10, most_digits.value(), 10, count.value())
    return Integer.from_int(min(@sign(), 0))
  }

  if top.tens.checked_sub(count) is some(zeros) {
    proof big.exponents_add(10, zeros.value(), count.value())
    return shifted_up(top.coefficient, zeros).add(top.below.divided(count))
  }

  // The cut is inside the top block, so all that the rest can do is borrow from it.
  borrowed = top.coefficient.add_int(min(top.below.sign(), 0))
  inside = subtract(count, top.tens)
  first = shifted_down(borrowed, inside)
  proof cuts_combine(@value(), borrowed.value(), top.tens.value(), first.value(), inside.value())
  first
}

// Rounds down to no more than this many blocks, each with about `precision` digits at most.
pub fn Sparse.rounded_down(self, blocks: Size, precision: Size) -> Sparse {
  claim result.value() <= @value()

  :blocks(top) = self else return :zero

  // Eight bits to a digit leave room for two blocks that have run together.
  if blocks > 1 and top.coefficient.magnitude.bit_length() <= 8 * precision {
    return stack(top.coefficient, top.tens, top.below.rounded_down(blocks - 1, precision))
  }

  dropped = @least_tens().checked_sub(nat(precision)) else nat(0)
  stack(@divided(dropped), dropped, :zero)
}

// Returns how many digits a positive number has.
pub fn Sparse.length(self) -> Nat {
  proved require @value() > 0
  claim result.value() >= 1
  claim power(10, result.value() - 1) <= @value() < power(10, result.value())

  dropped = @least_tens()
  first = @without_last(dropped)
  proof cut_digits_count(@value(), first.value(), dropped.value())
  dropped.add(nat(first.decimal().size))
}

// Returns whether there are no more than this many blocks, and bits in all of them together.
pub fn Sparse.fits_in(self, blocks: Int, bits: Int) -> Bool {
  :blocks(top) = self else return true
  bits_left = bits - top.coefficient.magnitude.bit_length()
  blocks > 0 and bits_left >= 0 and top.below.fits_in(blocks - 1, bits_left)
}

fn shifted_up(n: Integer, count: Nat) -> Integer {
  claim result.value() == n.value() * power(10, count.value())

  n.mul(power_of_ten(count))
}

fn shifted_down(n: Integer, count: Nat) -> Integer {
  claim is_cut(result.value(), n.value(), count.value())

  (n.div_rem_floor(power_of_ten(count)) else panic("a power of ten isn't zero")).quotient
}

fn power_of_ten(count: Nat) -> Integer {
  claim result.value() == power(10, count.value())

  nat(10).pow(naturals.to_int(count)).to_integer()
}
