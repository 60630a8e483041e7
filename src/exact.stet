// Works out an expression in full, if it's small enough.
import big { Nat, power }
import ./expression { Expression, Sum }
import ./laws
import ./naturals { is_one, nat, subtract, to_int }

// An exponent with more bits than this is above any `max_bits`.
const max_exponent_bits = 64

// Returns the expression's value, or none if it has more than `max_bits` bits. Outside a
// difference, no base on the way has more than twice that many, and no exponent more than 128, so
// this is quick to give up on a tower.
pub fn evaluate(expression: Expression, max_bits: Size) -> Nat? {
  require max_bits >= 1
  claim stands_for(result, expression.value(), max_bits)

  match expression {
    :number(number) => if_it_fits(number, max_bits)
    :sum(sum) => evaluate_sum(sum, max_bits)
    :product(left, right) => evaluate_product(left, right, max_bits)
    :power(base, exponent) => evaluate_power(base, exponent, max_bits)
  }
}

// None stands for any number that has more than `max_bits` bits.
pub spec fn stands_for(found: Nat?, value: Int, max_bits: Int) -> Bool {
  if found is some(number) {
    number.value() == value and value < power(2, max_bits)
  } else {
    value >= power(2, max_bits)
  }
}

fn evaluate_sum(sum: Sum, max_bits: Size) -> Nat? {
  require max_bits >= 1
  claim stands_for(result, sum.operator.apply(sum.left.value(), sum.right.value()), max_bits)

  proof big.power_of_two_is_monotonic(min(max_bits, sum.least_bits), sum.least_bits)
  if max_bits <= sum.least_bits { return none }

  // A term is no larger than its sum. With no limit, it could be a difference of huge terms.
  if sum.operator is :plus {
    total = (try evaluate(sum.left, max_bits)).add(try evaluate(sum.right, max_bits))
    return if_it_fits(total, max_bits)
  }

  // Terms of any length could cancel, so there's no limit to put on them. That's why `settle` only
  // leaves a difference if it's longer than anything that will be asked for (see shortness.stet).
  left = evaluate(sum.left, Size.largest()) else panic("a term fits in memory")
  right = evaluate(sum.right, Size.largest()) else panic("a term fits in memory")
  if_it_fits(subtract(left, right), max_bits)
}

fn evaluate_product(left: Expression, right: Expression, max_bits: Size) -> Nat? {
  require max_bits >= 1
  claim stands_for(result, left.value() * right.value(), max_bits)

  left_value = evaluate(left, max_bits)
  right_value = evaluate(right, max_bits)
  if is_zero(left_value) or is_zero(right_value) { return nat(0) }

  if_it_fits((try left_value).mul(try right_value), max_bits)
}

fn evaluate_power(base: Expression, exponent: Expression, max_bits: Size) -> Nat? {
  require max_bits >= 1
  claim stands_for(result, power(base.value(), exponent.value()), max_bits)

  proof laws.power_of_zero_and_one(exponent.value())

  // Under so large an exponent, only a base of 0 or 1 fits.
  times = evaluate(exponent, max_exponent_bits) else {
    proof laws.power_grows(2, max_bits, max(base.value(), 2), exponent.value())
    return evaluate(base, 1)
  }

  if times.is_zero() { return nat(1) }

  base_value = try evaluate(base, max_bits)
  if base_value.is_zero() or is_one(base_value) { return base_value }

  // The base is at least 2^step, so each time that it's multiplied in adds that many bits or more.
  step = base_value.bit_length() - 1
  prove if step * exponent.value() >= max_bits {
    power(2, max_bits) <= power(base.value(), exponent.value())
  } by {
    laws.power_grows(2, max_bits, 2, step * exponent.value())
    laws.exponents_multiply(2, step, exponent.value())
    laws.power_grows(power(2, step), exponent.value(), base.value(), exponent.value())
  }

  if nat(step).mul(times).compare(nat(max_bits)) >= 0 { return none }

  if_it_fits(base_value.pow(to_int(times)), max_bits)
}

fn if_it_fits(take number: Nat, max_bits: Size) -> Nat? {
  claim stands_for(result, (old number).value(), max_bits)

  bits = number.bit_length()
  proof big.power_of_two_is_monotonic(min(bits, max_bits), max_bits)
  proof big.power_of_two_is_monotonic(min(bits - 1, max_bits), bits - 1)
  if bits <= max_bits { number } else { none }
}

fn is_zero(found: Nat?) -> Bool { found is some(number) and number.is_zero() }
