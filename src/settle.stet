// Turns a formula into an expression, by checking that no subtraction goes below zero. A sum or
// difference that's short is written out as a number, and any other is shown to be long.
import big { Nat, power }
import ./estimate { Effort, Estimate }
import ./expression { Expression, Operator, Sum }
import ./factors
import ./formula { Formula }
import ./laws
import ./naturals { nat }
import ./plan { Pass, Plan }
import ./sparse { Sparse }

// Each case has the byte offset of the `-` that's refused.
pub type Refusal = negative(Size) | unclear(Size)

// Where a pass has got to in the formula.
type Place {
  plan: read Plan,
  pass: Pass,
  depth: Size = 0,      // How many exponents the part in hand is inside.
  outer: Nat = nat(1),  // What it will be raised to, if the pass follows exponents.
}
  claim @outer.value() > 0

// Makes the plan's passes until one is clear. Any sum that's left is too long to be shown whole.
pub fn settle(formula: Formula, plan: Plan) -> Expression {
  claim if succeeds { means_the_same(result, formula) }
  claim if fails :negative(offset) { formula.first_negative() == offset }
  claim if fails { formula.has_minus() }

  passes = plan.route.passes
  last = passes.size - 1
  for pass in passes[..last] {
    return make_pass(formula, plan, pass) catch :unclear(_) { continue }
  }

  make_pass(formula, plan, passes[last])
}

pub spec fn means_the_same(expression: Expression, formula: Formula) -> Bool {
  formula.first_negative() is none
    and expression.value() == formula.value()
    and expression.highest_exponent() <= formula.highest_exponent()
    and (formula.has_sum() or not expression.has_sum())
}

fn make_pass(formula: Formula, plan: Plan, pass: Pass) -> Expression {
  claim if succeeds { means_the_same(result, formula) }
  claim if fails :negative(offset) { formula.first_negative() == offset }
  claim if fails { formula.has_minus() }

  settle_part(formula, Place { plan, pass }).expression()
}

// A settled part of the formula. Its estimate is kept, or a row of n terms would take n^2 of them.
type Part = plain(Expression) | short(Sparse) | long(Expression, Estimate)

spec fn Part.value(self) -> Int {
  match self {
    :plain(expression) | :long(expression, _) => expression.value()
    :short(n) => n.value()
  }
}

spec fn Part.is_sound(self) -> Bool {
  @value() >= 0 and if self is :long(expression, size) { size.value() == expression.value() }
}

spec fn Part.highest_exponent(self) -> Int {
  if self is :plain(expression) | :long(expression, _) { expression.highest_exponent() } else { 0 }
}

spec fn Part.has_sum(self) -> Bool {
  self is :plain(expression) | :long(expression, _) and expression.has_sum()
}

spec fn Part.joins(self, left: Part, right: Part) -> Bool {
  @is_sound() and @highest_exponent() <= max(left.highest_exponent(), right.highest_exponent())
}

spec fn Part.stands_for(self, formula: Formula) -> Bool {
  @is_sound()
    and formula.first_negative() is none
    and @value() == formula.value()
    and @highest_exponent() <= formula.highest_exponent()
    and (formula.has_sum() or not @has_sum())
}

fn Part.expression(take self) -> Expression {
  spec part = old self
  proved require @is_sound()
  claim result.value() == part.value() and result.has_sum() == part.has_sum()
  claim result.highest_exponent() == part.highest_exponent()

  match take self {
    :plain(expression) | :long(expression, _) => expression
    :short(n) => :number(n.without_last(nat(0)))
  }
}

fn Part.estimate(self, effort: Effort) -> Estimate {
  proved require @is_sound()
  claim result.value() == @value()

  match self {
    :plain(expression) => estimate.of(expression, effort)
    :short(n) => estimate.exactly(n)
    :long(_, size) => size
  }
}

fn settle_part(formula: Formula, place: Place) -> Part {
  claim if succeeds { result.stands_for(formula) }
  claim if fails :negative(offset) { formula.first_negative() == offset }
  claim if fails { formula.has_minus() }

  match formula {
    :number(n) => :plain(:number(n))
    :sum(left, right) => add(settle_part(left, place), settle_part(right, place), place)
    :difference(left, right, offset) =>
      subtract(settle_part(left, place), settle_part(right, place), offset, place)
    :product(left, right) =>
      multiply(settle_part(left, place), settle_part(right, place), place.effort())
    :power(base, exponent) => {
      // The exponent says how many digits the base needs, but a refusal in the base comes first.
      times = settle_part(exponent, place.for_exponent()).expression() catch refusal {
        _ = settle_part(base, place)
        fail refusal
      }

      settled_base = settle_part(base, if base is :number(_) { place } else { place.under(times) })
      raise(settled_base, times, place.effort())
    }
  }
}

fn Place.effort(self) -> Effort { @plan.effort_of_pass(@pass, @depth).magnified_by(@outer) }

fn Place.effort_to_add(self, left: Part, right: Part) -> Effort {
  effort = @effort()
  Effort {
    ..effort,
    is_rough: @pass.rounds_long_sums
      and (left.may_be_rounded(effort) or right.may_be_rounded(effort)),
  }
}

fn Part.may_be_rounded(self, effort: Effort) -> Bool {
  self is :long(_, size)
    and size.least_bits() is some(bits)
    and effort.line.is_never_written_out(bits)
}

fn Place.for_exponent(self) -> Place { Place { plan: @plan, pass: @pass, depth: @depth + 1 } }

fn Place.under(self, exponent: Expression) -> Place {
  if not @pass.follows_exponents { return self }

  combined = factors.combined_exponent(@outer, exponent, @effort().max_exponent_digits)
  Place {
    ..self,
    outer: if combined is some(outer) and not outer.is_zero() { outer } else { nat(1) },
  }
}

fn add(take left: Part, take right: Part, place: Place) -> Part {
  proved require left.is_sound() and right.is_sound()
  claim result.joins(old left, old right)
    and result.value() == (old left).value() + (old right).value()

  effort = place.effort_to_add(left, right)
  size = left.estimate(effort).plus(right.estimate(effort), effort)
  if short_value(size, effort) is some(n) { return :short(n) }

  bits = size.least_bits() else panic("a sum that may be zero is known exactly")
  :long(:sum(Sum(left.expression(), :plus, right.expression(), bits)), size)
}

fn subtract(take left: Part, take right: Part, offset: Size, place: Place) -> Part {
  spec difference = (old left).value() - (old right).value()
  proved require left.is_sound() and right.is_sound()
  claim if succeeds {
    result.joins(old left, old right) and result.value() == difference
  }

  claim if fails :negative(at) { at == offset and difference < 0 }

  effort = place.effort_to_add(left, right)
  (left_size, right_size) = (left.estimate(effort), right.estimate(effort))
  if left_size.minus(right_size, effort) is some(size) {
    if short_value(size, effort) is some(n) { return :short(n) }

    // A rough pass leaves to the next one whatever that might write out.
    if size.least_bits() is some(bits)
        and effort.line.is_long(bits)
        and (not effort.is_rough or effort.line.is_never_written_out(bits)) {
      return :long(:sum(Sum(left.expression(), :minus, right.expression(), bits)), size)
    }
  }

  if left_size.is_surely_below(right_size.low()) { fail Refusal.negative(offset) }
  if left.expression() == right.expression() { return :short(:zero) }

  fail Refusal.unclear(offset)
}

fn multiply(take left: Part, take right: Part, effort: Effort) -> Part {
  proved require left.is_sound() and right.is_sound()
  claim result.joins(old left, old right)
    and result.value() == (old left).value() * (old right).value()
  claim if result.has_sum() { (old left).has_sum() or (old right).has_sum() }

  if left is not :long(_, _) and right is not :long(_, _) {
    return :plain(:product(left.expression(), right.expression()))
  }

  size = left.estimate(effort).times(right.estimate(effort), effort.precision)
  if short_value(size, effort) is some(n) { return :short(n) }

  :long(:product(left.expression(), right.expression()), size)
}

fn raise(take base: Part, take exponent: Expression, effort: Effort) -> Part {
  spec times = (old exponent).value()
  proved require base.is_sound()
  claim result.is_sound() and result.value() == power((old base).value(), times)
  claim result.highest_exponent() <= times * max((old base).highest_exponent(), 1)
  claim if result.has_sum() { (old base).has_sum() }

  if base is not :long(_, _) { return :plain(:power(base.expression(), exponent)) }

  size = base.estimate(effort).raised(exponent, effort)
  if short_value(size, effort) is some(n) { return :short(n) }

  :long(:power(base.expression(), exponent), size)
}

// Returns the number if it's known exactly, and is neither negative nor plainly long.
fn short_value(size: Estimate, effort: Effort) -> Sparse? {
  claim if result is some(n) { n.value() == size.value() >= 0 }

  :within(interval) = size else return none
  if interval.low.sign() < 0 { return none }
  if size.least_bits() is some(bits) and effort.line.is_plainly_long(bits) { return none }

  interval.known()
}
