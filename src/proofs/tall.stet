// Why whatever `factor` gives up on is enormous, and has an exponent that's over the limit.
part of factors

pub proof fn tall_exponent_is_highest(expression: Expression, outer: Int, limit: Int) {
  require outer >= 0, is_tall(expression, outer, limit)
  claim outer * expression.highest_exponent() >= power(10, limit)

  match expression {
    :number(_) => {}
    :sum(sum) => {
      if is_tall(sum.left, outer, limit) {
        tall_exponent_is_highest(sum.left, outer, limit)
      } else {
        tall_exponent_is_highest(sum.right, outer, limit)
      }
    }
    :product(left, right) => {
      if is_tall(left, outer, limit) {
        tall_exponent_is_highest(left, outer, limit)
      } else {
        tall_exponent_is_highest(right, outer, limit)
      }
    }
    :power(base, exponent) => {
      combined = outer * exponent.value()
      if is_tall(base, combined, limit) { tall_exponent_is_highest(base, combined, limit) }
    }
  }
}

spec fn is_one_or_tall(n: Int, limit: Int) -> Bool { n == 1 or n >= least_tall(limit) }

// Each group but the ground has only been multiplied by tall powers.
spec fn Groups.are_tall(self) -> Bool {
  every group in ground + 1..min(@products.size, @heights.size) {
    is_one_or_tall(power(@products[group].value(), @heights[group].value), @max_exponent_digits)
  }
}

proof fn tall_power_joins(product: Int, height: Int, base: Int, outer: Int, limit: Int) {
  require base > 0, outer >= 0, height >= 0, outer * height >= power(10, limit)
  require is_one_or_tall(power(product, height), limit)
  claim is_one_or_tall(power(product * power(base, outer), height), limit)

  laws.bases_multiply(product, power(base, outer), height)
  laws.exponents_multiply(base, outer, height)
  laws.power_of_zero_and_one(outer * height)
  if base > 1 { laws.power_grows(2, power(10, limit), base, outer * height) }
}

proof fn powers_above_one(powers: [Power]) {
  require every item in powers { item.base.value() > 1 and item.exponent.value() > 0 }
  claim product_value(powers) >= if powers.is_empty() { 1 } else { 2 }
  decreases powers.size

  if powers.last() is some(last) { powers_above_one(powers[..powers.size - 1]) }
}

proof fn group_is_a_factor(groups: [Product], heights: [Height], at: Int, count: Int) {
  require 0 <= at < count <= min(groups.size, heights.size)
  require groups_value(groups, heights, count) != 0
  claim groups_value(groups, heights, count).abs() >= power(groups[at].value(), heights[at].value)
  decreases count

  if at < count - 1 { group_is_a_factor(groups, heights, at, count - 1) }
}
