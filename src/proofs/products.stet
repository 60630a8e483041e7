// Why multiplying out and setting the tens aside leaves the number as it was.
part of factors

spec fn is_prime_to_ten(n: Int) -> Bool { n % 2 == 1 and n % 5 != 0 }

spec fn others_value(entries: [MapEntry<Nat, Nat>]) -> Int {
  last = entries.last() else return 1
  others_value(entries[..entries.size - 1]) * power(last.key.value(), last.value.value())
}

spec fn twos_and_fives(twos: Int, fives: Int) -> Int { power(2, twos) * power(5, fives) }

spec fn Exponents.value(self) -> Int {
  twos_and_fives(@twos.value(), @fives.value()) * others_value(@others.entry_list())
}

proof fn product_is_prime_to_ten(a: Int, b: Int) {
  require is_prime_to_ten(a), is_prime_to_ten(b)
  claim is_prime_to_ten(a * b)

  prove a * b % 5 != 0 by { cases a % 5 }
}

proof fn power_is_prime_to_ten(base: Int, n: Int) {
  require is_prime_to_ten(base)
  claim is_prime_to_ten(power(base, n))
  decreases n

  if n > 0 {
    power_is_prime_to_ten(base, n - 1)
    product_is_prime_to_ten(base, power(base, n - 1))
  }
}

proof fn base_splits(
  twos_before: Int,
  fives_before: Int,
  base: Int,
  twos: Int,
  fives: Int,
  rest: Int,
  exponent: Int,
) {
  require twos_before >= 0, fives_before >= 0, twos >= 0, fives >= 0, exponent >= 0
  require base == rest * power(5, fives) * power(2, twos)
  claim twos_and_fives(twos_before, fives_before) * power(base, exponent)
    == twos_and_fives(twos_before + exponent * twos, fives_before + exponent * fives)
      * power(rest, exponent)

  laws.bases_multiply(rest * power(5, fives), power(2, twos), exponent)
  laws.bases_multiply(rest, power(5, fives), exponent)
  laws.exponents_multiply(2, twos, exponent)
  laws.exponents_multiply(5, fives, exponent)
  big.exponents_add(2, twos_before, exponent * twos)
  big.exponents_add(5, fives_before, exponent * fives)
}

// The entry for `base` has `more` added to it, or is new and has just that.
proof fn exponent_grows(
  before: [MapEntry<Nat, Nat>],
  after: [MapEntry<Nat, Nat>],
  base: Nat,
  more: Int,
) {
  at = map_index(before, base)

  require more >= 0
  require if at >= 0 {
    after.size == before.size
      and after == before.with_item_at(at, after[at])
      and after[at].key == base
      and after[at].value.value() == before[at].value.value() + more
  } else {
    after.size == before.size + 1
      and after[..before.size] == before
      and after[before.size].key == base
      and after[before.size].value.value() == more
  }

  claim others_value(after) == others_value(before) * power(base.value(), more)

  if at >= 0 { entry_grows(before, at, after[at], more) }
}

proof fn entry_grows(entries: [MapEntry<Nat, Nat>], at: Int, grown: MapEntry<Nat, Nat>, more: Int) {
  require 0 <= at < entries.size, more >= 0
  require grown.key == entries[at].key, grown.value.value() == entries[at].value.value() + more
  claim others_value(entries.with_item_at(at, grown))
    == others_value(entries) * power(grown.key.value(), more)
  decreases entries.size

  last = entries.size - 1
  if at == last {
    big.exponents_add(grown.key.value(), entries[at].value.value(), more)
  } else {
    entry_grows(entries[..last], at, grown, more)
  }
}

proof fn same_product(entries: [MapEntry<Nat, Nat>], powers: [Power]) {
  require powers.size == entries.size
  require every i in 0..entries.size {
    powers[i].base == entries[i].key
      and powers[i].exponent == entries[i].value
      and is_prime_to_ten(entries[i].key.value())
  }

  claim product_value(powers) == others_value(entries) and is_prime_to_ten(product_value(powers))
  decreases entries.size

  if powers.last() is some(last) {
    earlier = powers[..powers.size - 1]
    same_product(entries[..entries.size - 1], earlier)
    power_is_prime_to_ten(last.base.value(), last.exponent.value())
    product_is_prime_to_ten(product_value(earlier), power(last.base.value(), last.exponent.value()))
  }
}

proof fn fives_add_no_two(n: Int, fives: Int) {
  require n % 2 == 1
  claim n * power(5, fives) % 2 == 1
  decreases fives

  if fives > 0 { fives_add_no_two(n, fives - 1) }
}

proof fn twos_and_fives_pair_up(twos: Int, fives: Int, others: Int) {
  tens = min(twos, fives)
  unpaired = if twos > fives { power(2, twos - fives) } else { power(5, fives - twos) }

  require tens >= 0, is_prime_to_ten(others)

  claim twos_and_fives(twos, fives) == unpaired * power(10, tens)
  claim others * unpaired % 10 != 0

  laws.bases_multiply(2, 5, tens)
  if twos > fives {
    big.exponents_add(2, fives, twos - fives)
  } else {
    big.exponents_add(5, twos, fives - twos)
    fives_add_no_two(others, fives - twos)
  }
}

spec fn bases_value(entries: [MapEntry<Nat, Nat>]) -> Int {
  last = entries.last() else return 1
  bases_value(entries[..entries.size - 1]) * power(last.value.value(), last.key.value())
}

spec fn Product.value(self) -> Int { bases_value(@bases_by_exponent.entry_list()) }

// The base under `exponent` is multiplied by `factor`, or is new and is just that.
proof fn base_grows(
  before: [MapEntry<Nat, Nat>],
  after: [MapEntry<Nat, Nat>],
  exponent: Nat,
  factor: Int,
) {
  at = map_index(before, exponent)

  require if at >= 0 {
    after.size == before.size
      and after == before.with_item_at(at, after[at])
      and after[at].key == exponent
      and after[at].value.value() == before[at].value.value() * factor
  } else {
    after.size == before.size + 1
      and after[..before.size] == before
      and after[before.size].key == exponent
      and after[before.size].value.value() == factor
  }

  claim bases_value(after) == bases_value(before) * power(factor, exponent.value())

  if at >= 0 { entry_is_multiplied(before, at, after[at], factor) }
}

proof fn entry_is_multiplied(
  entries: [MapEntry<Nat, Nat>],
  at: Int,
  grown: MapEntry<Nat, Nat>,
  factor: Int,
) {
  require 0 <= at < entries.size
  require grown.key == entries[at].key, grown.value.value() == entries[at].value.value() * factor
  claim bases_value(entries.with_item_at(at, grown))
    == bases_value(entries) * power(factor, grown.key.value())
  decreases entries.size

  last = entries.size - 1
  if at == last {
    laws.bases_multiply(entries[at].value.value(), factor, grown.key.value())
  } else {
    entry_is_multiplied(entries[..last], at, grown, factor)
  }
}

// What a group is raised to.
spec data Height { value: Int }

// The product of the first `count` groups.
spec fn groups_value(groups: [Product], heights: [Height], count: Int) -> Int {
  if not 0 < count <= min(groups.size, heights.size) { return 1 }

  groups_value(groups, heights, count - 1)
    * power(groups[count - 1].value(), heights[count - 1].value)
}

spec fn Groups.value(self) -> Int { groups_value(@products, @heights, @products.size) }

spec fn Groups.keeps_groups_of(self, earlier: Groups) -> Bool {
  earlier.heights.is_prefix_of(@heights) and @max_exponent_digits == earlier.max_exponent_digits
}

proof fn same_groups(
  before: [Product],
  after: [Product],
  heights: [Height],
  more_heights: [Height],
  count: Int,
) {
  require count <= min(before.size, after.size), count <= min(heights.size, more_heights.size)
  require every i in 0..count {
    after[i].value() == before[i].value() and heights[i] == more_heights[i]
  }

  claim groups_value(after, more_heights, count) == groups_value(before, heights, count)
  decreases count

  if count > 0 { same_groups(before, after, heights, more_heights, count - 1) }
}

proof fn group_grows(
  before: [Product],
  after: [Product],
  heights: [Height],
  at: Int,
  factor: Int,
  count: Int,
) {
  require 0 <= at < count <= heights.size, before.size == after.size == heights.size
  require after[at].value() == before[at].value() * factor
  require every i in 0..count { i == at or identical(after[i], before[i]) }
  claim groups_value(after, heights, count)
    == groups_value(before, heights, count) * power(factor, heights[at].value)
  decreases count

  if at == count - 1 {
    same_groups(before, after, heights, heights, at)
    laws.bases_multiply(before[at].value(), factor, heights[at].value)
  } else {
    group_grows(before, after, heights, at, factor, count - 1)
  }
}

proof fn zeros_are_counted(core: Int, zeros: Int) {
  require core > 0, core % 10 != 0, zeros >= 0
  claim zeros_at_end(core * power(10, zeros)) == zeros
  decreases zeros

  if zeros > 0 { zeros_are_counted(core, zeros - 1) }
}
