// Comparisons of e^x with fractions, for claims, which have no real numbers. None of this is
// compiled.
//
// Cut 1 into n steps, so that x is k of them. Then e^x lies between (1 + 1/n)^k and (1 - 1/n)^-k,
// which close in on it as n grows. A user needn't trust that, since the claims about digits are
// about whole numbers alone, and are reached through `sides_meet`.
import big { power }
import ./fractions { Fraction, fraction }
import ./laws

const most_places = Size.largest()

// The number units / 2^places.
pub spec data Fixed { units: Int, places: Int } where units >= 0 and 0 <= places <= most_places

pub spec fn fixed(units: Int, places: Int) -> Fixed {
  require units >= 0, 0 <= places <= most_places

  Fixed { units, places }
}

pub spec fn Fixed.value(self) -> Fraction { fraction(@units, power(2, @places)) }

// The numbers from low / 2^places to high / 2^places.
pub spec data Span { low: Int, high: Int, places: Int }
  where low >= 0 and high >= 0 and 0 <= places <= most_places

pub spec fn span(low: Int, high: Int, places: Int) -> Span {
  require low >= 0, high >= 0, 0 <= places <= most_places

  Span { low, high, places }
}

pub spec fn Span.lower(self) -> Fixed { fixed(@low, @places) }
pub spec fn Span.upper(self) -> Fixed { fixed(@high, @places) }

// A grid of 2^bits steps to the unit, which is so fine that every Fixed lies on it.
pub spec data Grid { bits: Int } where bits >= most_places

pub spec fn Grid.size(self) -> Int {
  claim result >= 2

  laws.power_exceeds_exponent(@bits)
  power(2, @bits)
}

pub spec fn Grid.steps(self, x: Fixed) -> Int {
  claim result >= 0 and result * power(2, x.places) == x.units * @size()

  big.exponents_add(2, @bits - x.places, x.places)
  x.units * power(2, @bits - x.places)
}

// These are just below and just above e^(1/n).
pub spec fn short_step(n: Int) -> Fraction {
  require n >= 2

  fraction(n + 1, n)
}

pub spec fn long_step(n: Int) -> Fraction {
  require n >= 2

  fraction(n, n - 1)
}

// e^x <= r
pub spec fn exp_at_most(x: Fixed, r: Fraction) -> Bool {
  opaque
  every grid: Grid { short_step(grid.size()).raised(grid.steps(x)).at_most(r) }
}

// e^x >= r
pub spec fn exp_at_least(x: Fixed, r: Fraction) -> Bool {
  opaque
  every grid: Grid { r.at_most(long_step(grid.size()).raised(grid.steps(x))) }
}

proof fn steps_keep_order(grid: Grid, x: Fixed, y: Fixed) {
  require x.value().at_most(y.value())
  claim grid.steps(x) <= grid.steps(y)

  (x_one, y_one) = (power(2, x.places), power(2, y.places))
  laws.scaling_keeps_order(x.units * y_one, y.units * x_one, grid.size())
  laws.scaling_keeps_order(grid.steps(x), grid.steps(y), x_one * y_one)
}

pub proof fn at_most_loosens(x: Fixed, r: Fraction, smaller: Fixed, larger: Fraction) {
  require exp_at_most(x, r), smaller.value().at_most(x.value()), r.at_most(larger)
  claim exp_at_most(smaller, larger)

  prove every grid: Grid {
    short_step(grid.size()).raised(grid.steps(smaller)).at_most(larger)
  } by {
    step = short_step(grid.size())
    steps_keep_order(grid, smaller, x)
    fractions.power_grows(step, grid.steps(smaller), grid.steps(x))
  }
}

pub proof fn at_least_loosens(x: Fixed, r: Fraction, larger: Fixed, smaller: Fraction) {
  require exp_at_least(x, r), x.value().at_most(larger.value()), smaller.at_most(r)
  claim exp_at_least(larger, smaller)

  prove every grid: Grid {
    smaller.at_most(long_step(grid.size()).raised(grid.steps(larger)))
  } by {
    step = long_step(grid.size())
    steps_keep_order(grid, x, larger)
    fractions.power_grows(step, grid.steps(x), grid.steps(larger))
  }
}

pub proof fn at_most_adds(x: Fixed, r: Fraction, y: Fixed, s: Fraction) {
  total = fixed(x.units + y.units, x.places)

  require x.places == y.places, exp_at_most(x, r), exp_at_most(y, s)

  claim exp_at_most(total, r.times(s))

  prove every grid: Grid {
    short_step(grid.size()).raised(grid.steps(total)).at_most(r.times(s))
  } by {
    step = short_step(grid.size())
    prove grid.steps(total) == grid.steps(x) + grid.steps(y)
    fractions.exponents_add(step, grid.steps(x), grid.steps(y))
    fractions.products_keep_order(step.raised(grid.steps(x)), r, step.raised(grid.steps(y)), s)
  }
}

pub proof fn at_least_adds(x: Fixed, r: Fraction, y: Fixed, s: Fraction) {
  total = fixed(x.units + y.units, x.places)

  require x.places == y.places, exp_at_least(x, r), exp_at_least(y, s)

  claim exp_at_least(total, r.times(s))

  prove every grid: Grid {
    r.times(s).at_most(long_step(grid.size()).raised(grid.steps(total)))
  } by {
    step = long_step(grid.size())
    prove grid.steps(total) == grid.steps(x) + grid.steps(y)
    fractions.exponents_add(step, grid.steps(x), grid.steps(y))
    fractions.products_keep_order(r, step.raised(grid.steps(x)), s, step.raised(grid.steps(y)))
  }
}

pub proof fn exp_of_zero(places: Int) {
  zero = fixed(0, places)

  require 0 <= places <= most_places

  claim exp_at_most(zero, fraction(1, 1)) and exp_at_least(zero, fraction(1, 1))
}

pub proof fn multiples_are_powers(x: Fixed, r: Fraction, n: Int) {
  require n >= 0
  claim if exp_at_most(x, r) { exp_at_most(fixed(x.units * n, x.places), r.raised(n)) }
  claim if exp_at_least(x, r) { exp_at_least(fixed(x.units * n, x.places), r.raised(n)) }
  decreases n

  if n > 0 {
    fewer = fixed(x.units * (n - 1), x.places)
    multiples_are_powers(x, r, n - 1)
    if exp_at_most(x, r) { at_most_adds(x, r, fewer, r.raised(n - 1)) }
    if exp_at_least(x, r) { at_least_adds(x, r, fewer, r.raised(n - 1)) }
  }
}

// Bernoulli's inequality: (1 - 1/n)^k >= 1 - k/n
proof fn shrinking_slows_down(n: Int, k: Int) {
  require n >= 2, k >= 0
  claim power(n, k) * (n - k) <= power(n - 1, k) * n
  decreases k

  if k > 0 { shrinking_slows_down(n, k - 1) }
}

// Long steps gain so little on short ones that, on a fine grid, r can't fit between and be above s.
proof fn steps_close_in(n: Int, k: Int, r: Fraction, s: Fraction) {
  require n >= 2, k >= 0, r.top * s.bottom * k < n * n
  require r.at_most(long_step(n).raised(k)), short_step(n).raised(k).at_most(s)
  claim r.at_most(s)

  (left, right, square) = (r.top * s.bottom, s.top * r.bottom, n * n)
  (below, at, above) = (power(n - 1, k), power(n, k), power(n + 1, k))
  laws.products_keep_order(r.top * below, at * r.bottom, above * s.bottom, s.top * at)
  prove power(square - 1, k) == above * below by { laws.bases_multiply(n + 1, n - 1, k) }
  prove power(square, k) == at * at

  shrinking_slows_down(square, k)
  laws.scaling_keeps_order(left * power(square - 1, k), right * power(square, k), square)
  laws.scaling_keeps_order(power(square, k) * (square - k), power(square - 1, k) * square, left)
  laws.scaling_keeps_order(left * (square - k), right * square, power(square, k))
}

// If r <= e^x <= s, then r <= s.
pub proof fn sides_meet(r: Fraction, x: Fixed, s: Fraction) {
  require exp_at_least(x, r), exp_at_most(x, s)
  claim r.at_most(s)

  // This grid is fine enough to tell r from any smaller s.
  need = r.top * s.bottom * x.units
  grid = Grid { bits: most_places + need }
  (n, k) = (grid.size(), grid.steps(x))

  laws.power_exceeds_exponent(grid.bits)
  steps_close_in(n, k, r, s)
}

// (1 - 1/n)^-k >= 1 + k/n
proof fn long_steps_compound(n: Int, k: Int) {
  require n >= 2, k >= 0
  claim (n + k) * power(n - 1, k) <= n * power(n, k)
  decreases k

  if k > 0 { long_steps_compound(n, k - 1) }
}

// e^x >= 1 + x
proof fn exp_exceeds_its_tangent(x: Fixed) {
  one = power(2, x.places)
  tangent = fraction(one + x.units, one)
  claim exp_at_least(x, tangent)

  prove every grid: Grid {
    tangent.at_most(long_step(grid.size()).raised(grid.steps(x)))
  } by {
    (n, k) = (grid.size(), grid.steps(x))
    long_steps_compound(n, k)
    fractions.order_is_transitive(tangent, fraction(n + k, n), long_step(n).raised(k))
  }
}

// If r <= e^x, x < y and e^y <= s, then r < s.
pub proof fn sides_stay_apart(r: Fraction, x: Fixed, y: Fixed, s: Fraction) {
  require exp_at_least(x, r), exp_at_most(y, s), r.top > 0, x.places == y.places, x.units < y.units
  claim not s.at_most(r)

  (gap, one) = (fixed(y.units - x.units, x.places), power(2, x.places))
  tangent = fraction(one + gap.units, one)
  exp_exceeds_its_tangent(gap)
  at_least_adds(x, r, gap, tangent)
  sides_meet(r.times(tangent), y, s)
}
