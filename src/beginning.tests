import ./model { Sample, full_value, settled }
import ./naturals { subtract }

type FewDigits = Int where 1 <= it <= 80

test "the length and first digits are those of the full number" (sample: Sample, count: FewDigits) {
  expression = sample.expression()
  all_digits = (full_value(expression) else return).decimal()
  expect find(expression, count, count, 1000)
    == Beginning { digits: all_digits.first_bytes(count), length: nat(all_digits.size) }
}

type Base = Int where 2 <= it <= 1100
type Exponent = Int where 0 <= it <= 1500

test "with too few places, the bounds disagree or are right" (
  base: Base,
  exponent: Exponent,
  count: FewDigits,
  places: u8,
) {
  all_digits = nat(base).pow(exponent).decimal()
  var core: List<Power> = [Power { base: nat(base), exponent: nat(exponent) }]

  // The core has to be longer than `count`, so zeros make up a power that isn't.
  zeros = max(count + 1 - all_digits.size, 0)
  if zeros > 0 { core.push(Power { base: nat(10), exponent: nat(zeros) }) }

  if agreed_beginning(core, count, 8 + Int(places)) is some(found) {
    expect found.first.decimal() == all_digits.pad_end(count, '0').first_bytes(count)
    expect found.dropped == nat(all_digits.size + zeros - count)
  }
}

fn summary(text: Str, count: DigitCount = 20) -> Text {
  found = find(settled(text), count, count, 100_000) else return "too tall"
  "{found.digits} of {found.length?.decimal() else "too many"}"
}

// The expected digits come from Python's mpmath.
test "well-known numbers" {
  expect summary("7^10^12") == "18064698276674137949 of 845098040015"
  expect summary("9^9^9") == "42812477317574704803 of 369693100"
  expect summary("3^3^3^3") == "12580142906274913178 of 3638334640025"
  expect summary("5^5^5^5").starts_with("11110288081799974452 of 13357404838721369832")
  expect summary("2^2^2^2^2^2").starts_with("21200387288082119848 of 60312260626302953715")
}

test "a base that shares a factor with ten is handled as exactly as any other" {
  expect summary("2^10^12") == "95762442314927432848 of 301029995664"
  expect summary("20^10^12") == "95762442314927432848 of 1301029995664"
  expect summary("10^10^12", 5) == "10000 of 1000000000001"
  expect summary("2^10^12 * 5^10^12", 5) == "10000 of 1000000000001"
  expect summary("8^10^12 * 125^1000000000001 * 3", 5) == "37500 of 3000000000003"
}

test "a number that's a hair from a power of ten falls on the right side of it" {
  expect summary("9".repeat(200) + "^10^12", 5) == "99999 of 200000000000000"
  expect summary("1" + "0".repeat(199) + "1^10^12", 5) == "10000 of 200000000000001"
  expect summary("3 * " + "3".repeat(500), 5) == "99999 of 500"
}

test "a tower is too tall unless something brings it down" {
  expect summary("9^9^9^9") == "too tall"
  expect summary("3^3^3^3^3") == "too tall"
  expect summary("0 * 9^9^9^9") == "0 of 1"
  expect summary("(9^9^9^9)^0 * 10^30", 5) == "10000 of 31"
}

test "a tower of tens has a beginning, however tall it is" {
  expect summary("10^10^10^10", 5) == "10000 of too many"
  expect summary("(2 * 50)^9^9^9^9 * 7^10^12", 5) == "18064 of too many"
  expect summary("4^9^9^9 * 3 * (5^9^9^9)^2", 5) == "30000 of too many"
  expect summary("1^9^9^9^9 * 7^10^12", 5) == "18064 of 845098040015"
}

test "twos and fives that don't pair up are too tall" {
  expect summary("20^9^9^9") == "too tall"
  expect summary("30^9^9^9") == "too tall"
  expect summary("2^9^9^9 * 5^8^8^8") == "too tall"
  expect summary("(2^9^9^9)^9^9^9 * 5^9^9^9") == "too tall"
}

test "most of the digits of a long product are quick to find" {
  var factorial = nat(1), text = "1"
  for factor in 2..=5000 {
    factorial = factorial.mul(nat(factor))
    text.add("*{factor}")
  }

  expect summary(text, 10_000) == "{factorial.decimal().first_bytes(10_000)} of 16326"
}

test "a short number that's all nines is quick to begin" {
  expect summary("10^300000-1", 5) == "99999 of 300000"
}

// `leading` only ends if more places bring the bounds together, which these two tests try.
fn width(bounds: Bounds) -> Nat { subtract(bounds.high, bounds.low) }

test "the bounds stay a few units apart, however long the core and however many the places" (
  powers: [(Nat, Nat); 3],
  doublings: u8,
  places: u8,
) {
  var core = List<Power>()
  for (base, exponent) in powers {
    core.push(Power { base: base.add(nat(1)), exponent: exponent.shl(doublings) })
  }

  (ln_core, ln10) = logarithms(core, 8 + 8 * Int(places))
  log10_core = ln_core.div(ln10)
  expect width(log10_core).bit_length() <= 9

  whole_part = log10_core.whole_part() else return
  expect width(logarithm.exp(log10_core.minus(whole_part).mul(ln10))).bit_length() <= 15
}

type Start = Int where 1 <= it <= 1_000_000
type Zeros = Int where 1 <= it <= 300

test "the core that's closest to another beginning takes about as many places as it has bits" (
  start: Start,
  zeros: Zeros,
) {
  count = "{start}".size
  border = nat(start).mul(nat(10).pow(zeros))
  for core in [border.add(nat(1)), subtract(border, nat(1))] {
    all_digits = core.decimal()
    if all_digits.size == count { continue }

    powers = [Power { base: core, exponent: nat(1) }]
    expect agreed_beginning(powers, count, core.bit_length() + 16) is some(found)
      and found.first.decimal() == all_digits.first_bytes(count)
      and found.dropped == nat(all_digits.size - count)
  }
}
