// These tests run the real main on a simulated machine.
import server/scenarios { CommandResult, run_command }

const too_close = "unknown, as it's too close to call"
const cannot_tell = "can't tell which side is larger, or by how much"
const ungrouped = "expected commas that group a whole number, as in 1,000,000"

// This sum is barely too long to be written out, and has too many blocks to be multiplied exactly.
const only_just_long = "10^1111113+10^10+10^20+10^30+10^40+10^50+10^60+10^70+10^80"

fn with_tool(scene: fn()) { scenarios.run(main, autostart: false, scene) }

fn answer(length: Str, first: Str, last: Str) -> CommandResult {
  CommandResult { stdout: "length: {length}\nfirst:  {first}\nlast:   {last}\n" }
}

fn refusal(message: Str) -> CommandResult {
  CommandResult { exit_code: 2, stderr: "ends: {message}\n" }
}

fn too_tall(limit: Str = "1,000,000") -> Text {
  "unknown, as the tower is too tall (an exponent has more than {limit} digits)"
}

test "seven to the trillionth power" with scenarios {
  with_tool(() => {
    expect run_command("7^10^12")
      == answer("845,098,040,015 digits", "18064698276674137949...", "...51280600000000000001")
    expect run_command("7^1000000000000 -f 3 -l 5")
      == answer("845,098,040,015 digits", "180...", "...00001")
  })
}

test "dots appear only where digits are left out" with scenarios {
  with_tool(() => {
    expect run_command("2^10") == answer("4 digits", "1024", "1024")
    expect run_command("2^10 --first 4 --last 3") == answer("4 digits", "1024", "...024")
    expect run_command("10^3 --first 3 --last 4") == answer("4 digits", "100...", "1000")
    expect run_command("999 --first 3 --last 3") == answer("3 digits", "999", "999")
    expect run_command("0") == answer("1 digit", "0", "0")
  })
}

test "a very long length is shortened, unless it's wanted in full" with scenarios {
  with_tool(() => {
    ends = "10000000000000000000...00000000000000000001"
    expect run_command("10^10^100 -f 2 -l 2")
      == answer("{ends} digits (a count that itself has 101 digits)", "10...", "...00")
    expect run_command("10^10^100 -f 2 -l 2 --full-length")
      == answer("10" + ",000".repeat(32) + ",001 digits", "10...", "...00")
    expect run_command("10^10^49 -f 2 -l 2")
      == answer("10" + ",000".repeat(15) + ",001 digits", "10...", "...00")

    length = "845,098,040,014,256,830,712,216,258,592,636,193,483,572,396,323,965,406,503,635"
    expect run_command("7^10^60 --full-length -f 5 -l 5")
      == answer("{length} digits", "89891...", "...00001")
  })
}

test "a tower that's too tall still has its last digits" with scenarios {
  with_tool(() => {
    expect run_command("9^9^9^9 -l 10") == answer("unknown", too_tall(), "...1045865289")
    expect run_command("9^9^9 -l 10 --max-exponent-digits 8")
      == answer("unknown", too_tall("8"), "...2627177289")
    expect run_command("3*10^10^10^10 -f 4 -l 4") == answer(too_tall(), "3000...", "...0000")
  })
}

test "a number that's shown whole at its end isn't too tall at its beginning" with scenarios {
  with_tool(() => {
    expect run_command("2^10 -f 2 --max-exponent-digits 1") == answer("4 digits", "10...", "1024")
    expect run_command("10^10 -f 2 -l 11 --max-exponent-digits 1")
      == answer("11 digits", "10...", "10000000000")
  })
}

test "a tower that's too tall for the highest limit is given up on at once" with scenarios {
  with_tool(() => {
    expect run_command("9^9^9^9^9 -l 10 --max-exponent-digits 1000000000000")
      == answer("unknown", too_tall("1,000,000,000,000"), "...4931945289")
  })
}

test "a short sum acts as its value written out would" with scenarios {
  with_tool(() => {
    expect run_command("2^3-1") == answer("1 digit", "7", "7")
    expect run_command("10-3-2") == answer("1 digit", "5", "5")
    expect run_command("10^10^12+2*3^2-10^10^12-5") == answer("2 digits", "13", "13")
    expect run_command("(7+3)^9^9^9^9") == run_command("10^9^9^9^9")
    for limit in [29, 30] {
      option = "--max-exponent-digits {limit}"
      expect run_command("7^(10^30-1) {option}") == run_command("7^{"9".repeat(30)} {option}")
    }
  })
}

test "record primes, and other long sums" with scenarios {
  with_tool(() => {
    expect run_command("2^136279841-1")
      == answer("41,024,320 digits", "88169432750383326555...", "...55076706219486871551")
    expect run_command("2^(136279841-1)*(2^136279841-1)")
      == answer("82,048,640 digits", "38869244357621839661...", "...38972750732330008576")
    expect run_command("10^1888529-10^944264-1")
      == answer("1,888,529 digits", "99999999999999999999...", "...99999999999999999999")
    expect run_command("3^10^12-2^1584962500721")
      == answer("477,121,254,719 digits", "47162478140917751423...", "...95537010074615758849")
  })
}

test "numbers are taken as articles print them" with scenarios {
  with_tool(() => {
    expect run_command("'2^136,279,841 − 1'")
      == answer("41,024,320 digits", "88169432750383326555...", "...55076706219486871551")
    expect run_command("'28,433 × 2^7,830,457 + 1'")
      == answer("2,357,207 digits", "77728390724473483937...", "...00994790198739992577")
    expect run_command("7^1,000,000,000,000 -f 5 -l 15")
      == answer("845,098,040,015 digits", "18064...", "...600000000000001")
    expect run_command("2,996,863,034,895×2^1290000-1")
      == answer("388,342 digits", "14827687709931822044...", "...56974295676637675519")
    expect run_command("1,000,005−2×1,000−3*1,000") == answer("6 digits", "995005", "995005")
    expect run_command("845,098,040,015") == answer("12 digits", "845098040015", "845098040015")
  })
}

test "an en dash and an article's spaces are read too" with scenarios {
  with_tool(() => {
    prime = answer("41,024,320 digits", "88169432750383326555...", "...55076706219486871551")
    expect run_command("'2^136279841 \u{2013} 1'") == prime
    expect run_command("'2^136279841\u{a0}\u{2212}\u{a0}1'") == prime
    expect run_command("'2^13,62,79,841\u{a0}\u{2013}\u{2009}1'") == prime
    expect run_command("'2\u{202f}×\u{a0}3\u{2013}1\u{2009}\u{2013}6'")
      == refusal("character 9: the result is negative")
    expect run_command("'1\u{202f}000'") == refusal("character 3: expected +, -, * or ^")
  })
}

test "a sum says what it can if it's too tall or too close to call" with scenarios {
  with_tool(() => {
    expect run_command("3*10^10^10^10-1 -f 5 -l 5") == answer(too_tall(), "29999...", "...99999")
    expect run_command("9^9^9^9-45865290 --last 10")
      == answer("unknown", too_tall(), "...0999999999")
    expect run_command("9^9^9-1 --max-exponent-digits 8")
      == answer("unknown", too_tall("8"), "...99359681422627177288")
    expect run_command("(10^10^12+7^10^9)*10^10^10^10-1")
      == answer(too_tall(), "10000000000000000000...", "...99999999999999999999")
    expect run_command("10^10^12+7^10^12-7^10^12 -l 3") == answer("unknown", too_close, "...000")
    expect run_command("2*10^10^12+7^10^12-7^10^12 -l 3")
      == answer("1,000,000,000,001 digits", too_close, "...000")
  })
}

test "many terms get the answer that few would, where bounds alone don't give it" with scenarios {
  with_tool(() => {
    for arguments in [
      "3^20000+5-3^20000",
      "(2^40000+2^40000)*5^40001",
      "(5*10^20000+5*10^20000)^10^10^10",
      "3^20000+1 --max-exponent-digits 4",
      "10^10^12+7^10^12-7^10^12",
      "3*10^10^10^10-3^20000",
    ] {
      expect run_command("0+0+0+0+0+0+0+{arguments}") == run_command(arguments)
    }
  })
}

test "a short sum of many terms is answered if they cancel, or are over the limit" with scenarios {
  with_tool(() => {
    expect run_command("3^20000+1+2+3+4+5+6+7-3^20000") == answer("2 digits", "28", "28")

    powers = "1^50000+2^50000+3^50000+4^50000+5^50000+6^50000+7^50000+8^50000"
    expect run_command("{powers} --max-exponent-digits 4")
      == answer("45,155 digits", "31575453528088480246...", "...51926329409499328132")
  })
}

test "one can be taken from a sum that's only just long" with scenarios {
  with_tool(() => {
    expect run_command("({only_just_long})*1-1")
      == answer("1,111,114 digits", "10000000000000000000...", "...00000000009999999999")
  })
}

test "huge terms that cancel aren't written out" with scenarios {
  with_tool(() => {
    expect run_command("7^((10^10^100+{only_just_long}-10^10^100)*1+1)")
      == answer("unknown", too_tall(), "...68589642000000000007")
  })
}

test "a subtraction is refused if it goes below zero, or if that can't be told" with scenarios {
  with_tool(() => {
    expect run_command("3-5+10") == refusal("character 2: the result is negative")
    expect run_command("2^10^12-3^10^12+5^10^12") == refusal("character 8: the result is negative")
    expect run_command("9^9^9^9-8^8^8^8") == refusal("character 8: {cannot_tell}")
  })
}

test "a refusal counts each comma and printed sign as one character" with scenarios {
  with_tool(() => {
    expect run_command("2×3−1−6") == refusal("character 6: the result is negative")
    expect run_command("2×9^9^9^9−8^8^8^8") == refusal("character 10: {cannot_tell}")
    expect run_command("2×3−1x4") == refusal("character 6: expected +, -, * or ^")
    expect run_command("1,000×2−2,001") == refusal("character 8: the result is negative")
    expect run_command("2^1,000,") == refusal("character 8: expected +, -, * or ^")
    expect run_command("1,000−2×1,5") == refusal("character 10: {ungrouped}")
    expect run_command("2^−1") == refusal("character 3: expected a whole number or (")
  })
}

test "a number that has lost a digit is refused" with scenarios {
  with_tool(() => {
    expect run_command("2,996,863,34,895×2^1290000-1") == refusal("character 10: {ungrouped}")
    expect run_command("1,000,00,000") == refusal("character 6: {ungrouped}")
    expect run_command("2^136,27,841−1") == refusal("character 6: {ungrouped}")
    expect run_command("1234,567,890") == refusal("character 5: {ungrouped}")
    expect run_command("00,125") == refusal("character 3: {ungrouped}")
  })
}

test "a bad expression or option is refused" with scenarios {
  with_tool(() => {
    expect run_command("2/3") == refusal("character 2: expected +, -, * or ^")
    for arguments in ["", "2 3", "-2", "2 --first 0", "2 --last -1", "2 --last 1000000000001"] {
      result = run_command(arguments)
      expect result.exit_code == 2 and result.stdout == ""
    }
  })
}

test "a count in an option has no commas" with scenarios {
  with_tool(() => {
    for option in ["--first", "--last", "--max-exponent-digits"] {
      result = run_command("2 {option} 1,000")
      expect result.exit_code == 2 and result.stdout == ""
    }
  })
}
