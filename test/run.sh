#!/bin/sh
# Tests the built program, $PROGRAM, on the largest inputs. It runs in an empty folder.
set -eu

nines=99999999999999999999
zeros=00000000000000000000
one_and_zeros=10000000000000000000
too_tall='unknown, as the tower is too tall (an exponent has more than 1,000,000 digits)'
ungrouped='expected commas that group a whole number, as in 1,000,000'

# Usage: expect_answer LENGTH FIRST LAST ARGUMENT...
expect_answer() {
  printf 'length: %s\nfirst:  %s\nlast:   %s\n' "$1" "$2" "$3" > expected
  shift 3
  "$PROGRAM" "$@" > out
  diff expected out
}

# This limits the processor's time and not the clock's, which a busy machine would run out.
expect_prompt_answer() { (ulimit -t 15 && expect_answer "$@"); }

# Usage: expect_refusal MESSAGE ARGUMENT...
expect_refusal() {
  message=$1 code=0
  shift
  "$PROGRAM" "$@" > out 2> err || code=$?
  test "$code" = 2
  test ! -s out
  test "$(cat err)" = "ends: $message"
}

# Usage: repeat TEXT COUNT
repeat() { awk -v text="$1" -v count="$2" 'BEGIN { while (count--) printf "%s", text }'; }

"$PROGRAM" --help | grep -q usage
"$PROGRAM" --help | grep -qF '+, -, *, ^'
"$PROGRAM" --help | grep -qF 'Commas may group digits, × means * and − means -'

expect_refusal 'character 3: expected +, -, * or ^' '2 / 3'

# The exponent here has 695,975 digits, which is close to the default limit.
expect_answer \
  '31774194932844703655...75037936463049685101 digits (a count that itself has 695,975 digits)' \
  '78330052374800555654...' '...82879357182733172343' '7^7^7^7'
expect_answer \
  '31774194932844703655...75037936463049685101 digits (a count that itself has 695,975 digits)' \
  '78330052374800555654...' '...82879357182733172342' '7^7^7^7-1'

# These exponents have a million digits, and one more than that.
expect_answer \
  '90000000000000000000...00000000000000000001 digits (a count that itself has 1,000,000 digits)' \
  "$one_and_zeros..." "...$zeros" '10^(9*10^999999)'
expect_answer "$too_tall" "$one_and_zeros..." "...$zeros" '10^10^1000000'
expect_answer unknown "$too_tall" '...00000000000000000001' '7^10^1000000'

# Linux allows an argument 128 KiB. These fill it with the deepest expressions of each shape.
expect_answer unknown "$too_tall" '...04575627262464195387' "$(repeat '3^' 65000)3"
expect_answer '1 digit' 7 7 "$(repeat '(' 65000)7$(repeat ')' 65000)"
expect_answer '31,014 digits' '22839049868122788304...' '...07468846072767900003' "$(repeat '3*' 65000)3"
expect_answer "$too_tall" "$one_and_zeros..." "...$zeros" "$(repeat '10^' 43000)10"
expect_answer '1 digit' 1 1 "$(repeat '(' 32000)1$(repeat '^2)' 32000)"
expect_answer \
  '77049236912915568942...56569212662257722425 digits (a count that itself has 9,633 digits)' \
  '90217539454557313175...' '...40570094554290585601' "$(repeat '(' 32000)7$(repeat '^2)' 32000)"
expect_answer "$too_tall" "$one_and_zeros..." "...$zeros" \
  "2^$(repeat '9^' 32000)9 * 5^$(repeat '9^' 32000)9"
expect_answer '90,334 digits' '35245206186786892637...' "...$zeros" "$(seq -s '*' 23000)"
expect_refusal 'character 131001: expected a whole number or (' "$(repeat '(' 131000)"

# It takes 130,000 places to see that this falls short of a power of ten.
expect_answer '130,000,000,000,000,000 digits' "$nines..." '...00000000000000000001' \
  "$(repeat 9 130000)^10^12"

# These are the longest short numbers, and an exponent that's one of them.
expect_answer '1,000,000 digits' "$nines..." "...$nines" '10^1000000-1'
expect_answer '1 digit' 5 5 '3^2095903+5-3^2095903'
expect_answer "$nines...$nines digits (a count that itself has 1,000,000 digits)" \
  "$nines..." "...$nines" '10^(10^1000000-1)-1'
expect_answer "$too_tall" "$nines..." "...$nines" '10^(10^1000000+1)-1'

# This is the largest number that has to leave a tower its first digits.
expect_answer "$too_tall" '30000000000000000000...' "...$zeros" '3*10^10^10^10+10^10^999999'
expect_answer "$too_tall" '29999999999999999999...' "...$zeros" '3*10^10^10^10-10^10^999999'
expect_answer "$too_tall" "$nines..." "...$nines" '10^10^1000000-7^10^999999'

# What's left here isn't short, but the options call for all of it.
whole=$(repeat 9 1500000)
expect_answer '1,500,000 digits' "$whole" "...$nines" '10^10^12+10^1500000-1-10^10^12' -f 1500000
expect_answer \
  '10000000000000000000...00000000000000000001 digits (a count that itself has 1,500,001 digits)' \
  "$one_and_zeros..." "...$zeros" \
  '10^(10^10^12+10^1500000-10^10^12)' --max-exponent-digits 2000000

# What's left here is only just long, and the terms that cancel are too long to write out.
small=10^10+10^20+10^30+10^40+10^50+10^60+10^70+10^80
for huge in 10^10^100 10^10^12; do
  expect_answer unknown "$too_tall" '...68589642000000000007' \
    "7^(($huge+10^1111113+$small-$huge)*1+1)"
  expect_answer unknown "$too_tall" '...10315050280750512343' \
    "7^(($huge+10^1112000+$small-$huge)*2+3^2330645)"
  expect_answer '1,111,114 digits' "$one_and_zeros..." \
    "...$(repeat 0 999919)$(repeat 1000000000 8)1" "($huge+10^1111113+$small-$huge)*1+1" -l 1000000
done

# These fill an argument with sums of each shape.
expect_answer '5 digits' 32001 32001 "$(repeat '(1+' 32000)1$(repeat ')' 32000)"
expect_answer '1,000,000,000,000 digits' "$nines..." '...99999999999999935000' \
  "10^10^12$(repeat -1 65000)"
expect_answer "$too_tall" "$nines..." '...99999999999999935000' "10^10^10^10$(repeat -1 65000)"
expect_refusal 'character 130004: the result is negative' "64999$(repeat -1 65000)"
expect_answer '903,089,986,992 digits' '87818424460914178807...' '...07386620081787093376' \
  "8^10^12$(repeat '-7^10^12' 16000)"
expect_answer '4,261,625,379,000 digits' "$nines..." '...00000000000000000001' \
  "$(repeat '(10^9^9-1)*' 11000)1"
expect_answer unknown "$too_tall" '...04575627262464195387' \
  "$(repeat '3^(0+' 21000)3$(repeat ')' 21000)"

# Writing out the terms of these takes over a minute, and bounding them about a second.
expect_prompt_answer '3,000,001 digits' "$one_and_zeros..." '...71149377281132813300' \
  "$(seq -f '%g^1000000' -s + 1000)"
expect_prompt_answer '800,001 digits' '10000000020590933659...' '...12116450851328133000' \
  "$(seq -f '%g^200000' -s + 10000)"

# These two differ by one, after 2,000 steps of the Lucas-Lehmer test.
steps="$(repeat '(' 2000)4$(repeat '^2-2)' 2000)"
expect_refusal "character 12002: can't tell which side is larger, or by how much" \
  "$steps-($steps-1)"

# These fill an argument with commas and printed signs.
expect_answer '96,003 digits' "$nines..." "...$nines" "999$(repeat ,999 32000)"
expect_answer '43,001 digits' "$one_and_zeros..." "...$zeros" \
  "$(repeat '1×' 43000)10^43,000"
expect_refusal 'character 64005: the result is negative' "31,999$(repeat '−1' 32000)"
spaces=$(printf '\302\240\342\200\211\342\200\257')  # no-break, thin and narrow no-break
expect_refusal 'character 50004: the result is negative' "9,999$(repeat "${spaces}–1" 10000)"
expect_refusal "character 128002: $ungrouped" "1$(repeat ,000 32000),00"
expect_refusal "character 2: $ungrouped" "1$(repeat ,1 65000)"

# A length that was printed can be pasted back in.
length=$("$PROGRAM" '10^10^90000-1' --full-length | awk 'NR == 1 { print $2 }')
expect_answer '1 digit' 0 0 "$length − 10^90,000"
