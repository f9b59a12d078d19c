#!/bin/sh
# Follows numbers of millions of bits with the built program.
set -eu

# The counts and the peak's step are from a C program that took one step at a time, and the digits
# are from Python. The peak is 2 * (3^n - 1), since 2^n - 1 climbs straight to it.
"$PROGRAM" 2^1000000-1 > out
diff - out <<'END'
start:   99006562292958982506...04888403162747109375 (301030 digits)
rule:    3n+1
outcome: reached 1
steps:   13420758 (4805005 odd, 8615753 even)
peak:    35954202333514876760...94936957310440000000 (477122 digits) at step 1999999
END

# 2^n - 1 becomes 3^n - 1 after 2n steps. The two flights then share their path, but not their jumps.
steps() {
  "$PROGRAM" "$1" > out
  awk '$1 == "steps:" { print $2 }' out
}

rest=$(steps 3^10000000-1)
whole=$(steps 2^10000000-1)
[ "$whole" -eq $((rest + 20000000)) ] || { echo "$whole steps aren't 20000000 more than $rest"; exit 1; }

"$PROGRAM" '13*2^10000000' --multiplier 5 > out
grep -qxF 'entry:   416 at step 9999995' out || { cat out; exit 1; }

# These figures are from an earlier version, which did all of its arithmetic in whole numbers.
"$PROGRAM" 3^20000000+2 > out
"$PROGRAM" 7 --multiplier 5 --limit 200000000 >> out || [ $? -eq 1 ]
diff - out <<'END'
start:   12427771189015616763...66565573104400000003 (9542426 digits)
rule:    3n+1
outcome: reached 1
steps:   229180141 (76396037 odd, 152784104 even)
peak:    55924970350570275434...99545078969800000016 (9542426 digits) at step 3
start:   7
rule:    5n+1
outcome: unfinished, stopped at the step limit
last:    55358191131016508648...85875169248149023766 (6460022 digits)
steps:   200000000 (66666020 odd, 133333980 even)
peak:    72559088279245958215...52782301836933888416 (6460022 digits) at step 199999983
END

# Six million digits are written out, and read back in. The checksum is that version's too.
"$PROGRAM" 7^7100000 --full > out
[ "$(cksum < out)" = "395438475 12000506" ] || { echo "7^7100000 has the wrong digits"; exit 1; }
head -n 1 out | cut -c 10- | "$PROGRAM" - --full | cmp - out

# A factorial has to be written out as a product. Its digits are from GMP.
seq -s '*' 1000000 | timeout 30 "$PROGRAM" - --limit 0 > out || [ $? -eq 1 ]
grep -qxF 'start:   82639316883312400623...00000000000000000000 (5565709 digits)' out

# Follows a flight whose summits nearly tie, and compares its last number with a formula's value.
expect_near_ties() {
  timeout 30 "$PROGRAM" "$1" --multiplier "$2" --limit "$3" > out || [ $? -eq 1 ]
  "$PROGRAM" "$4" --limit 0 > expected || [ $? -eq 1 ]
  [ "$(grep ^last: out)" = "$(grep ^last: expected)" ] || { cat out expected; exit 1; }
  grep -q "^peak: .* at step $5\$" out || { cat out; exit 1; }
}

# Under m = 2^60 + 1, each 61 steps take n * 2^60 - 1 to n * m - 1, which is barely higher.
m=1152921504606846977
expect_near_ties 2^10000000-1 $m $((61 * 160000)) "$m^160000*2^400000-1" $((61 * 159999 + 1))

# Under m = 2^64 - 1, each 65 steps take n * 2^64 + 1 to n * m + 1, which is barely lower.
m=18446744073709551615
expect_near_ties 2^10000000+1 $m $((65 * 150000)) "$m^150000*2^400000+1" 1

# Watching for a drop doesn't slow a flight that keeps barely above its start.
m=9223372036854775809
"$PROGRAM" 2^10000000-1 --multiplier $m --limit 9000000 > expected || [ $? -eq 1 ]
timeout 30 "$PROGRAM" 2^10000000-1 --multiplier $m --limit 9000000 --until-drop > out || [ $? -eq 1 ]
cmp expected out

# Nor one that falls a long way to it. The counts are from a C program that took one step at a time.
timeout 30 "$PROGRAM" 2^1000000-1 --until-drop > out
grep -qxF 'steps:   6204334 (2400164 odd, 3804170 even)' out || { cat out; exit 1; }

# A much longer one drops to the number that a flight without the option has at that step.
timeout 30 "$PROGRAM" 2^20996011-1 --until-drop > out
"$PROGRAM" 2^20996011-1 --limit "$(awk '$1 == "steps:" { print $2 }' out)" > expected || [ $? -eq 1 ]
grep -qxF 'outcome: dropped below its start' out
[ "$(grep -v ^outcome: out)" = "$(grep -v ^outcome: expected)" ] || { cat out expected; exit 1; }
