#!/bin/sh
# Flights of millions of bits have the figures that were found for them in other ways.
set -eu

# The counts and the peak's step are from a C program that took one step at a time, and the digits
# are from Python. The peak is 2 * (3^n - 1), since 2^n - 1 climbs straight to it.
"$PROGRAM" 2^1000000-1 > out
diff - out <<'END'
start:   99006562292958982506...04888403162747109375 (301030 digits)
rule:    3n+1
outcome: reached 1
steps:   13420758 (4805005 odd, 8615753 even)
peak:    35954202333514876760...94936957310440000000 (477122 digits) at step 1999999
END

# 2^n - 1 becomes 3^n - 1 after 2n steps. The two flights then share their path, but not their jumps.
steps() {
  "$PROGRAM" "$1" > out
  awk '$1 == "steps:" { print $2 }' out
}

rest=$(steps 3^10000000-1)
whole=$(steps 2^10000000-1)
[ "$whole" -eq $((rest + 20000000)) ] || { echo "$whole steps aren't 20000000 more than $rest"; exit 1; }

"$PROGRAM" '13*2^10000000' --multiplier 5 > out
grep -qxF 'entry:   416 at step 9999995' out || { cat out; exit 1; }

# These figures are from an earlier version, which did all of its arithmetic in whole numbers.
"$PROGRAM" 3^20000000+2 > out
"$PROGRAM" 7 --multiplier 5 --limit 200000000 >> out || [ $? -eq 1 ]
diff - out <<'END'
start:   12427771189015616763...66565573104400000003 (9542426 digits)
rule:    3n+1
outcome: reached 1
steps:   229180141 (76396037 odd, 152784104 even)
peak:    55924970350570275434...99545078969800000016 (9542426 digits) at step 3
start:   7
rule:    5n+1
outcome: unfinished, stopped at the step limit
last:    55358191131016508648...85875169248149023766 (6460022 digits)
steps:   200000000 (66666020 odd, 133333980 even)
peak:    72559088279245958215...52782301836933888416 (6460022 digits) at step 199999983
END
