#!/bin/sh
# A flight of millions of bits is quick under --until-drop, and drops in the right place.
set -eu

# Watching for a drop doesn't slow a flight that keeps barely above its start.
m=9223372036854775809
"$PROGRAM" 2^10000000-1 --multiplier $m --limit 9000000 > expected || [ $? -eq 1 ]
timeout 30 "$PROGRAM" 2^10000000-1 --multiplier $m --limit 9000000 --until-drop > out || [ $? -eq 1 ]
cmp expected out

# Nor one that falls a long way to it. The counts are from a C program that took one step at a time.
timeout 30 "$PROGRAM" 2^1000000-1 --until-drop > out
grep -qxF 'steps:   6204334 (2400164 odd, 3804170 even)' out || { cat out; exit 1; }

# A much longer one drops to the number that a flight without the option has at that step.
timeout 30 "$PROGRAM" 2^20996011-1 --until-drop > out
"$PROGRAM" 2^20996011-1 --limit "$(awk '$1 == "steps:" { print $2 }' out)" > expected || [ $? -eq 1 ]
grep -qxF 'outcome: dropped below its start' out
[ "$(grep -v ^outcome: out)" = "$(grep -v ^outcome: expected)" ] || { cat out expected; exit 1; }
