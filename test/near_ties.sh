#!/bin/sh
# A flight of millions of bits whose summits nearly tie is quick, and has the right peak.
set -eu

# Follows a flight whose summits nearly tie, and compares its last number with a formula's value.
expect_near_ties() {
  timeout 30 "$PROGRAM" "$1" --multiplier "$2" --limit "$3" > out || [ $? -eq 1 ]
  "$PROGRAM" "$4" --limit 0 > expected || [ $? -eq 1 ]
  [ "$(grep ^last: out)" = "$(grep ^last: expected)" ] || { cat out expected; exit 1; }
  grep -q "^peak: .* at step $5\$" out || { cat out; exit 1; }
}

# Under m = 2^60 + 1, each 61 steps take n * 2^60 - 1 to n * m - 1, which is barely higher.
m=1152921504606846977
expect_near_ties 2^10000000-1 $m $((61 * 160000)) "$m^160000*2^400000-1" $((61 * 159999 + 1))

# Under m = 2^64 - 1, each 65 steps take n * 2^64 + 1 to n * m + 1, which is barely lower.
m=18446744073709551615
expect_near_ties 2^10000000+1 $m $((65 * 150000)) "$m^150000*2^400000+1" 1
