#!/bin/sh
# Millions of digits are written and read rightly.
set -eu

# Six million digits are written out, and read back in. The checksum is from an earlier version,
# which did all of its arithmetic in whole numbers.
"$PROGRAM" 7^7100000 --full > out
[ "$(cksum < out)" = "395438475 12000506" ] || { echo "7^7100000 has the wrong digits"; exit 1; }
head -n 1 out | cut -c 10- | "$PROGRAM" - --full | cmp - out
