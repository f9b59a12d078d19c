# hailstone
Follows a number under the rule of halving it when it's even, and tripling it and adding one when it's odd. It's made for enormous numbers: a start of a million bits takes a fraction of a second.

    $ stet build -o hailstone
    $ ./hailstone 2^1000000-1
    start:   99006562292958982506...04888403162747109375 (301030 digits)
    rule:    3n+1
    outcome: reached 1
    steps:   13420758 (4805005 odd, 8615753 even)
    peak:    35954202333514876760...94936957310440000000 (477122 digits) at step 1999999

    $ ./hailstone 5 --multiplier 5
    start:   5
    rule:    5n+1
    outcome: a cycle of 10 steps, whose smallest number is 13
    entry:   26 at step 1
    steps:   11 (4 odd, 7 even)
    peak:    416 at step 7

    $ echo 7 | ./hailstone - --multiplier 5 --limit 100
    start:   7
    rule:    5n+1
    outcome: unfinished, stopped at the step limit
    last:    5928958
    steps:   100 (36 odd, 64 even)
    peak:    39788416 at step 74

- **The start** is a number above 0, in decimal or after `0x` in hexadecimal, or a formula with `+`, `-`, `*` and `^` and no parentheses. `-` reads it from standard input. A power of 2^48 bits or more can't be held.
- **`-m`, `--multiplier`** replaces the 3 with any odd number from 1 to 2^64 - 1.
- **`-l`, `--limit`** is the most steps to take. By default that's a million, and 50 more for each bit of the start. A run that hits it is unfinished, which says nothing about where the flight would go.
- **`--full`** prints every digit. Otherwise a number of over 60 digits shows 20 at each end.

Each halving is a step, and so is each multiply-and-add. A flight ends at its first 1, or at the first number that it has been at before. The peak may be the start, which is step 0.

The exit code is 0 for reaching 1 or a cycle, 1 for unfinished, 2 for wrong input, 3 if the report couldn't be written, and 102 if memory ran out.

## How it works
A number's lowest h bits decide all of its steps up to the h-th halving, and those steps amount to one multiplication and one addition.
- src/lookup.stet has those for every value of the low 12 bits. It chains entries until the factor fills a word, and applies them in one pass over the words.
- src/jump.stet makes longer jumps from those passes, and the longest from two halves each, so that the time grows little faster than the number's length.
- src/profile.stet bounds how high a jump would climb. If it might hide a record, src/flight.stet stops it short, and takes a single step onto the summit. Below 2^64 every step is single.

On a 2.7 GHz Xeon, 2^10000000 - 1 takes 4 seconds. The prime 2^136279841 - 1 takes 90 seconds and 390 MB for its 1,833,585,702 steps.

## What's proved
- A single step follows the rule exactly, and is counted once, as odd or even.
- After a single step, the peak moves to the new number if that's higher, and otherwise stays.
- The longest jump that's allowed from a point is too short to pass the limit or to halve its way down to 1. That jumps keep to that length is only tested.
- A flight is only called finished if its last number is 1. It's only called unfinished if its step count is exactly the limit, and its last number isn't 1.
- A start that's accepted is above 0.

## What's only tested
That the tables and jumps give the same numbers, counts and peaks as single steps, and never pass a peak, is only tested. So are cycles, formulas and the report's wording and digits. The tests compare whole flights with a plain version that takes one step at a time, on generated starts, multipliers and limits, on near ties for the peak, and with jumps allowed on small numbers too. The scripts in test/ compare the built program with Python on up to 60,000 bits, and with known figures on millions. Indexes and overflow are checked at run time wherever they aren't proved.
