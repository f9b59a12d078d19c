# hailstone
`hailstone` is a command for recreational mathematicians who want to follow a number under the 3n+1 rule: halve it when it's even, and triple it and add one when it's odd. It reports how many steps the number takes to reach 1, how high it gets, and whether it falls into a cycle. It's made for enormous numbers, and a start of 20 million bits takes a quarter of a second.

## Following a number
Build the program in this folder with Stet's toolchain, and give it a starting number.

    $ stet build -o hailstone
    $ ./hailstone 27
    start:   27
    rule:    3n+1
    outcome: reached 1
    steps:   111 (41 odd, 70 even)
    peak:    9232 at step 77

The numbers that a start passes through are its *flight*. Each halving is a step, and so is each multiply-and-add, which is called an odd step. The *peak* is the flight's largest number. It may be the start, which is step 0. A flight ends at its first 1, whatever the multiplier, or at the first number that it has been at before, which closes a cycle.

The start may be a formula, and the 3 may be another odd number. A cycle's `entry` is the flight's first number on it.

    $ ./hailstone 2^1000000-1
    start:   99006562292958982506...04888403162747109375 (301030 digits)
    rule:    3n+1
    outcome: reached 1
    steps:   13420758 (4805005 odd, 8615753 even)
    peak:    35954202333514876760...94936957310440000000 (477122 digits) at step 1999999

    $ ./hailstone 5 --multiplier 5
    start:   5
    rule:    5n+1
    outcome: a cycle of 10 steps, whose smallest number is 13
    entry:   26 at step 1
    steps:   11 (4 odd, 7 even)
    peak:    416 at step 7

    $ echo 7 | ./hailstone - --multiplier 5 --limit 100
    start:   7
    rule:    5n+1
    outcome: unfinished, stopped at the step limit
    last:    5928958
    steps:   100 (36 odd, 64 even)
    peak:    39788416 at step 74

## What you can trust
- **It's proved** that a flight's step counts, last number and peak are those of taking one step at a time, and that a cycle that's reported is real and exact.
- **That proof has a condition.** The fastest arithmetic isn't proved, so its results are checked as the program runs, and the proof holds unless a wrong one passes its check. About one random error in 7 × 10^16 would, but far more under 128 very large multipliers.
- **It's only tested** that the formula and the options are read rightly, that the digits are printed rightly, that no cycle is missed, and that the program is fast.

The [last section](#the-checks-proofs-and-tests-in-full) has the details.

## The start and the options
The start has to be above 0. You can write it in any of these ways:
- It may be a decimal number such as `27`, or a hexadecimal one such as `0x1b`.
- It may be a formula such as `'3*2^1000-1'`, made of those numbers with `+`, `-`, `*` and `^`, and no parentheses. Powers come first and group from the right, so `2^3^2` is 512. Products come next.
- It may be `-`, which reads a number or a formula from standard input.

These options apply to each flight:
- **`-m`, `--multiplier`** replaces the 3 with any odd number from 1 to 2^64 - 1.
- **`-l`, `--limit`** is the most steps to take. By default that's a million, and 50 more for each bit of the start. A run that hits it is unfinished, which says nothing about where the flight would go. One that reaches 1, drops or closes a cycle on the last allowed step isn't unfinished.
- **`--until-drop`** ends a flight at its *drop*, which is its first number that's smaller than its start.
- **`--full`** prints every digit of every number, in a survey too. Otherwise a number of over 60 digits shows 20 at each end.

The exit code is 0 for reaching 1, a drop or a cycle, 1 for unfinished, 2 for wrong input, 3 if the report couldn't be written, 101 if one of the program's own checks failed, and 102 if the system refused it memory.

### The limit on powers
A mistake in a formula, or a power that's too large, is refused before anything is worked out. The exponent times the base's length in bits has to be under 2^48, unless the base is 0 or 1. That refuses every power of 2^48 bits or more, and none of 2^47 or fewer.

**A smaller power can still use up the memory,** and the system may then kill the program, with no message and no exit 102. `k^k^k^k --over 0..3` can end that way.

## Stopping times
`--until-drop` gives a start's stopping time, which is the steps that it takes to get below itself.

    $ ./hailstone 27 --until-drop
    start:   27
    rule:    3n+1
    outcome: dropped below its start
    last:    23
    steps:   96 (37 odd, 59 even)
    peak:    9232 at step 77

The counts and the peak cover only the steps up to the drop. Coming back to exactly the start isn't one. A start of 2 drops to 1, and a start of 1 reaches 1. A flight that closes a cycle or hits its limit without having dropped is reported as usual, and a drop on the last allowed step isn't unfinished.

The flight still jumps, and each step costs about what it does without the option. One that's built to stay within a few bits of its start for millions of steps can take up to half as long again.

## Surveys
A *survey* follows many starts and prints a table. `--over A..B` follows one start for each k from A to B, where 0 ≤ A ≤ B ≤ 2^64 - 1. In the formula, `k` may stand wherever a numeral may. Fields are separated by one tab, and are lined up here.

    $ ./hailstone '3*k-2' --over 0..6 --multiplier 5 --limit 100
    k  start  outcome     steps  odd  peak      at  record
    1  1      reached 1   0      0    1         0   steps,peak
    2  4      reached 1   2      0    4         0   steps,peak
    3  7      unfinished  100    36   39788416  74  -
    4  10     cycle 13    12     4    416       8   -
    5  13     cycle 13    10     3    416       5   -
    6  16     reached 1   4      0    16        0   steps,peak?
    # reached 1: 3, first at k=1
    # cycle 13 (10 steps): 2, first at k=4
    # unfinished: 1, first at k=3
    # skipped: 1, first at k=0

- **A row** has the figures that its start has alone, and the other options apply to each flight. `odd` counts the odd steps, and `at` is the peak's step. A start that isn't above 0 is skipped. Under `--until-drop` each flight is measured against its own start, and its outcome may be `dropped`.
- **A record** is set by a flight that reaches 1 or drops, if its steps or its peak exceed those of every earlier one that did either. After any unfinished flight it ends in `?`, since that one might yet beat it. **`--records`** leaves out the rows that set none.
- **The summary** counts each outcome, and each distinct cycle. Drops come after `reached 1`, and before the cycles. A survey that stops early has none.

The exit code is 1 if any flight was unfinished. A power that's too large stops the survey with 2, and a message that names its k. Output that can't be written stops it with 3.

Flights are followed in turn, each row is written at once, and memory doesn't grow with their number. `k --over 1..1000000` takes about 2.5 s, or 1 s with `--records`. Up to 2^512 a step takes about 10 ns, so `k --over 1..100000 -m 5 -l 1000` takes about 1.5 s. Under 5n+1 most flights run to their limit, so a low `--limit` saves a lot of time. Whatever has no `k` in the formula is worked out once, so the neighbours of any million-digit number take under a millisecond each with `--until-drop`.

## How it works
A number's lowest h bits decide all of its steps up to the h-th halving, and those steps amount to one multiplication and one addition. So the program can take many steps at once. This page and the code use these words for its moves:

| Word | What it means |
|-|-|
| hop | A hop is a few dozen steps at most, which are looked up in tables and applied in one multiply-and-add pass over the number. |
| jump | A jump is any number of steps that are taken at once. A short one is made of hops, and a long one of shorter jumps. |
| streak | A streak is a run of zeros at the number's low end, or of ones under 3n+1. Its steps are all alike, so it's jumped with no tables. |
| glide | A glide is a quicker jump for a flight that's falling. On its way it works out only the bits that decide the next steps. |
| summit | A summit is the highest number that an odd step leads to within a stretch of the flight. No other number that the stretch leads to can be the peak. |
| leg | A leg is the stretch ahead that the next jump may cover. |
| stroll | A stroll is a run of single steps, which are the quicker way below 2^512. |

- src/syntax.stet reads the start's formula, and src/formula.stet works it out.
- src/flight.stet decides how a flight ends, and src/cycle.stet when a cycle is noticed. src/word.stet follows a flight that fits a machine word. src/pilot.stet moves any other, by a stroll (src/stroll.stet) or along a leg (src/leg.stet).
- src/lookup.stet has the steps for every value of the low 12 bits, or fewer for a multiplier above 5. It joins those entries into a hop, which src/reel.stet applies.
- src/jump.stet makes the jumps, with src/glide.stet and src/streak.stet, in a time that grows little faster than the number's length. A long jump has a standard count of odd steps (src/ladder.stet). So its factor is known ahead, and other cores multiply the high words while the low ones are followed.
- src/trail.stet and src/profile.stet bound how high a jump would climb. If it might hide the peak, src/climb.stet stops it short, and the pilot takes a single step onto the summit.
- Those heights are logarithms with 112 binary places (src/height.stet), so a flight still jumps when its summits nearly tie. A start that's built to repeat a near tie for 4 million steps takes about half a second. Only a pattern with millions of odd steps in each turn, under a multiplier chosen for it, could tie more closely than that tells, and it would cost a stop for each turn.
- src/ground.stet watches for a drop. None can come while multiplier^(odd steps) is at least 2^(halvings), so a jump is cut short just before that fails. A single step follows, and only a comparison of whole numbers declares a drop.
- src/product.stet multiplies by Fourier transforms in floating point. src/numerals.stet reads decimal with it, and src/digits.stet writes it.
- src/survey.stet follows a survey's flights, which share only the tables. Its rows share the formula's fixed parts, and a few powers of 10 in src/abridged.stet. src/records.stet judges each flight, src/tally.stet counts it, and src/report.stet words the table.

These times are from four cores of a 2.7 GHz Xeon with AVX-512. One core takes about three times as long, and AVX2 about 1.7 times.

| Flight | Steps | Time | Memory |
|-|-|-|-|
| 2^20996011-1 | 282,515,044 | 0.22 s | 70 MB |
| 3^20000000+2 | 229,180,141 | 0.23 s | 71 MB |
| 6 million random digits | 144 million | 0.17 s | 44 MB |
| The same, with `--full` | 144 million | 0.23 s | 53 MB |
| 7 under 5n+1 | 200,000,000 | 0.33 s | 40 MB |
| 2^136279841-1 | 1,833,585,702 | 2.4 s | 340 MB |

## The checks, proofs and tests in full
`stet prove --thorough` checks the proofs, and `stet test --thorough --scripts` runs the tests.

### What's checked as it runs
A glide, the Fourier transforms and a hop's pass work in floats, and none of them is proved exact. So their results are checked in whole numbers, modulo the prime 2^56 - 5, as in casting out nines. If a check fails, the program prints no report and exits with 101. The checks add about 5% to the times above.
- **Every jump.** src/audit.stet applies each hop or streak to the remainder of the jump's first number, and the landing has to have the remainder that results. So does a stretch that's only looked at, or is walked again to find its summit or a drop.
- **Every long decimal numeral** that's read or written in full, and a formula's products and powers, unless a shift is all that they need.

The check of a jump is much weaker under the 128 multipliers that are multiples of that prime, of which the least is 72057594037927931. There each odd step wipes out the remainder, so an error before a jump's last odd step can pass unnoticed.

Before any check, a transform's product is worked out again without floats unless every digit is within a quarter of a whole number, and a glide is dropped if a bound on its rounding gets too high. Neither test is proved to catch every error.

That no part of a jump overruns its length is checked on every call too, and so are indexes and overflow wherever they aren't proved.

### What's proved
For every start, multiplier and limit, a flight gives the same figures as taking one step at a time. That has one condition, which is that **no wrong result has passed the checks above**. It's proved that one could only pass if its error were an exact multiple of their prime. About one random error in 7 × 10^16 is, but far more are under the 128 multipliers whose check is weak.
- The last number and the counts of odd and even steps are those of single steps.
- The peak is the flight's largest number, at the step that first reached it.
- The flight passes neither a 1 nor its limit.
- Under `--until-drop`, no number before the last is below the start. The flight is called dropped if the last one is below it, and not otherwise.
- A cycle that's reported is real, no number repeats before it closes, and its entry, length and smallest number are exact.

These have no condition:
- A start that's accepted is above 0.
- Sizing up a tower of powers, such as `10^10^10`, refuses it if any of its powers has 2^48 bits or more, and never if all have 2^47 or fewer. That every tower is sized up before any is worked out is only tested.
- A flight is only said to have reached 1 if its last number is 1. It's only called unfinished if its step count is exactly the limit, and its last number isn't 1.
- A flight is only called dropped under `--until-drop`, and only if its last number is below its start.
- A flight that's judged for records gets one exactly when it reaches 1 or drops, and beats every earlier one that did either, in steps or in peak. The record has a `?` exactly when an earlier flight was unfinished.
- A survey that runs to its end counts each k once. Each outcome that it counted has one line, with the right count and first k, and the counts add up to the size of the range.
- A single step follows the rule exactly. Each table entry, and each hop, has the effect and the counts of its single steps.
- The logarithms that judge a jump's height are within their stated errors, and the one that watches for a drop is never too high. They use no floats.
- The floats that hold a number during a hop stay below 2^50, however they round. The lowest one's size is also checked each time that it's read.

Apart from the two on starts and towers, the proofs begin once the start and the options have been read, and stop before the report is worded. They cover each flight of a survey, but not the code that gives it its start and options and passes its result on. They don't show that a run ends or passes its checks, and they take the claims of std and lib `big` as given.

A flight's claims are on `follow` in src/flight.stet, the single steps are defined in src/model.stet, and the lemmas are in src/proofs/.

### What's only tested
- That the long arithmetic is right, so that the checks pass. It's compared with lib `big`'s, and the glide's error bound with exact fractions.
- That a cycle of numbers below 2^64, as every known one is, is noticed on the step that closes it. The proofs would allow its flight to be called unfinished. A cycle with a larger number is only noticed when the flight stops on the same number twice, so the limit could come first. Its figures are still those of its first turn.
- That a survey's row has the figures that its start has alone, with the options that were asked for, and that each flight is judged for records and counted under the right outcome.
- The summary's order, the rows that `--records` keeps, and the exit code.
- Reading the options and the formula, that a hopeless one is refused at once and in little memory, the default limit, and the report's wording and digits.
- Speed: that a flight jumps at all, that it still does when its summits nearly tie or it stays barely above its start on the way to a drop, and that a formula of many parts is read quickly.
- A survey's speed at each size of number and however its formula is written, its memory, and that its rows don't wait.

The tests also compare whole flights with a plain version that takes one step at a time, on generated starts, multipliers and limits, on near ties for the peak, on flights that stay barely above their starts, with and without `--until-drop`, with and without strolls, and with jumps allowed on small numbers too. Others put in wrong bits and wrong products, to see that the checks catch them. The scripts in test/ compare the built program with Python on flights of up to 60,000 bits, on whole surveys and on long formulas, and with known figures on up to 32 million bits and a million starts. Their time limits are for the optimized build, which `stet test --thorough --scripts` makes.
