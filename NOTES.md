# Notes

## Open questions about the spec
None.

## Rules that must always hold
1. My step counts are the ones that I'd get by taking one step at a time.
2. My peak is the largest number of the flight, at the step that first reached it, as if I'd taken one step at a time.
3. No jump carries me past the finish, the limit, a drop that I asked to stop at, or a number that could be the peak.
4. If I'm told of a cycle, it's real, and its length, first step and smallest number are exact.
5. A run that hits its limit stops on exactly that step, and is called unfinished. I'm never told that it diverges.
6. The number that's followed is the one that I wrote, and every digit that I'm shown is right.
7. Every row of my survey gives exactly the figures that its start gives alone, whatever came before it.
8. No record is missed or false, and one that an unfinished flight might take away always has its `?`.
9. The summary counts every k exactly once.
10. Under `--until-drop`, a drop that I'm shown is the flight's first number below its start, and a flight that's given another outcome hasn't had one.
11. Without `--until-drop`, no flight ends at a drop, or is slowed by looking for one.
12. A malformed formula, or one with a power of 2^48 bits or more, is refused before it can use up my memory.
13. My survey's memory doesn't grow with its number of flights.

## Other rules
- A jump may pass a number only if that's certainly no higher than the peak so far, or certainly lower than a later one. So on a climb, where nearly every odd step is a new high, only the last is reached by a single step.
- 1 is the finish for every multiplier, though under 5n+1 it lies on a cycle of seven steps.
- A numeral that's wrapped over several lines is refused, since it could as well be a list of starts. `tr -d '\r\n'` joins it.
- A flight that reaches 1, drops or closes a cycle on the last step that's allowed isn't unfinished.
- A cycle whose numbers are all below 2^64, as every known one's are, is noticed on the step that closes it. Any other is noticed when the flight stops on the same number twice, so the limit could come first. Its figures are still those of its first turn.
- Under `--until-drop`, only a start of 1 reaches 1, since any other drops by then. A flight that's bound for a cycle is called dropped if it gets below its start before the cycle closes.
- A power that's too large is refused even where its value wouldn't matter, as in `0*9^9^81` or `1^9^9^81`. In a survey, one without a k stops it at its first k.
- A range's ends are digits alone, with no sign or space, and may have leading zeros. `k` is lowercase.
- A slip in a formula, which includes a k without `--over`, is reported ahead of a power that's too large, and before a survey prints anything. Standard input isn't read to its end once it has one.
- `--full` also applies to a cycle's smallest number, in a row and in the summary.
- A survey only learns that its output is closed when it next has a line to write, which under `--records` may be much later.
