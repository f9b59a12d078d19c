# Notes

## Open questions about the spec
None.

## Rules that must always hold
1. My step counts and my peak are the ones that I'd get by taking one step at a time. The peak is the flight's largest number, at the step that first reached it.
2. No jump carries me past the finish, the limit, or a drop that I asked to stop at. It passes a number only if that's certainly no higher than the peak so far, or certainly lower than a later one.
3. If I'm told of a cycle, it's real, and its length, first step and smallest number are exact.
4. A run that hits its limit stops on exactly that step, and is called unfinished. I'm never told that it diverges.
5. Under `--until-drop`, a drop that I'm shown is the flight's first number below its start, and a flight that's given another outcome hasn't had one.
6. The number that's followed is the one that I wrote, and every digit that I'm shown is right.
7. A malformed formula, or one with a power of 2^48 bits or more, is refused before it can use up my memory.
8. Every row of my survey gives exactly the figures that its start gives alone, whatever came before it, and the summary counts every k exactly once.
9. No record is missed or false, and one that an unfinished flight might take away always has its `?`.
10. My survey's memory doesn't grow with its number of flights.

## Other rules
- A numeral that's wrapped over several lines is refused, since it could as well be a list of starts. `tr -d '\r\n'` joins it.
- A power that's too large is refused even where its value wouldn't matter, as in `0*9^9^81` or `1^9^9^81`. In a survey, one without a k stops it at its first k.
- A slip in a formula, which includes a k without `--over`, is reported ahead of a power that's too large, and before a survey prints anything. Standard input isn't read to its end once it has one.
- A range's ends are digits alone, with no sign or space, and may have leading zeros. `k` is lowercase.
- A survey only learns that its output is closed when it next has a line to write, which under `--records` may be much later.
