# Notes

## Open questions about the spec
- **What does it mean to skip a new peak?** On a climb nearly every odd step sets a record, which the next one beats, so stopping at each would leave 2^n - 1 and 5n+1 with no jumps at all. We take the rule to be about records that could turn out to be the flight's peak. A jump may pass a number only if that's certainly no higher than the peak so far, or certainly lower than a later one. Jumps stop just before the last number of such a chain, which is then reached by a single step.
- **What's the limit?** The spec doesn't say. Here it's a number of steps, and nothing else is limited but by memory.
- **Is 1 the finish for every multiplier?** We say that it is, though under 5n+1 it lies on a cycle of seven steps.
- **Should the 128 multipliers that are multiples of 2^56 - 5 be accepted?** They are, as the spec allows any odd one. But the check of a jump is nearly blind under them, as README.md says. The other choices are to refuse them, or to check them with a second prime.
- **May a numeral be wrapped over several lines?** Files of large primes often are. We refuse one, since it could as well be a list of starts. `tr -d '\r\n'` joins it.

## Rules that must always hold
1. My step counts are the ones that I'd get by taking one step at a time.
2. My peak is the largest number of the flight, at the step that first reached it, as if I'd taken one step at a time.
3. No jump carries me past the finish, the limit or a number that could be the peak.
4. If I'm told of a cycle, it's real, and its length, first step and smallest number are exact.
5. A run that hits its limit stops on exactly that step, and is called unfinished. I'm never told that it diverges.
6. The number that's followed is the one that I wrote, and every digit that I'm shown is right.

## Other rules
- A flight that reaches 1, or closes a cycle, on the last step that's allowed isn't unfinished.
- A cycle whose numbers are all below 2^64, as every known one's are, is noticed on the step that closes it. Any other is noticed when the flight stops on the same number twice, so the limit could come first. Its figures are still those of its first turn.
