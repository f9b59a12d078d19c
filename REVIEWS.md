# Reviews

## 2027-01-08, of ae9da17
I found two bugs, and no wrong count, peak, cycle or digit.

### What I tried
- About 58,000 flights against single steps in Python, with whole reports compared. They had starts of up to about 80,000 bits, multipliers from 1 to 2^64 - 1, starts built to climb, hover or join a cycle, limits on and beside the last step and the peak, `--until-drop` and `--full`. About 10,000 surveys were compared in the same way.
- About 8,600 patterned starts of up to about 6 million bits, looking only for a failed check or a slow run. Some more by hand, of up to 100 million bits, including cycles entered from 30 million bits.
- Malformed formulas, the ends of each option's range, odd standard input, the program piped into itself, and full or closed output.

### Bugs
**1. Some powers of 2^48 bits or more aren't refused, and fill the memory.**
- Input: `hailstone 3^200000000000000`, `hailstone 10^90000000000000`, or `hailstone 3^k --over 200000000000000..200000000000000`.
- Right answer: exit 2 at once, with "has a power that's too large for any memory", and in the survey its k. These powers have 1.13 and 1.06 times 2^48 bits, and README.md says that one of 2^48 bits or more is refused. Its warning about being killed covers only smaller ones.
- What it did: each gave no message, and grew to 8 GB in about 10 s, when I killed it. `2^281474976710655`, which has exactly 2^48 bits, exits with 102 and not 2.

**2. A flight whose summits very nearly tie takes minutes, where a like one takes a second.** The start has to be built for it, so few users will meet this.
- Input: a start that repeats 7 odd steps in every 443 halvings, under the multiplier that src/flight.tests calls `barely_rising`.

      python3 -c "m=11243416450733715989; n=8000000; d=2**443-m**7; c=sum(m**(6-j)<<443*j//7 for j in range(7)); print(hex((c+(-c*pow(2,-n,d)%d<<n))//d%2**n+2**(n+100)))" > start
      hailstone - -m 11243416450733715989 -l 8000000 < start

- Right answer: a report in a second or two. README.md says that the time grows little faster than the number's length, and that a flight still jumps when its summits nearly tie. A start of the same length that repeats 2 odd steps in 127 halvings, under 13043817825332782213, takes 1.1 s.
- What it did: it took 181 s. With `n` and the limit at 1, 2 and 4 million, it took 2, 10 and 50 s, so the time grows faster than the square of the length. `--until-drop` doesn't help. At 60,000 its report matches Python's.
- Others do the same. At 4 million, 6 odd steps in 373 halvings under 5176442534403702619 took 50 s. Summits that fall, with 6 in 383 under 16434180649130740277, took 10 s.

### Known gaps, for the owner to decide
- **The 128 multipliers whose check is weak.** README.md says that an error could pass unnoticed under a multiple of 2^56 - 5, but the report itself gives no warning. Some thousands of the flights above had such a multiplier, and all were right.
- **A survey under `--records` outlives its reader.** `hailstone k --over 319804831..1000000000000 --until-drop --records | (sleep 3; head -1)` ran for 9 s after its reader had gone. NOTES.md allows that, but it keeps a core and a pipeline busy until the next record, and those get rarer.
