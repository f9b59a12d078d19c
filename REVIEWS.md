# Reviews

## 2027-01-08, of ae9da17
I found two bugs, and no wrong count, peak, cycle or digit.

### What I tried
- About 58,000 flights against single steps in Python, with whole reports compared. They had starts of up to about 80,000 bits, multipliers from 1 to 2^64 - 1, starts built to climb, hover or join a cycle, limits on and beside the last step and the peak, `--until-drop` and `--full`. About 10,000 surveys were compared in the same way.
- About 8,600 patterned starts of up to about 6 million bits, looking only for a failed check or a slow run. Some more by hand, of up to 100 million bits, including cycles entered from 30 million bits.
- Malformed formulas, the ends of each option's range, odd standard input, the program piped into itself, and full or closed output.

### Bugs
**1. Some powers of 2^48 bits or more aren't refused, and fill the memory.**
- Input: `hailstone 3^200000000000000`, `hailstone 10^90000000000000`, or `hailstone 3^k --over 200000000000000..200000000000000`.
- Right answer: exit 2 at once, with "has a power that's too large for any memory", and in the survey its k. These powers have 1.13 and 1.06 times 2^48 bits, and README.md says that one of 2^48 bits or more is refused. Its warning about being killed covers only smaller ones.
- What it did: each gave no message, and grew to 8 GB in about 10 s, when I killed it. `2^281474976710655`, which has exactly 2^48 bits, exits with 102 and not 2.

**2. A flight whose summits very nearly tie takes minutes, where a like one takes a second.** The start has to be built for it, so few users will meet this.
- Input: a start that repeats 7 odd steps in every 443 halvings, under the multiplier that src/flight.tests calls `barely_rising`.

      python3 -c "m=11243416450733715989; n=8000000; d=2**443-m**7; c=sum(m**(6-j)<<443*j//7 for j in range(7)); print(hex((c+(-c*pow(2,-n,d)%d<<n))//d%2**n+2**(n+100)))" > start
      hailstone - -m 11243416450733715989 -l 8000000 < start

- Right answer: a report in a second or two. README.md says that the time grows little faster than the number's length, and that a flight still jumps when its summits nearly tie. A start of the same length that repeats 2 odd steps in 127 halvings, under 13043817825332782213, takes 1.1 s.
- What it did: it took 181 s. With `n` and the limit at 1, 2 and 4 million, it took 2, 10 and 50 s, so the time grows faster than the square of the length. `--until-drop` doesn't help. At 60,000 its report matches Python's.
- Others do the same. At 4 million, 6 odd steps in 373 halvings under 5176442534403702619 took 50 s. Summits that fall, with 6 in 383 under 16434180649130740277, took 10 s.

### Known gaps, for the owner to decide
- **The 128 multipliers whose check is weak.** README.md says that an error could pass unnoticed under a multiple of 2^56 - 5, but the report itself gives no warning. Some thousands of the flights above had such a multiplier, and all were right.
- **A survey under `--records` outlives its reader.** `hailstone k --over 319804831..1000000000000 --until-drop --records | (sleep 3; head -1)` ran for 9 s after its reader had gone. NOTES.md allows that, but it keeps a core and a pipeline busy until the next record, and those get rarer.

## 2027-01-08, a second look, of 6bd4d37
I found two bugs, both slow surveys, and no wrong count, peak, record or digit. The code hasn't changed since the review above, so its bugs still stand.

### What I tried
- About 1,100 long flights, with whole reports compared against a separate program on GMP. Most starts had 200,000 to 10 million bits, and were built to rise and fall in saw teeth, plateaus and bursts of many lengths. They ran with and without AVX-512, on one core and on four. None was slow.
- About 5,300 patterned numerals against GMP, read and written in full or shortened, most with lengths on and beside those where a numeral is split. Also all 143 million digits of `3^300000000`, the shortened digits of `2^5000000000` and `9^9^9`, and the time to square patterned numbers of 80 million bits.
- About 36,000 formulas with `k`, towers, zeros and odd spacing, against Python. Only their values and skipped starts were compared.
- Signals during a flight or a survey, pipes that don't block, a limit on file size, and limits on memory, which gave 102 or a report.
- The time that `--until-drop` adds to eight long flights, which was none, and the time and memory of long surveys.

### Bugs
The times are from one machine, on which `k --over 1..1000000 --records` takes 1 s, as README.md says. The answers were right as far as I compared them.

**1. A survey whose numbers are a little over 64 bits is about ten times slower than taking single steps.** That's the usual case under 5n+1, with the low limit that README.md advises.
- Input: `hailstone k --over 1..1000000 -m 5 -l 1000 --records`.
- Right answer: the table in well under a minute. SPEC.md has single steps as the slow way, and a plain program that takes every one of them in GMP gives the same rows and totals in 36 s.
- What it did: it took 368 s. For 10,000 of these starts, limits of 200, 500, 1,000 and 100,000 took 0.07, 1.9, 4.3 and 12 s. So the first thousand steps cost over a third as much as a hundred thousand.
- 3n+1 does the same. `2^71+k --over 1..10000 --records` took 2.9 s and `2^200+k` took 5.9 s, where single steps took 0.4 and 0.7 s. README.md's 0.1 ms a flight holds at `2^64+k`, which took 1.4 s.

**2. A survey of an enormous number's neighbours takes minutes or seconds, depending on which number it is and how it's written.**
- Input: `hailstone 10^1000000+k --over 1..20000 --until-drop`.
- Right answer: the table in about 12 s, which is what `2^3321928+k` takes. Those starts are as long, and their flights have the same steps, never more than 171.
- What it did: it took 149 s.
- Over 1..2000 with `--records`, `2^3321928+k` took 1 s, and `10^1000000+k` and `3^2095903+k` took 8 s each. A random number of that length, followed by `+k` on standard input, took 5 s in hexadecimal and 22 s in decimal.

### Known gaps, for the owner to decide
- **A formula that's bound to be refused can fill the memory first.** `10^10^10^10` is a power of far more than 2^48 bits, but it gave no message and passed 8 GB in 5 s, when I killed it. README.md's warning covers that, since the exponent is itself a smaller power. Without `--over`, a slip in typing does likewise: `3^3000000000+k` took 4 s and 5.6 GB before it said that a k needs `--over`.
