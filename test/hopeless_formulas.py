#!/usr/bin/env python3
# A formula that's bound to be refused is refused at once, and in little memory.
import decimal
import random
import resource
import subprocess
import sys

import program

# A formula that's being worked out takes over a gigabyte a second, so it's stopped early.
SECONDS = 4
KILOBYTES = 100_000

MALFORMED = "START has to be a whole number, or a formula such as 3*2^1000-1"
STRAY_K = "START has a k, which needs --over"
TOO_LARGE = "START has a power that's too large for any memory"


def expect_refused(arguments, message, **streams):
    run = program.run(arguments, exit_codes=[2], seconds=SECONDS, **streams)
    if run.stderr != f"hailstone: {message}\n":
        program.fail(arguments, f"gave the wrong message: {run.stderr}")

    used = resource.getrusage(resource.RUSAGE_CHILDREN).ru_maxrss
    if sys.platform == "linux" and used > KILOBYTES:
        program.fail(arguments, f"took {used} KB")


expect_refused(["3^3000000000+x"], MALFORMED)
expect_refused(["3^3000000000+"], MALFORMED)
expect_refused(["3^30000000000+1O"], MALFORMED)
expect_refused(["3^3000000000+k"], STRAY_K)
expect_refused(["3^200000000000000"], TOO_LARGE)
expect_refused(["10^90000000000000"], TOO_LARGE)
expect_refused(["10^10^10^10"], TOO_LARGE)
expect_refused(["2^281474976710655"], TOO_LARGE)
expect_refused(["10^10^10+10^10^10^10"], TOO_LARGE)
expect_refused(["k^k^k^k^k", "--over=0..3"], f"at k=3, {TOO_LARGE}")

# Each of these could be worked out, given gigabytes.
ENORMOUS = ["3^30000000000", "10^10^10", "0x2^99999999999", "7 ^ 2^36"]
SMALL = ["0", "1", "27", " 0xff ", "2^64", "0^0", "1^2^100"]
SLIPS = ["", " ", "x", "1O", "0x", "0xg", "1 2", "1.5", "(3)", "2k", "K", "\u0663"]
rng = random.Random(1)


# Returns a formula that has these parts and an enormous one, in any order, among some small ones.
def formula_with(*parts):
    parts = [*parts, rng.choice(ENORMOUS), *rng.choices(SMALL, k=rng.randrange(3))]
    rng.shuffle(parts)
    return "1" + "".join(rng.choice("+-*") + part for part in parts)


# A slip comes first, even in a tower that's also too large.
for _ in range(100):
    tower = rng.choice(["{}", "2^{}", "{}^2", "{}^10^10^10", "{}^9^9^81", "9^9^81+{}"])
    slip = tower.format(rng.choice(SLIPS))
    expect_refused([formula_with(slip)], MALFORMED)
    expect_refused(["-"], MALFORMED, given=formula_with(slip))
    expect_refused([formula_with(slip, "k"), "--over=2..3"], MALFORMED)
    expect_refused([formula_with(tower.format("k"))], STRAY_K)


# Returns the least exponent that gives the base's power 2^48 bits.
def least_hopeless_exponent(base):
    if base & (base - 1) == 0:
        return -((1 - 2**48) // (base.bit_length() - 1))
    return int((2**48 - 1) * decimal.Decimal(2).ln() / decimal.Decimal(base).ln()) + 1


# A hopeless power may be only just so, may have an enormous exponent, or may be one.
for _ in range(100):
    base = rng.choice([rng.randrange(2, 20), 2 ** rng.randrange(2, 200) + rng.randrange(-1, 2)])
    exponent = rng.choice([least_hopeless_exponent(base), rng.choice(ENORMOUS), 10**30])
    tower = rng.choice(["", "0^", "1^", "2^0^", "0*"]) + "{}^" + str(exponent)
    expect_refused([formula_with(tower.format(base))], TOO_LARGE)
    expect_refused([formula_with(tower.format(hex(base)), "k"), "--over=5..6"], f"at k=5, {TOO_LARGE}")
    if base < 2**64:
        family = formula_with(tower.format("k"), "k^10^10")
        expect_refused([family, f"--over={base}..{base}"], f"at k={base}, {TOO_LARGE}")

# Input isn't read to its end, once it can't be a formula.
for line, message in [("y", MALFORMED), ("27", MALFORMED), ("1++", MALFORMED), ("k+", STRAY_K)]:
    with subprocess.Popen(["yes", line], stdout=subprocess.PIPE) as endless:
        expect_refused(["-"], message, stdin=endless.stdout)
