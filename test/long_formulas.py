#!/usr/bin/env python3
# However a formula's parts are joined, and wherever its long ones are, it's read in a few seconds.
# Each of these would take minutes if every part cost a pass over the whole number.
import random
import re

import program

ARGUMENTS = ["-", "--limit=0"]
PARTS = 400_000
SECONDS = 30
TAIL = 10**20  # An abridged number shows its last 20 digits.


def tail_of(formula):
    total = 0
    for sign, term in re.findall(r"([+-]?)([^+-]+)", formula):
        product = -1 if sign == "-" else 1
        for factor in term.split("*"):
            base, _, exponent = factor.partition("^")
            product = product * pow(int(base), int(exponent or 1), TAIL) % TAIL
        total += product
    return total % TAIL


rng = random.Random(1)
for operators in ["*", "+", "+-", "+-*"]:
    for long_at in [0, rng.randrange(PARTS), PARTS - 1]:
        # No part is a multiple of 2 or 5, so a product's tail depends on all of them.
        parts = [rng.choice(operators) + f"{rng.randrange(10**6)}7" for _ in range(PARTS)]
        parts[long_at] = f"{operators[0]}3^20000000"
        formula = "".join(parts)[1:]
        report = program.run(ARGUMENTS, formula, seconds=SECONDS).stdout
        if f"...{tail_of(formula):020} (" not in report:
            case = f"a formula of {operators} whose part {long_at} is long"
            program.fail(ARGUMENTS, f"{case} has the wrong value: {report}")

# A factorial has to be written out as a product. Its digits are from GMP.
report = program.run(ARGUMENTS, "*".join(map(str, range(1, 1_000_001))) + "\n", seconds=SECONDS).stdout
if "start:   82639316883312400623...00000000000000000000 (5565709 digits)" not in report.splitlines():
    program.fail(ARGUMENTS, f"the factorial of a million has the wrong value: {report}")
