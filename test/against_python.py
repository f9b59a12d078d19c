#!/usr/bin/env python3
# Compares the built program's whole report with one that Python works out a step at a time. The
# starts are long enough for jumps to be split, and shared between cores.
import random
import sys

import program
from starts import hovering, repeating

if hasattr(sys, "set_int_max_str_digits"):
    sys.set_int_max_str_digits(0)


# None of these flights has a cycle.
def plain_report(start, multiplier, limit, until_drop):
    number, steps, odd_steps, peak, peak_step = start, 0, 0, start, 0
    while number != 1 and steps < limit and not (until_drop and number < start):
        odd_steps += number & 1
        number = multiplier * number + 1 if number & 1 else number >> 1
        steps += 1
        if number > peak:
            peak, peak_step = number, steps

    outcome = "reached 1" if number == 1 else f"unfinished, stopped at the step limit\nlast:    {number}"
    if until_drop and number < start:
        outcome = f"dropped below its start\nlast:    {number}"
    return int(outcome.startswith("unfinished")), (
        f"start:   {start}\nrule:    {multiplier}n+1\noutcome: {outcome}\n"
        f"steps:   {steps} ({odd_steps} odd, {steps - odd_steps} even)\n"
        f"peak:    {peak} at step {peak_step}\n"
    )


rng = random.Random(1)
cases = [
    (rng.getrandbits(60_000), 3, 10**9),
    (rng.getrandbits(60_000), 3, 123_457),
    (rng.getrandbits(60_000), 1, 10**9),
    (2**40_000 - 1, 3, 10**9),
    ((2**30_000 - 1) << 17_000, 3, 10**9),
    (hovering(rng, 3, 40_000), 3, 10**9),
    (hovering(rng, 5, 40_000), 5, 60_000),
    (7, 5, 400_000),
    (rng.getrandbits(50_000), 7, 100_001),
    (rng.getrandbits(50_000), 2**64 - 1, 20_000),
    (2**50_000 - 1, 2**63 + 1, 55_000),
    (hovering(rng, 3, 40_000, stays_above=True), 3, 100_000),
    (hovering(rng, 5, 40_000, stays_above=True), 5, 60_000),
    (rng.getrandbits(40_000) << 10_000 | 2**10_000 - 1, 3, 100_000),
    (2**50_000 + 2**10_000 - 1, 1, 1000),
    (repeating(11243416450733715989, 7, 443, 12_000), 11243416450733715989, 12_000),
    (repeating(5176442534403702619, 6, 373, 60_000), 5176442534403702619, 60_000),
    (repeating(16434180649130740277, 6, 383, 60_000), 16434180649130740277, 60_000),
]
for index, (start, multiplier, limit) in enumerate(cases):
    for flags in [[], ["--until-drop"]]:
        arguments = ["-", "--full", f"--multiplier={multiplier}", f"--limit={limit}", *flags]
        run = program.run(arguments, str(start))
        if (run.returncode, run.stdout) != plain_report(start, multiplier, limit, bool(flags)):
            program.fail(arguments, f"the report of case {index} differs from Python's")
