#!/usr/bin/env python3
# Runs that have about the same work to do take about the same time. Each is measured against a
# yardstick on the same machine, in processor time, since other scripts run beside this one.
import os
import random
import resource
import subprocess
import sys

TRIES = 5
rng = random.Random(1)


def seconds(arguments, given=""):
    before = resource.getrusage(resource.RUSAGE_CHILDREN)
    command = [os.environ["PROGRAM"], *arguments]
    run = subprocess.run(command, input=given, capture_output=True, text=True, timeout=120)
    after = resource.getrusage(resource.RUSAGE_CHILDREN)
    if run.returncode not in (0, 1):
        sys.exit(f"{arguments} exited with {run.returncode}: {run.stderr}")
    return after.ru_utime + after.ru_stime - before.ru_utime - before.ru_stime


# A busy machine can slow either run, so a pair that's out of line is timed again.
def expect_within(times, case, run, yardstick):
    for _ in range(TRIES):
        ratio = run() / yardstick()
        if ratio <= times:
            return
    sys.exit(f"{case} took {ratio:.1f} times as long as its yardstick, where {times} are allowed")


def neighbours(family):
    return seconds(["-", "--over=1..2000", "--until-drop"], family)


def enormous_numbers():
    digits = "7" + "".join(rng.choices("0123456789", k=999_999))
    for family in ["3^2095903+k", "10^1000000+k", "10^1000000-k", f"{digits}+k"]:
        expect_within(2, family[-40:], lambda: neighbours(family), lambda: neighbours("2^3321928+k"))


enormous_numbers()
