#!/usr/bin/env python3
# A long survey is quick, keeps to the same memory, and is of use before it ends.
import sys

import program

ENDLESS = f"1..{2**64 - 1}"


def expect(found, expected):
    if found != expected:
        sys.exit(f"expected {expected!r}, but got {found!r}")


def most_kilobytes(survey):
    with open(f"/proc/{survey.pid}/status") as status:
        return next(int(line.split()[1]) for line in status if line.startswith("VmHWM:"))


# The last records below a million are well known.
def a_million_starts():
    survey = program.run(["k", "--over", "1..1000000"], exit_codes=[0], seconds=60)
    lines = survey.stdout.splitlines(keepends=True)
    expect(len(lines), 1_000_002)
    expect(lines[-1], "# reached 1: 1000000, first at k=1\n")
    rows = [line.split("\t") for line in lines[1:-1] if not line.endswith("-\n")]
    expect([(row[0], row[3]) for row in rows if "steps" in row[7]][-1], ("837799", "524"))
    expect([(row[0], row[5]) for row in rows if "peak" in row[7]][-1], ("704511", "56991483520"))


def memory_and_a_closed_pipe():
    with program.running(["k", "--over", ENDLESS], seconds=60) as survey:
        sizes = []
        for count in [20_000, 1_000_000]:
            for _ in range(count):
                survey.stdout.readline()
            sizes.append(most_kilobytes(survey) if sys.platform == "linux" else 0)
        if sizes[1] > sizes[0] + 2000:
            sys.exit(f"memory grew from {sizes[0]} KB to {sizes[1]} KB")

        survey.stdout.close()
        expect(survey.wait(), 3)


# Under 5n+1 the flight from 7 would go on for days, so a row that waited for it would never come.
def rows_before_a_long_flight():
    arguments = ["k", "--over", "5..9", "--multiplier=5", f"--limit={10**15}"]
    with program.running(arguments, seconds=10) as survey:
        expect([survey.stdout.readline().split("\t")[0] for _ in range(3)], ["k", "5", "6"])
        survey.terminate()
        expect(survey.stdout.read(), "")


# Long flights before a start, or short ones, change nothing in its row.
def enormous_starts():
    family = "3^2000000*0^k+2^k^20+26"
    for row in program.run([family, "--over", "0..2"], seconds=15).stdout.splitlines()[1:-1]:
        k, number, outcome, steps, odd, peak, at, _ = row.split("\t")
        expect(
            program.run([family.replace("k", k)], seconds=15).stdout,
            f"start:   {number}\nrule:    3n+1\noutcome: {outcome}\n"
            f"steps:   {steps} ({odd} odd, {int(steps) - int(odd)} even)\npeak:    {peak} at step {at}\n",
        )
    expect(k, "2")


a_million_starts()
memory_and_a_closed_pipe()
rows_before_a_long_flight()
enormous_starts()
