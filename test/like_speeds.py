#!/usr/bin/env python3
# Runs that have about the same work to do take about the same time. Each is measured against a
# yardstick on the same machine, in processor time, since other scripts run beside this one.
import decimal
import math
import random
import resource
import sys

import program
import starts

TRIES = 5
rng = random.Random(1)
yardsticks = {}


def seconds(arguments, given=None):
    before = resource.getrusage(resource.RUSAGE_CHILDREN)
    program.run(arguments, given)
    after = resource.getrusage(resource.RUSAGE_CHILDREN)
    return after.ru_utime + after.ru_stime - before.ru_utime - before.ru_stime


# A busy machine can slow either run, so a pair that's out of line is timed again.
def expect_within(times, case, run, yardstick):
    for attempt in range(TRIES):
        if attempt > 0 or yardstick not in yardsticks:
            yardsticks[yardstick] = yardstick()
        ratio = run() / yardsticks[yardstick]
        if ratio <= times:
            return
    sys.exit(f"{case} took {ratio:.1f} times as long as its yardstick, where {times} are allowed")


def seconds_for_neighbours(family):
    return seconds(["-", "--over=1..2000", "--until-drop"], family)


def seconds_beside_a_power_of_two():
    return seconds_for_neighbours("2^3321928+k")


# All of these have about a million digits.
def neighbours_are_as_quick_for_any_number():
    digits = "7" + "".join(rng.choices("0123456789", k=999_999))
    for family in ["3^2095903+k", "10^1000000+k", "10^1000000-k", f"{digits}+k"]:
        expect_within(2, family[-40:], lambda: seconds_for_neighbours(family), seconds_beside_a_power_of_two)


# Round numbers are among these, since the digits that a row shows are hardest to settle there.
def neighbours_are_as_quick_however_written():
    def long_part():
        return rng.choice([
            "10^1000000", "5^1000000*2^1000000", "100^500000", "1" + "0" * 1_000_000, "9" * 1_000_000,
            "7^1183294", "3^1000000*11^502090", "10^1000001-10^1000000", f"0x{rng.getrandbits(3321928):x}",
        ])

    for _ in range(8):
        shape = rng.choice(["{}+k", "k+{}", "{}+3*k-9", "k*k+{}+1", "k*{}+k", "{}*k^2+k", "{}+k^k^0"])
        family = shape.format(long_part())
        case = f"{family[:30]}…{family[-30:]}"
        expect_within(3, case, lambda: seconds_for_neighbours(family), seconds_beside_a_power_of_two)


# These flights all fit a word, and take 131 million steps.
def seconds_for_steps_in_a_word():
    return seconds(["k", "--over=1..1000000", "--records"])


# Each limit lets a step cost about as much as seven or eight that are taken in a word.
def steps_are_cheap_just_above_a_word():
    for times, arguments in [
        (5.8, ["k", "--over=1..100000", "-m5", "-l1000"]),  # 97 million steps
        (0.36, ["2^71+k", "--over=1..10000"]),  # 5.6 million
        (0.8, ["2^200+k", "--over=1..10000"]),  # 15 million
    ]:
        expect_within(times, arguments, lambda: seconds([*arguments, "--records"]), seconds_for_steps_in_a_word)


# Whatever the size, a step costs no more than ten that are taken in a word. Each survey has about
# a fifth as many steps as the yardstick.
def steps_are_cheap_at_any_size():
    for bits in [40, *(rng.randrange(64 << level, 128 << level) for level in range(9))]:
        for multiplier, steps in [(3, 7 * bits), (rng.choice([5, 7, 9]), max(1000, 4 * bits))]:
            arguments = [f"{rng.getrandbits(bits):#x}+k", f"-m{multiplier}", f"-l{steps}", "--records"]
            arguments.append(f"--over=1..{26_000_000 // steps}")
            case = f"a survey of {bits} bits under {multiplier}n+1"
            expect_within(2, case, lambda: seconds(arguments), seconds_for_steps_in_a_word)


# Returns a function that times 4 million steps, which repeat this many odd steps in these halvings.
def timer_of_repeating_flight(multiplier, odd_steps, halvings):
    bits = 4_000_000
    start = hex(starts.repeating(multiplier, odd_steps, halvings, bits))
    return lambda: seconds(["-", f"-m{multiplier}", f"-l{bits}"], start)


# Each summit of this flight is a few parts in 2^64 above the last, which is easy to tell.
seconds_for_distinct_summits = timer_of_repeating_flight(13043817825332782213, 2, 127)


# Each of these turns gains or loses under a part in 2^64.
def known_near_ties_are_quick():
    for tie in [(11243416450733715989, 7, 443), (5176442534403702619, 6, 373), (16434180649130740277, 6, 383)]:
        expect_within(4, tie, timer_of_repeating_flight(*tie), seconds_for_distinct_summits)


# Returns the multiplier and turn that rise the least and that fall the least, for this many odd
# steps. The closest are under multipliers of 63 or 64 bits, and are closer the longer the turn is.
def closest_ties(odd_steps):
    ties = []
    with decimal.localcontext() as exact:
        exact.prec = 50
        for halvings in range(62 * odd_steps, 64 * odd_steps):
            if math.gcd(halvings, odd_steps) == 1:
                root = 2 ** (decimal.Decimal(halvings) / odd_steps)
                for multiplier in [int(root) - 1 | 1, int(root) + 1 | 1]:
                    ties.append((multiplier / root - 1, multiplier, odd_steps, halvings))
    return min(tie for tie in ties if tie[0] > 0)[1:], max(tie for tie in ties if tie[0] < 0)[1:]


def closest_ties_of_any_turn_are_quick():
    for level in range(1, 9):
        for tie in closest_ties(rng.randrange(1 << level, 2 << level)):
            expect_within(4, tie, timer_of_repeating_flight(*tie), seconds_for_distinct_summits)


neighbours_are_as_quick_for_any_number()
neighbours_are_as_quick_however_written()
steps_are_cheap_just_above_a_word()
steps_are_cheap_at_any_size()
known_near_ties_are_quick()
closest_ties_of_any_turn_are_quick()
