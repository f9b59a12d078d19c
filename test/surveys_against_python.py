#!/usr/bin/env python3
# Compares the built program's whole surveys with those that Python works out a step at a time.
import program

HEADER = "k\tstart\toutcome\tsteps\todd\tpeak\tat\trecord\n"


# An outcome is its place in the summary, and then a cycle's smallest number and length.
def plain_flight(start, multiplier, limit, until_drop):
    path, seen = [start], set()
    while path[-1] != 1 and path[-1] not in seen and len(path) <= limit:
        seen.add(path[-1])
        path.append(multiplier * path[-1] + 1 if path[-1] & 1 else path[-1] >> 1)
        if until_drop and path[-1] < start:
            return (1, 0, 0), path

    if path[-1] in seen:
        cycle = path[path.index(path[-1]) : -1]
        return (2, min(cycle), len(cycle)), path
    return (0 if path[-1] == 1 else 3, 0, 0), path


def plain_survey(family, first, last, multiplier, limit, flags):
    def shown(number):
        digits = str(number)
        if len(digits) <= 60 or "--full" in flags:
            return digits
        return f"{digits[:20]}...{digits[-20:]} ({len(digits)} digits)"

    def named(outcome):
        return ["reached 1", "dropped", f"cycle {shown(outcome[1])}", "unfinished", "skipped"][outcome[0]]

    text, rivals, ks = HEADER, [], {}
    for k in range(first, last + 1):
        start = eval(family.replace("^", "**"), {"k": k})
        if start <= 0:
            ks.setdefault((4, 0, 0), []).append(k)
            continue

        outcome, path = plain_flight(start, multiplier, limit, "--until-drop" in flags)
        ks.setdefault(outcome, []).append(k)
        steps, peak, beaten = len(path) - 1, max(path), []
        if outcome[0] <= 1:
            beaten += ["steps"] * all(steps > rival for rival, _ in rivals)
            beaten += ["peak"] * all(peak > rival for _, rival in rivals)
            rivals.append((steps, peak))

        record = ",".join(beaten) + "?" * ((3, 0, 0) in ks) if beaten else "-"
        odd = sum(number & 1 for number in path[:-1])
        fields = [k, shown(start), named(outcome), steps, odd, shown(peak), path.index(peak), record]
        if beaten or "--records" not in flags:
            text += "\t".join(map(str, fields)) + "\n"

    for outcome, found in sorted(ks.items()):
        length = f" ({outcome[2]} steps)" if outcome[0] == 2 else ""
        text += f"# {named(outcome)}{length}: {len(found)}, first at k={found[0]}\n"
    return int((3, 0, 0) in ks), text


TOP = 2**64 - 1
cases = [
    ("k", 0, 3000, 3, 10**6),
    ("k", 0, 3000, 3, 60),
    ("k", 0, 50, 3, 0),
    ("k", 0, 500, 1, 12),
    ("1000-k", 0, 1100, 5, 700),
    ("k", 0, 500, 5, 11),
    ("k", 0, 300, 181, 100),
    ("k", 0, 100, TOP, 300),
    ("k", TOP - 300, TOP, 3, 600),
    ("k", TOP // 3 - 200, TOP // 3 + 200, 3, 10**6),
    ("k*k+200-30*k", 0, 60, 3, 100),
    ("2^k-1", 0, 400, 3, 3000),
    ("13*2^k", 0, 300, 5, 250),
    ("2^400+k*2^200+1", 0, 200, 3, 10**6),  # These starts differ only in digits that aren't shown.
    ("3^6000*0^k+3^k^4", 0, 8, 3, 10**6),
]
for family, first, last, multiplier, limit in cases:
    for flags in [[], ["--records", "--full"], ["--until-drop"], ["--until-drop", "--records", "--full"]]:
        arguments = [family, f"--over={first}..{last}", f"-m{multiplier}", f"-l{limit}", *flags]
        run = program.run(arguments)
        if (run.returncode, run.stdout) != plain_survey(family, first, last, multiplier, limit, flags):
            program.fail(arguments, "the survey differs from Python's")
