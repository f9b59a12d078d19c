#!/usr/bin/env python3
# A formula that's bound to be refused is refused at once, and in little memory.
import os
import resource
import subprocess
import sys

# A formula that's being worked out takes over a gigabyte a second, so it's stopped early.
SECONDS = 4
KILOBYTES = 100_000

MALFORMED = "START has to be a whole number, or a formula such as 3*2^1000-1"
STRAY_K = "START has a k, which needs --over"


def expect_refused(arguments, message, **streams):
    command = [os.environ["PROGRAM"], *arguments]
    try:
        run = subprocess.run(command, capture_output=True, text=True, timeout=SECONDS, **streams)
    except subprocess.TimeoutExpired:
        sys.exit(f"{arguments} wasn't refused within {SECONDS} s")
    if (run.returncode, run.stderr) != (2, f"hailstone: {message}\n"):
        sys.exit(f"{arguments} exited with {run.returncode}: {run.stderr}")

    used = resource.getrusage(resource.RUSAGE_CHILDREN).ru_maxrss
    if sys.platform == "linux" and used > KILOBYTES:
        sys.exit(f"{arguments} took {used} KB")


expect_refused(["3^3000000000+x"], MALFORMED)
expect_refused(["3^3000000000+"], MALFORMED)
expect_refused(["3^30000000000+1O"], MALFORMED)
expect_refused(["3^3000000000+k"], STRAY_K)
