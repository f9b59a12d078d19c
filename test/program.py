# Runs the built program for the Python scripts. A run that takes too long, or exits with the wrong
# code, ends the script with a message that names the command.
import contextlib
import os
import shlex
import signal
import subprocess
import sys

# This only catches a hang. A script that tests how long a run takes gives its own limit.
HANG_SECONDS = 120


def fail(arguments, problem):
    sys.exit(f"hailstone {shlex.join(arguments)}: {problem}")


# Gives the process, so that its output can be read as it comes. It's killed afterward.
@contextlib.contextmanager
def running(arguments, seconds=HANG_SECONDS, stdin=subprocess.PIPE):
    command = [os.environ["PROGRAM"], *arguments]
    pipe = subprocess.PIPE
    with subprocess.Popen(command, stdin=stdin, stdout=pipe, stderr=pipe, text=True) as process:
        signal.signal(signal.SIGALRM, lambda *_: fail(arguments, f"took over {seconds} s"))
        signal.alarm(seconds)
        try:
            yield process
        finally:
            signal.alarm(0)
            process.kill()


# Runs it to its end, with `given` on standard input unless that's another file.
def run(arguments, given=None, exit_codes=(0, 1), seconds=HANG_SECONDS, stdin=subprocess.PIPE):
    with running(arguments, seconds, stdin) as process:
        stdout, stderr = process.communicate(given)
    if process.returncode not in exit_codes:
        fail(arguments, f"exited with {process.returncode}, not one of {exit_codes}: {stderr}")
    return subprocess.CompletedProcess(arguments, process.returncode, stdout, stderr)
