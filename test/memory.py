#!/usr/bin/env python3
# Checks the peak resident memory of the built program, $PROGRAM, on tens of millions of states.
import os
import pathlib
import subprocess
import sys

LEVELS = pathlib.Path(__file__).parent.parent / "levels"

# Each limit is in MB, and is a little over what was measured, which is in README.md.
CASES = [
    # The search stores each state in one word.
    ("coiled", ["--max-states", "25000000"], 3, "Undecided: gave up after 25,0", 850),
    # It stores each in two, and several more are waiting for each that it has searched.
    ("larder", ["--max-states", "20000000"], 3, "Undecided: gave up after 20,0", 2300),
    # The sweep counts the states without storing them.
    ("out_of_reach", [], 1, "No solution (96,545,724 states searched)", 250),
    # The sweep would find far more states than the limit allows.
    ("forest", ["--max-states", "1000000"], 3, "Undecided: gave up after 1,0", 110),
    # Many pieces are judged side by side.
    ("detour", [], 0, "The shortest solution takes 67 moves", 350),
]

for name, options, exit_code, headline, limit in CASES:
    child = subprocess.Popen(
        [os.environ["PROGRAM"], *options, LEVELS / f"{name}.txt"],
        env={**os.environ, "STET_CORES": "4"},  # More cores would hold more searches at once.
        stdout=subprocess.PIPE,
        text=True,
    )
    output = child.stdout.read()
    _, status, usage = os.wait4(child.pid, 0)
    peak = usage.ru_maxrss >> (20 if sys.platform == "darwin" else 10)
    print(f"{name}: {peak} MB")
    if os.waitstatus_to_exitcode(status) != exit_code or not output.startswith(headline):
        sys.exit(f"{name} ended with wait status {status}, and printed:\n{output}")
    if peak > limit:
        sys.exit(f"{name} took {peak} MB, and may take only {limit}")
