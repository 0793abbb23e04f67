#!/usr/bin/env python3
# Checks that the built program, $PROGRAM, judges a level's pieces in about the time that it would
# take to solve the level afresh without each. Both are CPU times, so any machine will do.
import os
import resource
import subprocess
import sys

SIDE = 63
SAMPLE_STEP = 20
MOST_TIMES_SLOWER = 3


# Returns the output and the seconds that it took.
def run(drawing, *options):
    before = resource.getrusage(resource.RUSAGE_CHILDREN)
    done = subprocess.run(
        [os.environ["PROGRAM"], *options],
        env={**os.environ, "STET_CORES": "4"},
        input=drawing,
        stdout=subprocess.PIPE,
        text=True,
    )
    after = resource.getrusage(resource.RUSAGE_CHILDREN)
    return done.stdout, after.ru_utime + after.ru_stime - before.ru_utime - before.ru_stime


# One tunnel winds up through the bark, so nearly every piece blocks a shortcut of its own.
rows = [["." if row % 2 else "%"] * SIDE for row in range(SIDE)]
for row in range(2, SIDE - 1, 2):
    rows[row][-1 if row % 4 else 0] = "."
rows[1][:2], rows[-2][0] = "B@", "A"
maze = "\n".join("".join(row) for row in rows)

output, together = run(maze)
if "Pieces: 32 needed, 1954 unnecessary, 0 undecided.\n" not in output:
    sys.exit(f"the maze gave:\n{output}")

sample = [at for at, symbol in enumerate(maze) if symbol == "%"][::SAMPLE_STEP]
afresh = SAMPLE_STEP * sum(run(f"{maze[:at]}.{maze[at + 1:]}", "--solve-only")[1] for at in sample)
print(f"the full check took {together:.1f} s, and solving afresh would take {afresh:.1f} s")
if together > MOST_TIMES_SLOWER * afresh:
    sys.exit("the full check is too slow")
