#!/usr/bin/env python3
# Checks that the built program, $PROGRAM, judges a level's pieces in about the time that it would
# take to solve the level afresh without each. Both are CPU times, so any machine will do.
import sys

from program import MEASURED_CORES, run

SIDE = 63
SAMPLE_STEP = 20
MOST_TIMES_SLOWER = 3

# One tunnel winds up through the bark, so nearly every piece blocks a shortcut of its own.
rows = [["." if row % 2 else "%"] * SIDE for row in range(SIDE)]
for row in range(2, SIDE - 1, 2):
    rows[row][-1 if row % 4 else 0] = "."
rows[1][:2], rows[-2][0] = "B@", "A"
maze = "\n".join("".join(row) for row in rows)

check = run(maze, cores=MEASURED_CORES)
if "Pieces: 32 needed, 1954 unnecessary, 0 undecided.\n" not in check.stdout:
    sys.exit(f"the maze gave:\n{check.stdout}{check.stderr}")

sample = [at for at, symbol in enumerate(maze) if symbol == "%"][::SAMPLE_STEP]
solves = [run(f"{maze[:at]}.{maze[at + 1:]}", "--solve-only", cores=MEASURED_CORES) for at in sample]
together, afresh = check.cpu_seconds, SAMPLE_STEP * sum(solve.cpu_seconds for solve in solves)
print(f"the full check took {together:.1f} s, and solving afresh would take {afresh:.1f} s")
if together > MOST_TIMES_SLOWER * afresh:
    sys.exit("the full check is too slow")
