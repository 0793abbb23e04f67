#!/usr/bin/env python3
# Runs the built program, $PROGRAM, on generated levels that are too large for the plain search.
#
# Each is run again beside a walled-off store of food, which changes no move. With that much food
# the program can't use the lanes, the survey or the sweep, so the terrain makes every move, and
# those are proved. The two runs have to give the same verdicts, or count the same states.
import re
import sys

from program import GAVE_UP, SOLVED, UNSOLVABLE, run
from scattering import Dice

WIDTH, HEIGHT = 13, 8
STORE = "#" + "*" * 9  # This is added to each row. The sweep takes at most 64 pieces of food.
STATES_BEFORE_SWEEP = 200_000


def draw_level(seed):
    dice = Dice(seed)
    rows = [["."] * WIDTH for _ in range(HEIGHT - 1)]
    rows.append(["." if 6 < column and dice.below(4) == 0 else "#" for column in range(WIDTH)])
    for symbol, count in [("#", 5), ("%", 2 + dice.below(4)), ("*", 1 + dice.below(5)), ("@", 2)]:
        dice.scatter(rows, symbol, count, WIDTH, 2 if symbol == "@" else HEIGHT - 2)
    rows[-2][:6] = [">A.>>B", "A...B<", ">>AB<<"][dice.below(3)]
    return ["".join(row) for row in rows]


# Moves the leaf to the far end of a row under the floor, where no body is long enough to keep a hold.
def with_leaf_out_of_reach(rows):
    shaft = [".."] * (HEIGHT - 1) + ["#."]
    return [row.replace("@", "#") + end for row, end in zip(rows, shaft)] + ["@" + "." * (WIDTH + 1)]


def answer(rows, options=("--max-states", "2500000")):
    done = run("\n".join(rows), *options)
    return done.exit_code, done.stdout + done.stderr


# Leaves out what depends on how ties are broken, and the store's own pieces.
def findings(exit_code, output):
    if exit_code != SOLVED:
        return exit_code, output
    pieces = re.findall(r"^  (\w+ at row \d+, column (\d+) .*)", output, re.MULTILINE)
    return output.split(" (")[0], [line for line, column in pieces if int(column) <= WIDTH]


# Returns the first run's exit code and output.
def compare(rows):
    exit_code, output = answer(rows)
    if exit_code != GAVE_UP:
        fast = findings(exit_code, output)
        slow = findings(*answer([row + STORE for row in rows]))
        if exit_code not in (SOLVED, UNSOLVABLE) or fast != slow:
            sys.exit("\n".join([*rows, f"gave {fast}", f"but beside the store it gave {slow}"]))

    # The limit can stop the sweep before it has counted the states.
    if exit_code == UNSOLVABLE and answer(rows, options=()) != (exit_code, output):
        sys.exit("\n".join([*rows, "gave another answer with no limit"]))
    return exit_code, output


solved = sum(compare(draw_level(seed))[0] == SOLVED for seed in range(40))

swept = 0
for seed in range(24):
    exit_code, output = compare(with_leaf_out_of_reach(draw_level(seed)))
    swept += exit_code == UNSOLVABLE and int(re.sub(r"\D", "", output)) > STATES_BEFORE_SWEEP

print(f"{solved} levels were solved, and {swept} with no solution were large enough for the sweep")
if solved < 30 or swept < 5:
    sys.exit("too few levels were compared")
