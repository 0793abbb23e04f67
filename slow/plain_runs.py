#!/usr/bin/env python3
# Runs the built program, $PROGRAM, with no --max-states, on drawn levels that fill memory in each
# way that it can. None may take 8 GB, and those that fit in 4 GB have to be decided.
import pathlib
import sys

sys.path.insert(0, str(pathlib.Path(__file__).parent.parent / "test"))
from program import GAVE_UP, UNSOLVABLE, check_plain_run
from scattering import Dice, floor_over_a_leaf


# The leaf is out of reach. The store is sealed food, in rows, which makes each state longer.
def draw_level(seed, width, height, bark, food, lengths, store=0):
    dice = Dice(seed)
    rows = [["."] * width for _ in range(height - 2)]
    for symbol, count in [("%", bark), ("*", food)]:
        dice.scatter(rows, symbol, count, width - 1, height - 2)
    bodies = ">" * (lengths[0] - 1) + "A." + ">" * (lengths[1] - 1) + "B"
    rows[-1][: len(bodies)] = bodies
    rows += floor_over_a_leaf(width)
    return with_store(["".join(row) for row in rows], store)


def with_store(rows, store):
    width = len(rows[0])
    return "\n".join(["*" * width] * store + ["#" * width] * min(store, 1) + rows)


# A needs each rock of its floor. Without one, B is left to wander among the food.
def draw_bridge(store):
    pantry = ["........#" + (".*" * 28)[row % 2 :][:55] for row in range(4)]
    return with_store(pantry + ["A......@#" + ">>>>>>>>B@".ljust(55, "."), "#" * 64], store)


# They go down a long tunnel. Without the one rock that isn't kept, they could get into a larder,
# whose own leaf looks nearer but is out of reach.
def draw_tunnel():
    larder = ["." * 15 + "@"] + ["." * 16] * 33 + ["..*..*..*..*..*.", ".*..*..*..*..*.."] * 2
    rows = [row + "#" * 84 for row in larder]
    rows += [".*.*.*.*.*.*.*.*#" + "AB".ljust(82, ".") + "@", "#" * 100]
    return "\n".join(rows + ["keep 1-38 1-100", "keep 39 1-16", "keep 40 1-100"])


# Width, height, bark, food, lengths and store.
TOO_LARGE = {
    "states of one word": (32, 10, 8, 0, (14, 5)),
    "waiting states of many costs": (32, 128, 600, 4, (14, 6)),
    "states of a few words": (64, 11, 12, 8, (6, 5), 1),
    "states of dozens of words": (64, 11, 12, 8, (6, 5), 10),
    "the longest states": (64, 11, 12, 8, (6, 5), 52),
    "a sweep of many small phases": (80, 6, 0, 64, (2, 2)),
    "a sweep of many meals": (40, 8, 8, 24, (3, 3)),
    "a sweep of many pairs": (64, 64, 130, 2, (5, 4)),
    "a sweep of many poses": (64, 64, 450, 3, (8, 1)),
}

# These counts are from before there was a limit, when each level took from 3 to 4 GB.
LARGE = {
    "many stored states": ((24, 7, 0, 0, (14, 1)), "148,917,637"),
    "long stored states": ((64, 4, 0, 0, (5, 3), 38), "1,361,117"),
    "one large phase": ((64, 64, 215, 0, (8, 1)), "568,300,220"),
}

for name, (kind, states) in LARGE.items():
    check_plain_run(name, draw_level(0, *kind), UNSOLVABLE, f"No solution ({states} states searched).")

for seed, (name, kind) in enumerate(TOO_LARGE.items()):
    check_plain_run(name, draw_level(seed, *kind), GAVE_UP, "Undecided: gave up after ")

for store in [3, 56]:
    check_plain_run("pieces side by side", draw_bridge(store), GAVE_UP, " 6 undecided.")

check_plain_run("trimming", draw_tunnel(), GAVE_UP, draw_tunnel(), options=["--trim"])

# Where it gives up doesn't depend on the number of cores.
drawing = draw_level(0, *TOO_LARGE["a sweep of many meals"])
outputs = {check_plain_run(f"STET_CORES={n}", drawing, GAVE_UP, "Undecided", n) for n in [1, 3, 4]}
if len(outputs) > 1:
    sys.exit(f"{drawing}\ngave up at different points")
