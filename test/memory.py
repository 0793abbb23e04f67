#!/usr/bin/env python3
# Checks the peak resident memory of the built program, $PROGRAM, on tens of millions of states, and
# that --max-states limits it on levels of every size.
import random
import sys
import tempfile

from measuring import LEVELS, measure

# Each limit is in MB, and is a little over what was measured, which is in README.md.
CASES = [
    # The search stores each state in one word.
    ("coiled", ["--max-states", "25000000"], 3, "Undecided: gave up after 25,0", 800),
    # It stores each in two, and several more are waiting for each that it has searched.
    ("larder", ["--max-states", "20000000"], 3, "Undecided: gave up after 20,0", 2000),
    # The sweep counts the states without storing them.
    ("out_of_reach", [], 1, "No solution (96,545,724 states searched)", 250),
    # The sweep would find far more states than the limit allows.
    ("forest", ["--max-states", "1000000"], 3, "Undecided: gave up after 1,0", 110),
    # Many pieces are judged side by side.
    ("detour", [], 0, "The shortest solution takes 67 moves", 350),
    # Many searches follow one another.
    ("detour", ["--trim"], 0, "; The solution goes a long way around", 350),
]

# README.md allows about 125 bytes for each state of one or two words.
MAX_STATES, BYTES_PER_STATE = 2_000_000, 140


# The leaf is under the floor, too far from the one hole in it. A state takes at most two words.
def draw_level(seed):
    rng = random.Random(seed)

    def below(n):
        return int(rng.random() * n)  # Only `random` is the same in every version of Python.

    width, height = [(18, 12), (32, 20), (48, 30), (64, 64)][seed % 4]
    rows = [["."] * width for _ in range(height - 2)]
    for symbol, count in [("%", width * height // (8 + below(40))), ("*", below(13))]:
        for _ in range(count):
            rows[below(height - 2)][below(width)] = symbol
    bodies = ">" * (3 + below(6)) + "A." + ">" * below(5) + "B"
    rows[-1][: len(bodies)], rows[-1][-3:] = bodies, "..."
    rows += ["#" * (width - 1) + ".", "@" + "." * (width - 1)]
    return "\n".join("".join(row) for row in rows)


def was_searched_in_vain(exit_code, output):
    headlines = {1: "No solution (", 3: "Undecided: gave up after "}
    return exit_code in headlines and output.startswith(headlines[exit_code])


for name, options, expected_code, headline, limit in CASES:
    exit_code, output, peak = measure((LEVELS / f"{name}.txt").read_text(), options)
    print(f"{name}: {peak} MB")
    if exit_code != expected_code or not output.startswith(headline):
        sys.exit(f"{name} exited with {exit_code}, and printed:\n{output}")
    if peak > limit:
        sys.exit(f"{name} took {peak} MB, and may take only {limit}")

# The level's own search takes 90 MB, and has to be freed before a trim makes another as large.
all_but_one = "keep 1-10 1-19\nkeep 11 1-18\nkeep 12 1-19\n"
exit_code, _, peak = measure((LEVELS / "detour.txt").read_text() + all_but_one, ["--trim"])
if exit_code != 0 or peak > 150:
    sys.exit(f"trimming one piece exited with {exit_code}, and took {peak} MB")

# A large file that was named by mistake is refused without being read to its end.
with tempfile.NamedTemporaryFile("w") as mistake:
    for _ in range(1000):
        mistake.write(".\n" * 25_000)
    mistake.flush()
    exit_code, _, peak = measure("", [mistake.name])
if exit_code != 2 or peak > 40:
    sys.exit(f"a file of 50 MB exited with {exit_code}, and took {peak} MB")

gave_up = 0
limit = MAX_STATES * BYTES_PER_STATE >> 20
for seed in range(24):
    exit_code, output, peak = measure(draw_level(seed), ["--max-states", str(MAX_STATES)])
    print(f"level {seed}: {peak} MB")
    if not was_searched_in_vain(exit_code, output) or peak > limit:
        sys.exit(f"{draw_level(seed)}\nexited with {exit_code}, and took {peak} MB of {limit}")
    gave_up += exit_code == 3

if gave_up < 18:
    sys.exit(f"only {gave_up} levels reached the limit")
