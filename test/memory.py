#!/usr/bin/env python3
# Checks the peak resident memory of the built program, $PROGRAM, on tens of millions of states, and
# that --max-states limits it on levels of every size.
import re
import sys
import tempfile

from program import GAVE_UP, LEVELS, MEASURED_CORES, SOLVED, TROUBLE, UNSOLVABLE, run
from scattering import Dice, floor_over_a_leaf

# Each has a pattern for the start of the output, and a limit in MB, which is a little over what was
# measured.
CASES = [
    # A body is too long for the sweep, so the search stores each state, in one word.
    ("coiled", ["--max-states", "25000000"], GAVE_UP, "Undecided: gave up after 25,0..,... states", 800),
    # It stores each in two, and several more are waiting for each that it has searched.
    ("larder", ["--max-states", "20000000"], GAVE_UP, "Undecided: gave up after 20,0..,... states", 2000),
    # The sweep counts the states without storing them.
    ("out_of_reach", [], UNSOLVABLE, r"No solution \(96,545,724 states searched\)", 250),
    # The sweep would find far more states than the limit allows.
    ("forest", ["--max-states", "1000000"], GAVE_UP, "Undecided: gave up after 1,0..,... states", 110),
    # Many pieces are judged side by side.
    ("detour", [], SOLVED, "The shortest solution takes 67 moves", 350),
    # Many searches follow one another.
    ("detour", ["--trim"], SOLVED, "; The solution goes a long way around", 350),
]

# README.md allows about 125 bytes for each state of one or two words.
MAX_STATES, BYTES_PER_STATE = 2_000_000, 140


# The leaf is out of reach. A state takes at most two words.
def draw_level(seed):
    dice = Dice(seed)
    width, height = [(18, 12), (32, 20), (48, 30), (64, 64)][seed % 4]
    rows = [["."] * width for _ in range(height - 2)]
    for symbol, count in [("%", width * height // (8 + dice.below(40))), ("*", dice.below(13))]:
        dice.scatter(rows, symbol, count, width, height - 2)
    bodies = ">" * (3 + dice.below(6)) + "A." + ">" * dice.below(5) + "B"
    rows[-1][: len(bodies)], rows[-1][-3:] = bodies, "..."
    rows += floor_over_a_leaf(width)
    return "\n".join("".join(row) for row in rows)


def was_searched_in_vain(done):
    headlines = {UNSOLVABLE: "No solution (", GAVE_UP: "Undecided: gave up after "}
    return done.exit_code in headlines and done.stdout.startswith(headlines[done.exit_code])


for name, options, expected_code, headline, limit in CASES:
    done = run((LEVELS / f"{name}.txt").read_text(), *options, cores=MEASURED_CORES)
    print(f"{name}: {done.peak_mb} MB")
    if done.exit_code != expected_code or not re.match(headline, done.stdout):
        sys.exit(f"{name} exited with {done.exit_code}, and printed:\n{done.stdout}{done.stderr}")
    if done.peak_mb > limit:
        sys.exit(f"{name} took {done.peak_mb} MB, and may take only {limit}")

# The level's own search takes 90 MB, and has to be freed before a trim makes another as large.
all_but_one = "keep 1-10 1-19\nkeep 11 1-18\nkeep 12 1-19\n"
done = run((LEVELS / "detour.txt").read_text() + all_but_one, "--trim", cores=MEASURED_CORES)
if done.exit_code != SOLVED or done.peak_mb > 150:
    sys.exit(f"trimming one piece exited with {done.exit_code}, and took {done.peak_mb} MB")

# A large file that was named by mistake is refused without being read to its end.
with tempfile.NamedTemporaryFile("w") as mistake:
    for _ in range(1000):
        mistake.write(".\n" * 25_000)
    mistake.flush()
    done = run("", mistake.name, cores=MEASURED_CORES)
if done.exit_code != TROUBLE or done.peak_mb > 40:
    sys.exit(f"a file of 50 MB exited with {done.exit_code}, and took {done.peak_mb} MB")

gave_up = 0
limit = MAX_STATES * BYTES_PER_STATE >> 20
for seed in range(24):
    drawing = draw_level(seed)
    done = run(drawing, "--max-states", str(MAX_STATES), cores=MEASURED_CORES)
    print(f"level {seed}: {done.peak_mb} MB")
    if not was_searched_in_vain(done) or done.peak_mb > limit:
        sys.exit(f"{drawing}\nexited with {done.exit_code}, and took {done.peak_mb} MB of {limit}")
    gave_up += done.exit_code == GAVE_UP

if gave_up < 18:
    sys.exit(f"only {gave_up} levels reached the limit")
