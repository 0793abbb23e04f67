#!/usr/bin/env python3
# Trims the sample levels and the largest inputs with the built program, $PROGRAM.
import os
import subprocess
import sys

from measuring import LEVELS


def run(text, *options):
    return subprocess.run([os.environ["PROGRAM"], *options], input=text, capture_output=True)


# Returns the number of moves, and the drawing of where the caterpillars start, with no pieces. The
# limit is several times the states that these levels' solutions take.
def moves_and_start(text):
    done = run(text, "--solve-only", "--frames", "--max-states", "2000000")
    if done.returncode != 0:
        return None
    start = done.stdout.split(b"\nStart\n")[1].split(b"\n\n")[0]
    return done.stdout.split(b" (")[0], start.translate(bytes.maketrans(b"#%*", b"..."))


# Trims as a designer would, by changing the text and solving it afresh, for any number of moves.
def trim_by_hand(text):
    original, before = moves_and_start(text), None
    while text != before:
        before = text
        for at, symbol in enumerate(before):
            draft = text[:at] + b"." + text[at + 1 :]
            if symbol in b"#%*" and moves_and_start(draft) == original:
                text = draft
    return text


def check(name, text, expected, counts):
    done = run(text, "--trim")
    if done.returncode != 0 or done.stdout != expected or counts.encode() not in done.stderr:
        sys.exit(f"{name} exited with {done.returncode}: {done.stdout[:5000]} {done.stderr[-500:]}")


for name in ["trunk", "orchard", "ledges", "canopy", "crossing"]:
    level = (LEVELS / f"{name}.txt").read_bytes()
    trimmed = trim_by_hand(level)
    check(name, level, trimmed, " 0 kept, 0 undecided.")
    check(f"{name}, trimmed", trimmed, trimmed, "Pieces: 0 taken away")

# The simulated machine's output is text, so it can't show bytes that aren't UTF-8.
opening = b"\xef\xbb\xbf; caf\xe9 \xff\x00#\r\n"
check("odd bytes", opening + b"\tA@B\r\n###", opening + b"\tA@B\r\n#.#", "1 taken away")

# A tunnel in 64 by 64 cells of rock, and a megabyte of keep lines for the top row.
keep_lines = b"keep 1 1-64\n" * 87_000
square = [b"#" * 64] * 62 + [b"#" * 57 + b">A..@B<", b"#" * 64]
bare = [b"#" * 64] + [b"." * 64] * 61 + [b"." * 57 + b">A..@B<", b"." * 58 + b"#.#..#"]
check(
    "the square",
    keep_lines + b"\n".join(square),
    keep_lines + b"\n".join(bare),
    "Pieces: 4022 taken away, 3 left, 64 kept, 0 undecided. It still takes 4 moves.",
)
