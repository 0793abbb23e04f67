#!/usr/bin/env python3
# Trims and crops the sample levels and the largest inputs with the built program, $PROGRAM.
import sys

from program import LEVELS, SOLVED, run

ALL, AFTER_FIRST, BEFORE_LAST = slice(None), slice(1, None), slice(None, -1)


# Returns the number of moves, and the drawing of where the caterpillars start, with no pieces. The
# limit is several times the states that these levels' solutions take.
def moves_and_start(text):
    done = run(text, "--solve-only", "--frames", "--max-states", "2000000")
    if done.exit_code != SOLVED:
        return None
    start = done.stdout.split(b"\nStart\n")[1].split(b"\n\n")[0]
    return done.stdout.split(b" (")[0], start.translate(bytes.maketrans(b"#%*", b"..."))


# Trims as a designer would, by changing the text and solving it afresh, for any number of moves.
def trim_by_hand(text):
    original, before = moves_and_start(text), None
    while text != before:
        before = text
        for at, symbol in enumerate(before):
            draft = text[:at] + b"." + text[at + 1 :]
            if symbol in b"#%*" and moves_and_start(draft) == original:
                text = draft
    return text


# Crops in the same way. A cut has to leave as many moves, and nothing for another trim to take.
def crop_by_hand(text):
    comments = b"".join(line for line in text.splitlines(True) if line.startswith(b";"))
    rows, (moves, _) = text[len(comments) :].split(), moves_and_start(text)
    for down, across in [(AFTER_FIRST, ALL), (BEFORE_LAST, ALL), (ALL, AFTER_FIRST), (ALL, BEFORE_LAST)]:
        while True:
            rest = [row[across] for row in rows[down]]
            draft = b"\n".join(rest)
            if draft.translate(None, b".\n") != b"".join(rows).translate(None, b"."):
                break
            solved = moves_and_start(draft)
            if not solved or solved[0] != moves or run(draft, "--trim").stdout != draft:
                break
            rows = rest
    return comments + b"\n".join(rows) + b"\n"


def check(name, text, expected, counts, *options):
    done = run(text, "--trim", *options)
    if done.exit_code != SOLVED or done.stdout != expected or counts.encode() not in done.stderr:
        sys.exit(f"{name} exited with {done.exit_code}: {done.stdout[:5000]} {done.stderr[-500:]}")


for name in ["trunk", "orchard", "ledges", "canopy", "crossing"]:
    level = (LEVELS / f"{name}.txt").read_bytes()
    trimmed = trim_by_hand(level)
    check(name, level, trimmed, " 0 kept, 0 undecided.")
    check(f"{name}, trimmed", trimmed, trimmed, "Pieces: 0 taken away")
    check(f"{name}, cropped", level, crop_by_hand(trimmed), "moves.\nCropped: top ", "--crop")

# The simulated machine's output is text, so it can't show bytes that aren't UTF-8.
opening = b"\xef\xbb\xbf; caf\xe9 \xff\x00#\r\n"
check("odd bytes", opening + b"\tA@B\r\n###", opening + b"\tA@B\r\n#.#", "1 taken away")
check("odd bytes, cropped", opening + b"....\n.A@B\n.###", opening + b"A@B\n#.#", "top 1", "--crop")

# A tunnel in 64 by 64 cells of rock, and a megabyte of keep lines for the top row.
keep_lines = b"keep 1 1-64\n" * 87_000
square = [b"#" * 64] * 62 + [b"#" * 57 + b">A..@B<", b"#" * 64]
bare = [b"#" * 64] + [b"." * 64] * 61 + [b"." * 57 + b">A..@B<", b"." * 58 + b"#.#..#"]
check(
    "the square",
    keep_lines + b"\n".join(square),
    keep_lines + b"\n".join(bare),
    "Pieces: 4022 taken away, 3 left, 64 kept, 0 undecided. It still takes 4 moves.",
)

# The most rows and the most columns that can be cut, with a megabyte of keep lines to renumber.
check(
    "the shaft",
    b"keep 4094 1\n" * 86_000 + b".\n" * 4092 + b"A\nB\n@\n.\n",
    b"keep 2 1\n" * 86_000 + b"A\nB\n@\n",
    "Cropped: top 4092, bottom 1, left 0, right 0.",
    "--crop",
)
check(
    "the ledge",
    b"keep 1 4093\n" * 86_000 + b"." * 4090 + b"%A@B%.",
    b"keep 1 3\n" * 86_000 + b"%A@B%",
    "Cropped: top 0, bottom 0, left 4090, right 1.",
    "--crop",
)
