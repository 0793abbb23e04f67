#!/bin/sh
set -e
# Runs the built program, $PROGRAM, on the small example levels.
levels=$(dirname "$0")/../levels

"$PROGRAM" "$levels/trunk.txt" > out
grep -q '^The shortest solution takes 28 moves' out
grep -q '^  food at row 2, column 10 is unnecessary$' out
grep -q '^Pieces: 3 needed, 5 unnecessary, 0 undecided.$' out

"$PROGRAM" < "$levels/orchard.txt" > out
grep -q '^The shortest solution takes 64 moves' out

# The answer doesn't depend on how many cores there are.
if command -v taskset > /dev/null; then
  first_core=$(taskset -cp $$ | sed 's/.*: //; s/[,-].*//')
  taskset -c "$first_core" "$PROGRAM" "$levels/orchard.txt" > one_core
  diff out one_core
fi
