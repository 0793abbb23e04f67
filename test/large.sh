#!/bin/sh
set -e
# Runs the built program, $PROGRAM, on the large example levels, and on the largest scenes.
levels=$(dirname "$0")/../levels

"$PROGRAM" --solve-only "$levels/canopy.txt" > out
grep -q '^The shortest solution takes 34 moves (39,080 states searched)' out

# These verdicts came from a breadth-first search for each piece. They leave out the moves and the
# count of states, which depend on how a search breaks ties.
for level in canopy ledges crossing feast detour; do
  "$PROGRAM" "$levels/$level.txt" > "$level.out"
  sed '1s/ (.*//; /^  [AB]:/d' "$level.out" | diff - "$(dirname "$0")/verdicts/$level.txt"
done

# Those don't depend on the number of cores, though.
STET_CORES=1 "$PROGRAM" "$levels/crossing.txt" | diff - crossing.out

repeat() { printf "%$2s" '' | tr ' ' "$1"; }

# A tunnel in 64 by 64 cells of rock, so that there are over 4,000 pieces to take away.
{
  for _ in $(seq 62); do repeat '#' 64; echo; done
  echo "$(repeat '#' 57)>A..@B<"
  repeat '#' 64; echo
} > square
"$PROGRAM" square > out
grep -q '^The shortest solution takes 4 moves' out
grep -q '^Pieces: 0 needed, 4089 unnecessary, 0 undecided.$' out

# A body that grows until it nearly fills a row of 2,048 cells.
{ echo ">A$(repeat '*' 2044)@B"; repeat '#' 2048; echo; } > long
"$PROGRAM" --solve-only long > out
grep -q '^The shortest solution takes 2,046 moves' out
