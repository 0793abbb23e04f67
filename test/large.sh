#!/bin/sh
set -e
# Runs the built program, $PROGRAM, on tens of millions of states, and on the largest scenes.
levels=$(dirname "$0")/../levels

"$PROGRAM" --solve-only "$levels/canopy.txt" > out
grep -q '^The shortest solution takes 34 moves (39,080 states searched)' out

"$PROGRAM" "$levels/out_of_reach.txt" > out || [ $? = 1 ]
grep -q '^No solution (96,545,724 states searched)' out

repeat() { printf "%$2s" '' | tr ' ' "$1"; }

# A tunnel in 64 by 64 cells of rock, so that there are over 4,000 pieces to take away.
{
  for _ in $(seq 62); do repeat '#' 64; echo; done
  echo "$(repeat '#' 57)>A..@B<"
  repeat '#' 64; echo
} > square
"$PROGRAM" square > out
grep -q '^The shortest solution takes 4 moves' out
grep -q '^Pieces: 0 needed, 4089 unnecessary, 0 undecided.$' out

# A body that grows until it nearly fills a row of 2,048 cells.
{ echo ">A$(repeat '*' 2044)@B"; repeat '#' 2048; echo; } > long
"$PROGRAM" --solve-only long > out
grep -q '^The shortest solution takes 2,046 moves' out
