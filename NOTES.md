# Notes

## Open questions about the spec
The spec is a brief, so these were decided here. Each is the owner's to overrule.

- **Must all the food be eaten?** No. Food is only a way to grow, since the spec asks which food a
  level doesn't need.
- **What is one piece of scenery?** One cell of rock or bark. Pieces are taken away one at a time, so
  two that are each unnecessary may not both be spared.
- **Is a wall unnecessary if it only blocks a shortcut?** Yes, since the level can be solved without
  it. The report gives the new length of the shortest solution, so that the designer can tell.
- **Is the count of states searched part of the answer, or the choice among equally short solutions?**
  No. Both depend on how the search works, so they can change when it's tuned, and so can what fits
  within `--max-states`. The number of moves, the verdicts and the count for a level with no solution
  can't.
- **Should `--max-states` also count the states that are waiting?** No, only those that were searched, so
  a level with N states is always decided within N. That makes it a loose limit on memory: with 20 pieces
  of food, 20 million states take about 2 GB and 50 million about 6 GB, and with 60 pieces 20 million
  take 3.5 GB. Those are taken to fit an ordinary computer.
- **Should `--max-states` be shared by the pieces that are judged side by side?** No, each search has
  its own, so a full check takes more memory on more cores. Sharing it would make the check slower.
- **Is a piece unnecessary if a known solution works without it, but the search for a shorter one gives
  up?** It's called undecided, since the report couldn't give the new number of moves. The alternative is
  a fourth verdict, "unnecessary, but it may block a shortcut".
- **Should a level be refused at once if a caterpillar is walled off from every leaf?** No, its states are
  still counted, as for any level with no solution. With much food, that can run out of memory.
- **What is a two-bit turn?** The way that the body goes at that segment: up, down, left or right, and
  not an angle from the segment before.
- **How large may a scene be?** The spec gives no limit, but a bitboard has a fixed size. The largest
  has 4,096 cells, in any shape, and a larger scene is refused.

## What must always hold
1. A caterpillar is always in one piece, and never overlaps itself or anything else.
2. Nothing hangs in the air. Caterpillars that support only each other fall together.
3. A solution that I'm shown works: played move by move, it brings both caterpillars to the leaf.
4. No solution is shorter than the one I'm shown, and I'm told that there's none only if there's none.
5. Something is called unnecessary only if the level was solved again without it.
6. A search of tens of millions of states fits in an ordinary computer's memory.

## Other rules
- The same level gives the same answer on every run, on any number of cores.
- Only a level that has a solution is checked for unnecessary pieces. A leaf is never taken away.
- If a piece held up a caterpillar at the start, that one falls before the first move without it.
