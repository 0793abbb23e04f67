# Notes

## Open questions about the spec
None.

## What must always hold
1. A caterpillar is always in one piece, and never overlaps itself or anything else.
2. Nothing hangs in the air. Caterpillars that support only each other fall together.
3. A solution that I'm shown works: played move by move, it brings both caterpillars to the leaf.
4. No solution is shorter than the one I'm shown, and I'm told that there's none only if there's none. So a
   search that gives up never leads to "No solution" or to a needed piece, and a caterpillar is called
   walled off only if no moves could bring it to a leaf.
5. Something is called unnecessary only if the level was solved again without it.
6. A search of tens of millions of states fits in an ordinary computer's memory. Without `--max-states`, no
   level takes 8 GB on up to four cores.
7. A trimmed level was itself solved, and its shortest solution takes exactly as many moves as the original's.
8. Trimming changes nothing but pieces that aren't kept, and both caterpillars start where they did.
9. Unless a piece was undecided, trimming the result again takes nothing away.
10. Cropping cuts nothing but air at the edges, and each keep line names the same cells as before. Rules 7
    to 9 hold of the cropped level too.
11. A row or column whose loss would wall off a caterpillar is never cut, and never undecided.

## Other rules
Solving and checking:
- The same level gives the same answer on every run, on any number of cores.
- The count of states searched, the choice among equally short solutions and what fits within
  `--max-states` can change when the search is tuned. The number of moves, the verdicts and the count for
  a level with no solution can't.
- Only a level that has a solution is checked for unnecessary pieces.
- If a piece held up a caterpillar at the start, that one falls before the first move without it.
- A piece is undecided if the search for a shorter solution gives up, even if a known one works without it.
- A two-bit turn is the way that the body goes at that segment: up, down, left or right.

Limits:
- Each search has its own `--max-states`, and a level with N states is always decided within N.
- The 8 GB is 8,000,000,000 bytes of resident memory. What takes 4 GB with no limit is still decided.
- A piece that's judged beside others starts again alone once it counts 1.55 GB or 5 million states. It's still
  decided, but with very long states it can take up to twice as long as with no limit, even if the run fits in 4 GB.
- If there's no room for the sweep, it's dropped, and the search goes on alone for as long as it fits.

Keep lines:
- Any line that starts with `keep`, after its indent, is a keep line. Spaces or tabs separate its three
  words, its numbers are plain digits, and no comment can follow them.
- A bad keep line is refused whatever the options. A mistake in the rows is told first.
- The count of kept pieces has each piece once, even where keep lines overlap.
- After a crop, a number that doesn't change stays as it's written. One that changes loses any leading zeros.

Trimming and cropping:
- `--trim` never looks for a longer solution than the original's, so it can decide a piece that the usual
  check gives up on. A piece whose loss would move a caterpillar's start is left without a search.
- `--crop` visits each side once. Another solution of as many moves will do, so an earlier side can go at the
  cost of a later one. If one side is undecided, the others are still cropped.
- No reason is printed for a row or column that has to stay. Undecided rows and columns are named first, then
  undecided pieces, and then comes the count.
- Rule 11 is judged when a cut is tried, on the level as trimmed and cropped so far. So a row that's undecided
  is still named if a later side's cut leaves it as the only way round, since it might have gone in that one's place.
- If a piece was undecided, rule 9 promises nothing, so no margin is left for its sake.
