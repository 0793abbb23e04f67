# Reviews

## 2027-01-08, of 94f7843
I found one bug, in `--crop`. I saw no wrong solution, verdict or count, and no panic.

### Bug: `--crop` gives up on a cut that would wall the caterpillars off
The only way over the trunk is through the top row, which is bare air:

    ..................
    ............%.....
    ............%.....
    ............%...@.
    ............%.....
    ....*.......%.....
    .......*...*%..*..
    ..%.........%.....
    ..%...##....%.*...
    .*%.*....*..%.....
    >>A...>>B...%.....
    ##################
    keep 2-12 1-18

Run it with `--trim --crop`.

**The right answer** is the level as it was, with nothing undecided and exit code 0, in about the time of
`--trim` alone, which is under 0.1 s and 13 MB. Row 1 is plainly needed. Cut it by hand, and the program says at
once "No solution: A and B are walled off from every leaf." README.md says that this is "answered at once,
whatever the options", and that `--crop` adds little to a trim's time.

**The program** takes 20 s and 6 GB on four cores, or 53 s on one. It then prints the right level, but says
"row 1 is undecided: the search gave up" and exits with 3. It says the same with `--max-states 1000000`, though
the level is solved in 108,647 states. Without the food at row 10, column 5 it decides, in 11 s and 3.7 GB. Three
levels of this kind with no keep line, whose trims left little or no food, were cropped quickly.

### For the owner to decide
These follow README.md or NOTES.md, but could surprise a designer.
- **`--max-states` can change which pieces a trim takes, with exit code 0 and no warning.** A piece whose search
  gives up waits for a later pass, and by then another may have gone in its place. This came up in 15 of 5,900
  small levels, and each result was a valid trim. Here `--trim` leaves a last row of `@.#..`, while
  `--trim --max-states 20` leaves `@#...`:

      .....
      .....
      .....
      ..v..
      **>B.
      .>v..
      .A<..
      @##..

- **Bare margin can stay with no reason given.** Here `--trim --crop` cuts nothing, although the trimmed level
  takes the same 26 moves without row 1. It stays so that a second trim takes nothing (the open question in NOTES.md).
  With `--max-states 400` a piece is undecided, and then the row is cut. So a lower limit can crop more.

      ......
      ..@###
      #.#>B#
      .A>^**
      >^#...
      ######

- **`--trim level.txt > level.txt` loses the level,** since the shell empties the file first. README.md warns of it,
  but there's no way to trim a file in place.

### What I tried
- I wrote a breadth-first solver from "The puzzle" alone, and compared it with the built program on random levels.
  They had bodies of up to 34 segments, scenes of one row or one column, margins and keep lines. Everything agreed:
  - on 5,900 small solved levels, the moves, every verdict, the trim and the crop. A second crop cut nothing.
    With a small `--max-states`, no verdict was wrong.
  - on about 4,000 levels with no solution, the count of states, which takes A and B as interchangeable. About 150
    of those were large enough for the sweep, with over 200,000 states.
  - on about 460 larger solved levels, the moves, and 1,380 of their verdicts.
- Odd text: byte order marks, CR and form feeds, bytes that aren't UTF-8, UTF-16, a level given twice, odd keep
  numbers, and the edges of the limits on bytes and cells.
- Odd options, a link, a folder, an endless file, a full disk, closed streams, and piping the program into itself.
- Large input: sample levels with 20 cells of margin all round, bodies of 1,000 segments, and 300 pieces of food.
  Very wide and very tall levels that fill memory all gave up at 6.2 GB or less.

## 2027-01-08, a second review, of 07d1d0b
I found no new bug, and saw no wrong answer or panic. The code is as it was, so the bug in `--crop` above is
still open.

### For the owner to decide
- **`--trim` can take 13 minutes on a level whose full check takes 0.3 s.** README.md's table has no trim that
  takes even four times as long as its check. On four cores, this level's check takes 45 MB, and its trim takes
  759 s and 5.2 GB, and exits with 0:

      ................................
      .................%..............
      .................%..............
      .................%..............
      ..%...########...%..............
      ..%......*.......%.......@......
      %.%########*#####%#########*####
      %.%##############%##############
      %.%#########.....%..........####
      %.%..............%....*..*......
      %.%..............%.*........*...
      %*%..............%..............
      %.%..............%.........#####
      %.%..............%....*.........
      %.%.........%....%..............
      %.%.........%....%..............
      %.%.........%....%...........*..
      >>>>A>>>>B..%....%..............
      ###########.###########..#######

  Trimming it with `keep 1-8 1-32`, and then again without that line, takes 25 s and 150 MB in all. That also
  leaves 98 moves and nothing to spare, but other pieces. So I don't call this a bug: README.md asks for reading
  order, and I haven't shown that seconds would do in that order. `--max-states 1000000` ends in 17 s, but with
  22 pieces undecided. Milder cases aren't rare. Of about 1,900 generated levels with ledges and trunks, all
  quickly solved, eight were checked in under 1 s and took 5 to 14 s to trim.
- **`--max-states` can raise the memory that a run takes,** since it lifts the 8 GB limit, as README.md says.
  levels/larder.txt gives up at 6.2 GB with no option, and takes 11 GB with `--max-states 120000000`. `--help`
  offers the option only as a limit, and there's no way to have both limits.

### What I tried
I wrote a breadth-first solver and a player of moves from "The puzzle", and compared them with the built program.
The random levels were tall shafts with long falls, long bodies in narrow shafts, mazes, rooms full of food, and
small rooms set in scenes of around 128, 256, 512, 1,024 and 4,096 cells, with up to 130 pieces of food outside.
Everything agreed:
- on about 1,600 solved levels, the number of moves, every drawing of `--frames`, and 25,000 verdicts. About 450
  of the reports were run again on another number of cores, and were the same byte for byte.
- on about 900 levels with no solution, the count of states. Each was also decided with `--max-states` at
  exactly that count.
- on 1,200 trimmed and cropped levels, the number of moves. A second trim or crop changed nothing.
- on 15 levels of 251 to 611 moves, most of them a detour for food, the moves and a few verdicts each.

I also timed the checks of the levels with ledges and trunks, and the slowest that I ran to its end took 44 s. Two
scenes with too much food to decide gave up at 6 GB or less. This computer has four cores and AVX-512, and I
tried no other.
