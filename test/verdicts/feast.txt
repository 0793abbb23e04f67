The shortest solution takes 40 moves

Solving it again without each piece of scenery or food, one at a time:
  rock at row 6, column 4 is unnecessary
  rock at row 6, column 5 is unnecessary
  rock at row 6, column 6 is unnecessary
  rock at row 9, column 2 is unnecessary
  rock at row 9, column 3 is unnecessary
  rock at row 9, column 4 is unnecessary
  rock at row 9, column 5 is unnecessary
  bark at row 9, column 7 is unnecessary, but without it the level takes 42 moves
  rock at row 10, column 6 is unnecessary
  bark at row 10, column 7 is unnecessary
  bark at row 10, column 13 is unnecessary
  bark at row 11, column 7 is unnecessary
  bark at row 11, column 13 is unnecessary
  rock at row 13, column 1 is unnecessary
  rock at row 13, column 2 is unnecessary
  rock at row 13, column 3 is unnecessary
  rock at row 13, column 4 is unnecessary
  rock at row 13, column 5 is unnecessary
  rock at row 13, column 6 is unnecessary
  rock at row 13, column 7 is unnecessary
  rock at row 13, column 8 is unnecessary
  rock at row 13, column 9 is unnecessary
  rock at row 13, column 10 is unnecessary
  rock at row 13, column 13 is unnecessary
  rock at row 13, column 14 is unnecessary
  rock at row 13, column 15 is unnecessary
  rock at row 13, column 16 is unnecessary
  rock at row 13, column 17 is unnecessary
  rock at row 13, column 18 is unnecessary
Pieces: 3 needed, 29 unnecessary, 0 undecided.

..................
..................
..........@.......
..................
..................
...xxx............
..................
..................
.xxxx.!..*........
.....xx.....x.*...
......x.....x.....
>>A.>>>B.*........
xxxxxxxxxx..xxxxxx
x unnecessary   ! unnecessary, but changes the number of moves   ? undecided
