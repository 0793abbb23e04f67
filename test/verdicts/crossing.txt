The shortest solution takes 45 moves

Solving it again without each piece of scenery or food, one at a time:
  bark at row 4, column 4 is unnecessary
  rock at row 4, column 5 is unnecessary
  rock at row 4, column 6 is unnecessary
  bark at row 5, column 4 is unnecessary, but without it the level takes 46 moves
  food at row 5, column 7 is unnecessary, but without it the level takes 46 moves
  rock at row 5, column 8 is unnecessary
  rock at row 5, column 9 is unnecessary, but without it the level takes only 42 moves
  rock at row 5, column 10 is unnecessary, but without it the level takes only 40 moves
  bark at row 5, column 11 is unnecessary
  bark at row 6, column 4 is unnecessary
  food at row 6, column 10 is unnecessary, but without it the level takes 48 moves
  bark at row 6, column 11 is unnecessary, but without it the level takes only 39 moves
  bark at row 7, column 11 is unnecessary, but without it the level takes only 41 moves
  bark at row 8, column 11 is unnecessary, but without it the level takes only 43 moves
  rock at row 10, column 1 is unnecessary
  rock at row 10, column 2 is unnecessary
  rock at row 10, column 3 is unnecessary
  rock at row 10, column 4 is unnecessary
  rock at row 10, column 9 is unnecessary, but without it the level takes 67 moves
  rock at row 10, column 10 is unnecessary
  rock at row 10, column 11 is unnecessary
  rock at row 10, column 12 is unnecessary
  rock at row 10, column 13 is unnecessary
  rock at row 10, column 14 is unnecessary
  rock at row 10, column 15 is unnecessary
  rock at row 10, column 16 is unnecessary
  rock at row 10, column 17 is unnecessary
  rock at row 10, column 18 is unnecessary
Pieces: 2 needed, 28 unnecessary, 0 undecided.

..................
.................@
..................
...xxx............
...!..!x!!x.......
...x.....!!....*..
..........!.......
..........!.......
>>A.>>>B..........
xxxx#...!xxxxxxxxx
x unnecessary   ! unnecessary, but changes the number of moves   ? undecided
