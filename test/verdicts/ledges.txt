The shortest solution takes 37 moves

Solving it again without each piece of scenery or food, one at a time:
  bark at row 4, column 11 is unnecessary
  food at row 5, column 5 is unnecessary
  bark at row 5, column 11 is unnecessary
  rock at row 5, column 14 is unnecessary
  rock at row 5, column 15 is unnecessary
  rock at row 6, column 4 is unnecessary
  rock at row 6, column 5 is unnecessary
  rock at row 6, column 6 is unnecessary
  bark at row 6, column 11 is unnecessary
  food at row 7, column 9 is unnecessary
  bark at row 8, column 3 is unnecessary
  food at row 8, column 15 is unnecessary
  bark at row 9, column 3 is unnecessary
  rock at row 9, column 9 is unnecessary
  rock at row 9, column 10 is unnecessary
  food at row 10, column 6 is unnecessary
  rock at row 11, column 1 is unnecessary
  rock at row 11, column 2 is unnecessary
  rock at row 11, column 3 is unnecessary
  rock at row 11, column 4 is unnecessary
  rock at row 11, column 5 is unnecessary
  rock at row 11, column 6 is unnecessary
  rock at row 11, column 9 is unnecessary
  rock at row 11, column 10 is unnecessary
  rock at row 11, column 11 is unnecessary
  rock at row 11, column 12 is unnecessary, but without it the level takes 42 moves
  rock at row 11, column 15 is unnecessary, but without it the level takes 54 moves
  rock at row 11, column 16 is unnecessary
  rock at row 11, column 17 is unnecessary
  rock at row 11, column 18 is unnecessary
Pieces: 0 needed, 30 unnecessary, 0 undecided.

..................
...............@..
..................
..........x.......
....x.....x..xx...
...xxx....x.......
........x.........
..x...........x...
..x.....xx........
>>A..x.......B<<..
xxxxxx..xxx!..!xxx
x unnecessary   ! unnecessary, but changes the number of moves   ? undecided
