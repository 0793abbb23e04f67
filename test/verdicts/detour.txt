The shortest solution takes 67 moves

Solving it again without each piece of scenery or food, one at a time:
  rock at row 4, column 2 is unnecessary
  rock at row 4, column 3 is unnecessary, but without it the level takes only 66 moves
  rock at row 5, column 4 is unnecessary, but without it the level takes only 55 moves
  rock at row 5, column 5 is unnecessary
  rock at row 6, column 4 is unnecessary
  rock at row 6, column 5 is unnecessary
  bark at row 6, column 14 is unnecessary, but without it the level takes 68 moves
  bark at row 7, column 14 is unnecessary, but without it the level takes 69 moves
  bark at row 8, column 11 is unnecessary, but without it the level takes 68 moves
  bark at row 9, column 11 is unnecessary
  bark at row 10, column 11 is unnecessary
  rock at row 11, column 1 is unnecessary
  rock at row 11, column 2 is unnecessary
  rock at row 11, column 3 is unnecessary
  rock at row 11, column 4 is unnecessary
  rock at row 11, column 5 is unnecessary
  rock at row 11, column 6 is unnecessary
  rock at row 11, column 7 is unnecessary
  rock at row 11, column 8 is unnecessary
  rock at row 11, column 9 is unnecessary, but without it the level takes 68 moves
  rock at row 11, column 12 is unnecessary
  rock at row 11, column 13 is unnecessary
  rock at row 11, column 14 is unnecessary
  rock at row 11, column 15 is unnecessary, but without it the level takes 69 moves
  rock at row 11, column 16 is unnecessary
  rock at row 11, column 17 is unnecessary
  rock at row 11, column 18 is unnecessary
  rock at row 11, column 19 is unnecessary
  rock at row 12, column 1 is unnecessary
  rock at row 12, column 2 is unnecessary
  rock at row 12, column 3 is unnecessary
  rock at row 12, column 4 is unnecessary
  rock at row 12, column 5 is unnecessary
  rock at row 12, column 6 is unnecessary
  rock at row 12, column 7 is unnecessary
  rock at row 12, column 8 is unnecessary
  rock at row 12, column 9 is unnecessary
  rock at row 12, column 12 is unnecessary
  rock at row 12, column 13 is unnecessary
  rock at row 12, column 14 is unnecessary
  rock at row 12, column 15 is unnecessary
  rock at row 12, column 16 is unnecessary
  rock at row 12, column 17 is unnecessary
  rock at row 12, column 18 is unnecessary
  rock at row 12, column 19 is unnecessary
Pieces: 5 needed, 45 unnecessary, 0 undecided.

...................
....@..............
...................
.x!................
..*!x#..........*..
...xx.......*!.....
..........%..!.....
..........!........
..........x........
>>A.......x....B<<.
xxxxxxxx!..xxx!xxxx
xxxxxxxxx..xxxxxxxx
x unnecessary   ! unnecessary, but changes the number of moves   ? undecided
