The shortest solution takes 34 moves

Solving it again without each piece of scenery or food, one at a time:
  food at row 6, column 5 is unnecessary
  bark at row 6, column 11 is unnecessary, but without it the level takes only 33 moves
  food at row 7, column 10 is unnecessary, but without it the level takes 38 moves
  bark at row 7, column 11 is unnecessary, but without it the level takes only 32 moves
  bark at row 8, column 3 is unnecessary
  bark at row 8, column 11 is unnecessary, but without it the level takes 36 moves
  food at row 8, column 14 is unnecessary, but without it the level takes 40 moves
  bark at row 9, column 3 is unnecessary
  rock at row 9, column 7 is unnecessary
  rock at row 9, column 8 is unnecessary
  food at row 10, column 2 is unnecessary
  bark at row 10, column 3 is unnecessary
  food at row 11, column 9 is unnecessary, but without it the level takes 36 moves
  rock at row 12, column 1 is unnecessary
  rock at row 12, column 2 is unnecessary
  rock at row 12, column 3 is unnecessary
  rock at row 12, column 4 is unnecessary
  rock at row 12, column 5 is unnecessary
  rock at row 12, column 6 is unnecessary, but without it the level takes 36 moves
  rock at row 12, column 9 is unnecessary
  rock at row 12, column 10 is unnecessary
  rock at row 12, column 11 is unnecessary
  rock at row 12, column 12 is unnecessary, but without it the level takes 36 moves
  rock at row 12, column 13 is unnecessary
  rock at row 12, column 14 is unnecessary
  rock at row 12, column 15 is unnecessary
  rock at row 12, column 16 is unnecessary
Pieces: 0 needed, 27 unnecessary, 0 undecided.

................
................
..............@.
................
................
....x.....!.....
.........!!.....
..x.......!..!..
..x...xx........
.xx.............
>>A.....!...B<<.
xxxxx!..xxx!xxxx
x unnecessary   ! unnecessary, but changes the number of moves   ? undecided
