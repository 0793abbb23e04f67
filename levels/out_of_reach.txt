; The leaf is out of reach, so every state has to be searched.
................@.
..................
..................
..................
..................
..................
..................
........*.........
..%....##.........
.*%...............
>>>A.*......%.B<<*
######..######..##
######..######..##
