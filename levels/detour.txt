; The solution goes a long way around, and takes twice as many moves as it seems to need.
...................
....@..............
...................
.##................
..*###..........*..
...##.......*%.....
..........%..%.....
..........%........
..........%........
>>A.......%....B<<.
#########..########
#########..########
