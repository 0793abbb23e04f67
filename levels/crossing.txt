; They cross a gap by the ledges, and help each other up to the leaf.
..................
.................@
..................
...%##............
...%..*###%.......
...%.....*%....*..
..........%.......
..........%.......
>>A.>>>B..........
#####...##########
