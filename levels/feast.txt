; The leaf is so high that they need all the food.
..................
..................
..........@.......
..................
..................
...###............
..................
..................
.####.%..*........
.....#%.....%.*...
......%.....%.....
>>A.>>>B.*........
##########..######
