; A small level with a long solution, in which they stand on each other.
............@
.............
.........%...
...*.....%...
.........%...
>A.>B......*.
#####...##.##
