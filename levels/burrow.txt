; Quick to check, but it gets far harder as its first pieces go, so a trim takes minutes.
................................
.................%..............
.................%..............
.................%..............
..%...########...%..............
..%......*.......%.......@......
%.%########*#####%#########*####
%.%##############%##############
%.%#########.....%..........####
%.%..............%....*..*......
%.%..............%.*........*...
%*%..............%..............
%.%..............%.........#####
%.%..............%....*.........
%.%.........%....%..............
%.%.........%....%..............
%.%.........%....%...........*..
>>>>A>>>>B..%....%..............
###########.###########..#######
