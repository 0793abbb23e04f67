; A breadth-first search needs some 23 million states to find the shortest solution.
................
................
..............@.
................
................
....*.....%.....
.........*%.....
..%.......%..*..
..%...##........
.*%.............
>>A.....*...B<<.
######..########
