; The shortest solution is found after some 23 million states.
................
................
..............@.
................
................
....*.....%.....
.........*%.....
..%.......%..*..
..%...##........
.*%.............
>>A.....*...B<<.
######..########
