; Two gaps, two trunks and a ledge under the leaf.
..................
...............@..
..................
..........%.......
....*.....%..##...
...###....%.......
........*.........
..%...........*...
..%.....##........
>>A..*.......B<<..
######..####..####
