; The leaf is walled off, and there's too much food to finish a search. Use --max-states.
..............#@
..............##
................
..*..*..*..*..*.
.*..*..*..*..*..
..*..*..*..*..*.
>>A.*.*.*.**.B<<
################
