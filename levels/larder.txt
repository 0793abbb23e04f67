; The leaf is out of reach, and there's too much food to finish a search.
...............@
................
................
................
................
................
................
................
................
................
................
................
................
................
................
................
................
................
................
................
................
................
................
................
................
................
................
................
................
................
................
................
................
................
................
..*..*..*..*..*.
.*..*..*..*..*..
..*..*..*..*..*.
>>A.*.*.*.**.B<<
################
