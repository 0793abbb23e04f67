; The leaf is walled off, and A is too long for the sweep, so each state is stored. Use --max-states.
......#@
......##
..>>B...
v<<<<<..
v.......
>>>>>>A.
########
