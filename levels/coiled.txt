; The leaf is too far up the chimney, and A is too long for the sweep, so each state is stored.
@#######
.#######
.#######
.#######
.#######
.#######
.#######
.#######
.#######
.#######
.#######
.#######
.#######
.#######
.#######
.#######
.#######
.#######
.#######
......##
......##
..>>B...
v<<<<<..
v.......
>>>>>>A.
########
