; The trunk is out of reach until one of them has eaten.
........@.
.*.......*
......%...
......%...
>A>B......
####......
