; The leaf is out of reach in the largest scene, where one phase of the sweep takes over a gigabyte.
...............................................................@
................................................................
................................................................
...%....%....%....%....%....%....%....%....%....%....%..........
................................................................
................................................................
................................................................
................................................................
...%....%....%....%....%....%....%....%....%....%....%....%.....
................................................................
................................................................
................................................................
................................................................
...%....%....%....%....%....%....%....%....%....%....%....%....%
................................................................
...............%................................................
................................................................
................................................................
...%....%....%....%....%....%....%....%....%....%....%....%....%
................................................................
................................................................
................................................................
................................................................
...%....%....%....%....%....%....%....%....%....%....%....%....%
................................................................
................................................................
................................................................
................................................................
...%....%....%....%....%....%....%....%....%....%....%....%....%
................................................................
..............................%.................................
................................................................
................................................................
...%....%....%....%....%....%....%....%....%....%....%....%....%
................................................................
................................................................
................................................................
................................................................
...%....%....%....%....%....%....%....%....%....%....%....%....%
................................................................
................................................................
................................................................
................................................................
...%....%....%....%....%....%....%....%....%....%....%....%....%
................................................................
.............................................%..................
................................................................
................................................................
...%....%....%....%....%....%....%....%....%....%....%....%....%
................................................................
................................................................
................................................................
................................................................
...%....%....%....%....%....%....%....%....%....%....%....%....%
................................................................
................................................................
................................................................
................................................................
...%....%....%....%....%....%....%....%....%....%....%....%....%
................................................................
................................................................
................................................................
>>>>>>A.B.......................................................
################################################################
