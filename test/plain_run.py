#!/usr/bin/env python3
# Checks that the built program, $PROGRAM, gives up by itself on a level that would take over 8 GB.
from program import GAVE_UP, LEVELS, check_plain_run

check_plain_run("larder", (LEVELS / "larder.txt").read_text(), GAVE_UP, "Undecided: gave up after ")
