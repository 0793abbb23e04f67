#!/usr/bin/env python3
# Checks that the built program, $PROGRAM, gives up by itself on a level that would take over 8 GB.
from measuring import LEVELS, check_plain_run

check_plain_run("larder", (LEVELS / "larder.txt").read_text(), 3, "Undecided: gave up after ")
