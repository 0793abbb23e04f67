#!/bin/sh
set -e
# Runs the built program, $PROGRAM, in an empty folder.

printf 'AB@\n###\n' > level
"$PROGRAM" level > out
grep -q 'The shortest solution takes 3 moves' out
