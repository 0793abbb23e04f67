#!/bin/sh
set -e
# Runs the built program, $PROGRAM, in an empty folder.

printf 'AB@\n###\n' > level
"$PROGRAM" level > out
diff level out
