#!/bin/sh
# Runs the built program, $PROGRAM, in an empty folder.
set -eu

"$PROGRAM" run well --for 6h > out
grep -q 'stopped: the tank is full' out
test -s well/record

"$PROGRAM" --help > out
grep -q usage out
