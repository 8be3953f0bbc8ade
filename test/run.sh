#!/bin/sh
# Runs the built program, $PROGRAM, in an empty folder.
set -eu

"$PROGRAM" --for 6h > out
grep -q 'stopped: the tank is full' out

"$PROGRAM" --help > out
grep -q usage out
