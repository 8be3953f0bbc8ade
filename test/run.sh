#!/bin/sh
# Runs the built program, $PROGRAM, in an empty folder.
set -eu

expect_text() {
  grep -qF -- "$2" "$1" || { echo "expected '$2' in $1, but got: $(tail -n 20 "$1")"; exit 1; }
}

# Takes the words that the refusal should have, and then the program's arguments.
expect_refusal() {
  words=$1
  shift
  status=0
  "$PROGRAM" "$@" 2> refusal || status=$?
  test "$status" -eq 1 || { echo "expected '$*' to exit with 1, but got $status"; exit 1; }
  expect_text refusal "$words"
}

# A month with a dry season, a leak and a closed valve never runs the pump dry.
"$PROGRAM" run month --for 30d --fault dry-season@10d+10d --fault leak@25d \
  --fault closed-valve@5d+12h --fault power-cut@7d+3h > out
expect_text out 'ran dry for   0 s'
test "$(wc -c < month/record)" -le 1024

"$PROGRAM" show month > out
expect_text out 'check valve   leaking'
expect_text out 'the tank is full'
expect_text out 'the water is low'
expect_text out 'a valve is closed'

# A clear forgets that month, and makes no folder where there's none.
"$PROGRAM" clear month > out
"$PROGRAM" show month > out
expect_text out 'about 0 L'
expect_text out 'no leak seen'
test "$(grep -c stopped out)" -eq 0
expect_refusal 'no record' clear nowhere
test ! -e nowhere

# Seven runs of three minutes get only six starts between them.
for _ in 1 2 3 4 5 6 7; do "$PROGRAM" run short --for 3m; done > out
test "$(grep -c '  started$' out)" -eq 6
expect_text out '6 starts in the last hour'

"$PROGRAM" run --help > out
expect_text out usage

# Lowering the pump gives a village with a low water table its water, even with a light motor.
"$PROGRAM" setup deep --pump-depth 70 --margin 3 --starts 20 --backspin 1m > out
"$PROGRAM" run deep --for 7d --quiet --water-table 55 --demand 40000 --load 85 > out
expect_text out 'rests at      67 m'
expect_text out 'ran dry for   0 s'
test "$(sed -n 's/^  delivered *\(.*\) L$/\1/p' out | tr -d ,)" -gt 100000
test "$(grep -c 'a valve is closed' out)" -eq 0

# A setup or a clear is refused while a run is using the folder.
"$PROGRAM" run used --for 3650d --quiet > out &
running=$!
trap 'kill "$running"' EXIT
while [ ! -e used/record ]; do sleep 0.1; done
expect_refusal busy setup used --starts 3
test ! -e used/settings
expect_refusal busy clear used
