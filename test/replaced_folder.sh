#!/bin/sh
# Replaces a run's folder while the built program, $PROGRAM, is using it.
set -eu

# Runs the given command partway through a run in v, and leaves the run's exit code in `status`. The
# run prints more than a pipe holds, so it can't end before the command has.
during_run() {
  {
    code=0
    "$PROGRAM" run v --for 30d --demand 100000 2> refusal || code=$?
    echo "$code" > status
  } | { read -r _; "$@"; cat > out; }
}

# When a link is pointed at another folder, the run goes on in the first.
"$PROGRAM" run north --for 1m > out
"$PROGRAM" run south --for 6h --water-table 65 > out
cp south/record before
ln -s north v
during_run ln -sfn south v
cmp south/record before
test "$(cat status)" -eq 0
test "$("$PROGRAM" show north | grep pumped)" = "$(grep '^  pumped' out)"

# When the folder is deleted and set up again, the run has nowhere to save, and says so.
start_over() {
  until rm -rf v; do :; done
  "$PROGRAM" setup v --pump-depth 45 > out
  "$PROGRAM" run v --for 1h --water-table 50 > out
  cp v/record before
}

rm v
during_run start_over
cmp v/record before
test "$(cat status)" -eq 1
grep -q v/record refusal
