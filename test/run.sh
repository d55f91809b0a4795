#!/bin/sh
# Simulates a month with the built program, $PROGRAM, and replays every history that it prints.
set -e

fail() {
  echo "$1"
  exit 1
}

"$PROGRAM" simulate --days 30 > report
[ "$(grep -c '^  old pump  ' report)" = 30 ] || fail "expected a chart for each day"

# Each disagreement that a timeline marks is listed once, above a history.
sed -n 's/^  [0-9].*#//p' report > marked
sed -n 's/^  #\([0-9]*\) .*/\1/p' report | sort -n > listed
[ -s marked ] || fail "expected a disagreement in a month"
diff marked listed

awk '/^Old / { close(name); name = "history." ++n; print "# " $0 > name }
     n && /^      / { print > name }' report
for history in history.*; do
  # The last line of the replayed timeline has to be the disagreement in the history's headline.
  "$PROGRAM" replay < "$history" > replayed
  ending=$(awk -F '  +' '/^  [0-9]/ { last = "# Old " $3 ". New " $4 "." } END { print last }' replayed)
  [ "$ending" = "$(head -n 1 "$history")" ] || fail "$(cat "$history") ended with: $ending"
done

code=0
printf 'roof \377\n' | "$PROGRAM" replay 2> error || code=$?
[ "$code" = 1 ] || fail "expected exit code 1 for a bad step, but got $code"
grep -q 'line 1: expected a step' error
