#!/bin/sh
# Simulates a month with the built program, $PROGRAM, and replays every history that it prints.
# Then checks its default options, its longest history and its exit codes.
set -e

fail() {
  echo "$1" >&2
  exit 1
}

"$PROGRAM" simulate --days 30 > report
[ "$(grep -c '^  old pump  ' report)" = 30 ] || fail "expected a chart for each day"

# Each disagreement that a timeline marks is listed once, under a headline that says the same.
awk -F '  +' '/^  [0-9].*#/ { print $5, "Old " $3 ". New " $4 "." }' report | sort > marked
awk '/^Old / { headline = $0 } /^  #/ { print $1, headline }' report | sort > listed
[ -s marked ] || fail "expected a disagreement in a month"
diff marked listed

awk '/^Old / { close(name); name = "history." ++n; print "# " $0 > name }
     n && /^      / { print > name }' report
for history in history.*; do
  # The last line of the replayed timeline has to be the disagreement in the history's headline.
  "$PROGRAM" replay < "$history" > replayed
  ending=$(awk -F '  +' '/^  [0-9]/ { last = "# Old " $3 ". New " $4 "." } END { print last }' replayed)
  [ "$ending" = "$(head -n 1 "$history")" ] || fail "$(cat "$history") ended with: $ending"
done

"$PROGRAM" simulate > default
"$PROGRAM" simulate --days 3 --seed 1 | diff default -

echo 'wait 3660d' | "$PROGRAM" replay > longest
[ "$(grep -c '^Day ' longest)" = 3660 ] || fail "expected all of the longest history"

# Takes the exit code and the message that a replay of standard input should end with.
expect_failure() {
  code=0
  "$PROGRAM" replay 2> error || code=$?
  [ "$code" = "$1" ] && grep -q "$2" error || fail "expected $1 and '$2', but got $code: $(cat error)"
}

printf 'roof \377\n' | expect_failure 1 'line 1: expected a step'
yes 'wait 300000000h' | head -n 8600000 | expect_failure 1 'line 1: .* limit of 3660 days'
expect_failure 2 'standard input' < .
if [ -c /dev/full ]; then
  echo 'wait 1s' | expect_failure 3 'the output is incomplete' > /dev/full
fi
