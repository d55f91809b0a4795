#!/bin/sh
# Runs long trials with the built program, $PROGRAM, and checks what they print.
set -e

fail() {
  echo "$1" >&2
  exit 1
}

# Checks that both columns of the report add up, to the millilitre.
expect_balance() {
  tr -d . < report | awk '
    /^litres (at start|underground|borewell)/ { old += $(NF - 1); new += $NF; rows++ }
    /^litres (served|spilled|at end)/ { old -= $(NF - 1); new -= $NF; rows++ }
    END { exit rows != 6 || old != 0 || new != 0 }' || fail "this doesn't add up: $(head report)"
}

"$PROGRAM" trial --days 365 --seed 1000 > report
[ "$(head -n 1 report)" = 'Simulated days: 365, seed: 1000' ] || fail "expected the days and seed"
expect_balance

starts=$("$PROGRAM" simulate --days 30 --seed 9 | grep -c '^  [0-9:]*  starts')
"$PROGRAM" trial --days 30 --seed 9 > report
grep -q "^starts  *$starts " report || fail "expected the old pump's $starts starts"

# A year's diary, with a reading for every minute.
awk 'BEGIN { for (n = 0; n < 365 * 1440; n++) print "taps " n % 2 * 10000 "\nwait 1m" }' > diary
"$PROGRAM" trial --diary < diary > report
expect_balance
grep -q '^litres wanted  *157680000.000  *157680000.000$' report || fail "expected a year's taps"
[ "$(grep -c '^  day ' report)" = 365 ] || fail "expected a shortage on every day"
