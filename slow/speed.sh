#!/bin/sh
# Checks by the clock that troubled histories replay in less time than a simulated year takes.
# Run it on an idle machine, as `PROGRAM=tmp/main slow/speed.sh`.
set -e

start=$(date +%s)
"$PROGRAM" simulate --days 365 > /dev/null
year=$(($(date +%s) - start))
echo "a simulated year: ${year}s"

# Takes a name, and reads steps with semicolons between them.
expect_quick() {
  start=$(date +%s)
  tr ';' '\n' | timeout "$year" "$PROGRAM" replay > /dev/null || {
    echo "$1: failed, or took longer than a simulated year" >&2
    exit 1
  }
  echo "$1: $(($(date +%s) - start))s"
}

# Takes the first steps, and then others and how often to repeat them.
routine() {
  echo "$1"
  yes "$2" | head -n "$3"
}

press='reset pressed; wait 1s; reset released'
routine 'roof low' 'underground empty; wait 10s; underground not empty; wait 10s' 2160 |
  expect_quick 'a flapping switch'
routine 'roof low; underground line dry; borewell line dry' \
  "$press; wait 10s; power off; wait 1s; power on; wait 8h" 84 | expect_quick 'two dry lines'
routine 'roof low; underground line dry' "$press; wait 24h" 30 | expect_quick 'a daily press'

awk 'BEGIN {
  srand(1)
  print "roof low"
  for (n = 0; n < 120 * 3; n++) {
    cut = 1 + int(rand() * 600)
    before = 1 + int(rand() * (28799 - cut))
    print "wait " before "s; power off; wait " cut "s; power on; wait " 28800 - cut - before "s"
  }
}' | expect_quick 'three cuts a day'
