// The whole report that `replay` prints for a history.
import server/scenarios
import ../helpers { flicker, press, underground_fault }
import ../main { expect_output }

fn expect_replay(steps: Str, expected: Str) { expect_output("replay", steps, expected) }

// ---- The report

test "a replay prints both timelines and a reduced history" with scenarios {
  steps = "wait 6h; roof low; wait 10m; power off; wait 1h; power on; wait 20m; roof full; wait 1h"
  expected = """
    Day 1
                old                         new
      00:00:00  off: switches not settled   off: switches not settled
      06:00:07  starts: underground         starts: underground
      06:10:00  stops: no power             stops: no power
      07:10:03  starts: underground         off: resting                    #1
      07:14:57  runs on: underground        starts: underground
      07:30:07  stops: roof full            stops: roof full

    1 disagreement, reduced to 1 history.

    Old starts: underground. New off: resting.
      #1 on day 1 at 07:10:03, for 4m54s
          roof low
          wait 4s
          power off
          wait 1s
          power on
          wait 4s

    """
  expect_replay(steps, expected)
}

test "an empty history has no disagreement" with scenarios {
  expect_replay("", "The controllers never disagree.\n")
}

test "each day of a replay gets its own part, and two disagreements share a history"
    with scenarios {
  fill = "wait 1m; {flicker}; wait 5m; roof full"
  steps = "wait 23h58m; roof low; {fill}; wait 6h; roof not full; {fill}; wait 42h"
  expected = """
    Day 1
                00       03       06       09       12       15       18       21
      no power  .......................................................................x
      old pump  .......................................................................U
      new pump  .......................................................................U
      disagree  .......................................................................!

                old                         new
      00:00:00  off: switches not settled   off: switches not settled
      23:58:07  starts: underground         starts: underground
      23:59:00  stops: no power             stops: no power
      23:59:04  starts: underground         off: resting                    #1

    Day 2
                00       03       06       09       12       15       18       21
      no power  ..................x.....................................................
      old pump  U.................U.....................................................
      new pump  U.................U.....................................................
      disagree  !.................!.....................................................

                old                         new
      00:02:01  runs on: underground        starts: underground
      00:04:08  stops: roof full            stops: roof full
      06:04:08  starts: underground         starts: underground
      06:05:01  stops: no power             stops: no power
      06:05:05  starts: underground         off: resting                    #2
      06:08:02  runs on: underground        starts: underground
      06:10:09  stops: roof full            stops: roof full

    Day 3
                00       03       06       09       12       15       18       21
      no power  ........................................................................
      old pump  ........................................................................
      new pump  ........................................................................
      disagree  ........................................................................

      Neither pump starts or stops.

    Day 4
      Neither pump starts or stops.

    2 disagreements, reduced to 1 history.

    Old starts: underground. New off: resting.
      #1 on day 1 at 23:59:04, for 2m57s
      #2 on day 2 at 06:05:05, for 2m57s
          roof low
          wait 4s
          power off
          wait 1s
          power on
          wait 4s

    """
  expect_replay(steps, expected)
}

// ---- Sources

test "only the replacement leaves the borewell when the underground tank is usable" with scenarios {
  steps = "roof low; underground empty; wait 1m; underground not empty; wait 10m; "
    + "underground empty; borewell empty; wait 5m"
  expected = """
    Day 1
                old                         new
      00:00:00  off: switches not settled   off: switches not settled
      00:00:03  starts: borewell            starts: borewell
      00:01:07  runs on: borewell           stops: underground is usable    #1
      00:04:07  runs on: borewell           starts: underground             #2
      00:11:07  stops: source empty         stops: source empty

    2 disagreements, reduced to 2 histories.

    Old runs on: borewell. New stops: underground is usable.
      #1 on day 1 at 00:01:07, for 3m
          roof low
          underground empty
          wait 4s
          underground not empty
          wait 8s

    Old runs on: borewell. New starts: underground.
      #2 on day 1 at 00:04:07, for 7m
          roof low
          underground empty
          wait 4s
          underground not empty
          wait 3m8s

    """
  expect_replay(steps, expected)
}

// ---- A fill's 40 minutes

test "with the full switch stuck open, cuts don't make a fill overflow the roof" with scenarios {
  steps = "roof low; wait 1m; roof not low; wait 38m; {flicker}; wait 58m; {flicker}; wait 70m"
  expected = """
    Day 1
                old                         new
      00:00:00  off: switches not settled   off: switches not settled
      00:00:03  starts: underground         starts: underground
      00:39:00  stops: no power             stops: no power
      00:58:30  off: no fill in progress    starts: underground             #1
      00:59:33  off: no fill in progress    stops: run limit

    1 disagreement, reduced to 1 history.

    Old off: no fill in progress. New starts: underground.
      #1 on day 1 at 00:58:30, for 1m3s
          roof low
          wait 4s
          power off
          roof not low
          wait 1s
          power on
          wait 3m1s

    """
  expect_replay(steps, expected)
}

test "a roof that's still low gets a new fill, after a rest for the latest run" with scenarios {
  steps = "roof low; wait 39m; {flicker}; wait 30m"
  expected = """
    Day 1
                old                         new
      00:00:00  off: switches not settled   off: switches not settled
      00:00:03  starts: underground         starts: underground
      00:39:00  stops: no power             stops: no power
      00:39:04  starts: underground         off: resting                    #1
      00:41:04  stops: run limit            off: resting
      00:51:04  starts: underground         off: resting                    #2
      00:58:30  runs on: underground        starts: underground
      00:59:33  runs on: underground        stops: run limit                #3
      01:02:33  runs on: underground        starts: underground

    3 disagreements, reduced to 3 histories.

    Old starts: underground. New off: resting.
      #1 on day 1 at 00:39:04, for 2m
          roof low
          wait 4s
          power off
          wait 1s
          power on
          wait 4s

    Old starts: underground. New off: resting.
      #2 on day 1 at 00:51:04, for 7m26s
          roof low
          wait 50m4s

    Old runs on: underground. New stops: run limit.
      #3 on day 1 at 00:59:33, for 3m
          roof low
          wait 38m59s
          power off
          wait 1s
          power on
          wait 20m33s

    """
  expect_replay(steps, expected)
}

test "both sources share a fill's 40 minutes" with scenarios {
  steps = "roof low; wait 1m; roof not low; wait 18m56s; underground empty; wait 55m"
  expected = """
    Day 1
                old                         new
      00:00:00  off: switches not settled   off: switches not settled
      00:00:03  starts: underground         starts: underground
      00:20:03  stops: source empty         stops: source empty
      00:30:03  starts: borewell            starts: borewell
      00:50:03  runs on: borewell           stops: run limit                #1
      01:10:03  stops: run limit            off: no fill in progress

    1 disagreement, reduced to 1 history.

    Old runs on: borewell. New stops: run limit.
      #1 on day 1 at 00:50:03, for 20m
          roof low
          wait 19m56s
          underground empty
          wait 30m8s

    """
  expect_replay(steps, expected)
}

// ---- Dry lines

test "cuts don't keep the replacement pumping a dry line" with scenarios {
  steps = "underground line dry; roof low; wait 23s; {flicker}; wait 200s; {flicker}; wait 200s"
  expected = """
    Day 1
                old                         new
      00:00:00  off: switches not settled   off: switches not settled
      00:00:03  starts: underground         starts: underground
      00:00:23  stops: no power             stops: no power
      00:00:27  starts: underground         off: resting                    #1
      00:00:57  stops: no flow, so a fault  off: resting
      00:03:24  off: resting                starts: underground             #2
      00:03:35  off: resting                stops: no flow, so a fault
      00:03:48  starts: borewell            off: resting                    #3
      00:06:36  runs on: borewell           starts: borewell

    3 disagreements, reduced to 3 histories.

    Old starts: underground. New off: resting.
      #1 on day 1 at 00:00:27, for 30s
          roof low
          wait 4s
          power off
          wait 1s
          power on
          wait 4s

    Old off: resting. New starts: underground.
      #2 on day 1 at 00:03:24, for 11s
          power off
          roof low
          underground line dry
          wait 1s
          power on
          wait 2m1s

    Old starts: borewell. New off: resting.
      #3 on day 1 at 00:03:48, for 2m48s
          roof low
          underground line dry
          wait 34s
          power off
          wait 1s
          power on
          wait 4s

    """
  expect_replay(steps, expected)
}

test "a cut hides the 30th dry second, and a reset leaves the other 29" with scenarios {
  steps = "underground line dry; roof low; wait 33s; {flicker}; wait 1m; {press}; wait 3m"
  expected = """
    Day 1
                old                         new
      00:00:00  off: switches not settled   off: switches not settled
      00:00:03  starts: underground         starts: underground
      00:00:33  stops: no power             stops: no power
      00:00:37  starts: underground         off: resting                    #1
      00:01:07  stops: no flow, so a fault  off: resting
      00:03:34  off: resting                starts: underground             #2
      00:03:35  off: resting                stops: no flow, so a fault

    2 disagreements, reduced to 2 histories.

    Old starts: underground. New off: resting.
      #1 on day 1 at 00:00:37, for 30s
          roof low
          wait 4s
          power off
          wait 1s
          power on
          wait 4s

    Old off: resting. New starts: underground.
      #2 on day 1 at 00:03:34, for 1s
          power off
          roof low
          underground line dry
          wait 1s
          power on
          wait 2m1s

    """
  expect_replay(steps, expected)
}

test "each source keeps its own dry seconds while the other runs" with scenarios {
  both_dry = "underground line dry; borewell line dry"
  steps =
    "{both_dry}; roof low; wait 16s; underground empty; wait 5m; underground not empty; wait 3m"
  expected = """
    Day 1
                old                         new
      00:00:00  off: switches not settled   off: switches not settled
      00:00:03  starts: underground         starts: underground
      00:00:23  stops: source empty         stops: source empty
      00:03:23  off: resting                starts: borewell                #1
      00:03:53  off: resting                stops: no flow, so a fault
      00:06:53  off: resting                starts: underground             #2
      00:07:03  off: resting                stops: no flow, so a fault

    2 disagreements, reduced to 2 histories.

    Old off: resting. New starts: borewell.
      #1 on day 1 at 00:03:23, for 30s
          roof low
          wait 4s
          underground empty
          wait 3m8s

    Old off: resting. New starts: underground.
      #2 on day 1 at 00:06:53, for 10s
          roof low
          underground empty
          borewell line dry
          wait 3m26s
          underground not empty
          wait 8s

    """
  expect_replay(steps, expected)
}

test "a fault outlasts a cut, and a press as the power returns clears it" with scenarios {
  steps = "roof low; borewell empty; {underground_fault}; {flicker}; wait 20m; {flicker}; "
    + "reset pressed; wait 5m"
  expected = """
    Day 1
                old                         new
      00:00:00  off: switches not settled   off: switches not settled
      00:00:03  starts: underground         starts: underground
      00:00:33  stops: no flow, so a fault  stops: no flow, so a fault
      00:21:05  starts: underground         off: waiting for steady power   #1
      00:23:02  runs on: underground        starts: underground

    1 disagreement, reduced to 1 history.

    Old starts: underground. New off: waiting for steady power.
      #1 on day 1 at 00:21:05, for 1m57s
          power off
          roof low
          wait 1s
          power on
          wait 4s

    """
  expect_replay(steps, expected)
}

// ---- Presses

test "a press tops up a roof that isn't low" with scenarios {
  steps = "wait 1m; {press}; wait 10m; roof full; wait 5m"
  expected = """
    Day 1
                old                         new
      00:00:00  off: switches not settled   off: switches not settled
      00:01:00  off: no fill in progress    starts: underground             #1
      00:11:08  off: roof full              stops: roof full

    1 disagreement, reduced to 1 history.

    Old off: no fill in progress. New starts: underground.
      #1 on day 1 at 00:01:00, for 10m8s
          wait 3s
          reset pressed
          wait 1s

    """
  expect_replay(steps, expected)
}

test "a press at a full roof isn't saved for later, though it's held" with scenarios {
  steps =
    "roof full; wait 1m; reset pressed; wait 1m; roof not full; wait 10m; reset released; wait 10m"
  expected = """
    Day 1
                old                         new
      00:00:00  off: switches not settled   off: switches not settled

    The controllers never disagree.

    """
  expect_replay(steps, expected)
}

test "a held button gets one fill" with scenarios {
  steps = "wait 1m; reset pressed; wait 2h"
  expected = """
    Day 1
                old                         new
      00:00:00  off: switches not settled   off: switches not settled
      00:01:00  off: no fill in progress    starts: underground             #1
      00:41:00  off: no fill in progress    stops: run limit

    1 disagreement, reduced to 1 history.

    Old off: no fill in progress. New starts: underground.
      #1 on day 1 at 00:01:00, for 40m
          wait 3s
          reset pressed
          wait 1s

    """
  expect_replay(steps, expected)
}

test "a press that comes and goes during a cut does nothing" with scenarios {
  steps = "wait 1m; power off; wait 10s; {press}; wait 10s; power on; wait 10m"
  expected = """
    Day 1
                old                         new
      00:00:00  off: switches not settled   off: switches not settled

    The controllers never disagree.

    """
  expect_replay(steps, expected)
}

test "a press just after a cut waits for steady power, and chooses its source" with scenarios {
  steps = "underground empty; wait 1m; power off; wait 10s; power on; wait 1s; {press}; wait 10m"
  expected = """
    Day 1
                old                         new
      00:00:00  off: switches not settled   off: switches not settled
      00:03:10  off: no fill in progress    starts: borewell                #1

    1 disagreement, reduced to 1 history.

    Old off: no fill in progress. New starts: borewell.
      #1 on day 1 at 00:03:10, for 8m2s
          underground empty
          wait 2s
          reset pressed
          wait 2s

    """
  expect_replay(steps, expected)
}

test "a press just after a fill waits for the pump's rest" with scenarios {
  filled = "roof low; wait 1m; roof not low; wait 9m; roof full; wait 1m; roof not full"
  steps = "{filled}; wait 1m; {press}; wait 10m"
  expected = """
    Day 1
                old                         new
      00:00:00  off: switches not settled   off: switches not settled
      00:00:03  starts: underground         starts: underground
      00:10:07  stops: roof full            stops: roof full
      00:15:09  off: no fill in progress    starts: underground             #1

    1 disagreement, reduced to 1 history.

    Old off: no fill in progress. New starts: underground.
      #1 on day 1 at 00:15:09, for 6m52s
          wait 3s
          reset pressed
          wait 1s

    """
  expect_replay(steps, expected)
}

test "a press late in a fill gets one more fill, for the rest of its 40 minutes" with scenarios {
  steps = "roof low; wait 1m; roof not low; wait 29m; {press}; wait 70m"
  expected = """
    Day 1
                old                         new
      00:00:00  off: switches not settled   off: switches not settled
      00:00:03  starts: underground         starts: underground
      00:40:03  stops: run limit            stops: run limit
      01:00:03  off: no fill in progress    starts: underground             #1
      01:30:00  off: no fill in progress    stops: run limit

    1 disagreement, reduced to 1 history.

    Old off: no fill in progress. New starts: underground.
      #1 on day 1 at 01:00:03, for 29m57s
          wait 3s
          reset pressed
          wait 1s

    """
  expect_replay(steps, expected)
}
