// The whole report that `simulate` prints. test/run.sh checks a month's.
import server/scenarios
import ../main { expect_output }

test "simulate prints the day that README.md shows" with scenarios {
  expected = """
    Day 1
                00       03       06       09       12       15       18       21
      no power  ...................xxx......................................xx..........
      old pump  ..................UU.UU........................UUU......................
      new pump  ..................UU.UU........................UUU..............UUU.....
      disagree  .....................!..........................................!!!.....

                old                         new
      00:00:00  off: switches not settled   off: switches not settled
      06:15:32  starts: underground         starts: underground
      06:20:39  stops: no power             stops: no power
      07:07:55  starts: underground         off: resting                    #1
      07:10:22  stops: no power             off: no power
      07:10:42  starts: underground         off: resting                    #2
      07:12:39  runs on: underground        starts: underground
      07:36:35  stops: roof full            stops: roof full
      15:58:32  starts: underground         starts: underground
      16:23:13  stops: roof full            stops: roof full
      21:20:36  off: no fill in progress    starts: underground             #3
      22:00:36  off: no fill in progress    stops: run limit

    3 disagreements, reduced to 2 histories.

    Old starts: underground. New off: resting.
      #1 on day 1 at 07:07:55, for 2m27s
      #2 on day 1 at 07:10:42, for 1m57s
          roof low
          wait 4s
          power off
          wait 1s
          power on
          wait 4s

    Old off: no fill in progress. New starts: underground.
      #3 on day 1 at 21:20:36, for 40m
          wait 3s
          reset pressed
          wait 1s

    """
  expect_output("simulate --days 1 --seed 27", "", expected)
}

test "a troubled day gets a chart, both timelines and a history for each disagreement"
    with scenarios {
  expected = """
    Day 1
                00       03       06       09       12       15       18       21
      no power  ..................xxxxx....xxxxxxxxxxxxxxx.......................xxx....
      old pump  ....................UU.UBB..............................BBB.............
      new pump  ....................UUUUU.....................BBB.......BBB......BBBB...
      disagree  ....................!!!!!!....................!!!................!!!!...

                old                         new
      00:00:00  off: switches not settled   off: switches not settled
      06:49:44  starts: underground         off: waiting for steady power   #1
      06:51:41  runs on: underground        starts: underground
      06:58:40  stops: no power             stops: no power
      07:02:30  off: no fill in progress    starts: underground             #2
      07:07:51  starts: underground         runs on: underground
      07:10:40  stops: no power             stops: no power
      07:10:48  starts: underground         off: resting                    #3
      07:14:50  runs on: underground        starts: underground
      07:16:19  stops: no power             stops: no power
      07:33:21  off: no fill in progress    starts: underground             #4
      07:37:21  off: no power               stops: no power
      07:40:46  starts: underground         off: waiting for steady power   #5
      07:40:56  runs on: underground        starts: underground
      08:00:18  runs on: underground        stops: run limit                #6
      08:00:45  stops: source empty         off: no fill in progress
      08:10:45  starts: borewell            off: no fill in progress        #7
      08:25:00  stops: roof full            off: roof full
      15:38:17  off: no fill in progress    starts: borewell                #8
      16:18:17  off: no fill in progress    stops: run limit
      18:54:34  starts: borewell            starts: borewell
      19:34:34  stops: run limit            stops: run limit
      21:51:31  off: no fill in progress    starts: borewell                #9
      21:58:09  off: no power               stops: no power
      22:17:39  off: no fill in progress    starts: borewell                #10
      22:20:12  off: no power               stops: no power
      22:23:30  off: no fill in progress    starts: borewell                #11
      22:33:58  off: no power               stops: no power
      22:39:13  off: no fill in progress    starts: borewell                #12
      22:59:34  off: no fill in progress    stops: run limit

    12 disagreements, reduced to 9 histories.

    Old starts: underground. New off: waiting for steady power.
      #1 on day 1 at 06:49:44, for 1m57s
          power off
          roof low
          wait 1s
          power on
          wait 4s

    Old off: no fill in progress. New starts: underground.
      #2 on day 1 at 07:02:30, for 5m21s
          power off
          roof low
          wait 1s
          power on
          wait 4s
          power off
          roof not low
          wait 1s
          power on
          wait 2m1s

    Old starts: underground. New off: resting.
      #3 on day 1 at 07:10:48, for 4m2s
          roof low
          wait 4s
          power off
          wait 1s
          power on
          wait 4s

    Old off: no fill in progress. New starts: underground.
      #4 on day 1 at 07:33:21, for 4m
          roof low
          wait 4s
          power off
          roof not low
          wait 1s
          power on
          wait 3m1s

    Old starts: underground. New off: waiting for steady power.
      #5 on day 1 at 07:40:46, for 10s
          power off
          wait 1s
          power on
          roof low
          wait 4s

    Old runs on: underground. New stops: run limit.
      #6 on day 1 at 08:00:18, for 27s
          power off
          roof low
          wait 1s
          power on
          wait 8m59s
          power off
          wait 1s
          power on
          wait 17m14s
          power off
          wait 1s
          power on
          wait 26m10s

    Old starts: borewell. New off: no fill in progress.
      #7 on day 1 at 08:10:45, for 14m15s
          power off
          roof low
          wait 1s
          power on
          wait 39m58s
          roof not low
          wait 5m
          underground empty
          wait 5m6s

    Old off: no fill in progress. New starts: borewell.
      #8 on day 1 at 15:38:17, for 40m
      #9 on day 1 at 21:51:31, for 6m38s
      #10 on day 1 at 22:17:39, for 2m33s
      #12 on day 1 at 22:39:13, for 20m21s
          underground empty
          wait 3s
          reset pressed
          wait 1s

    Old off: no fill in progress. New starts: borewell.
      #11 on day 1 at 22:23:30, for 10m28s
          underground empty
          reset pressed
          wait 4s

    """
  expect_output("simulate --days 1 --seed 5", "", expected)
}
