// The whole report that `trial` prints, for a diary or for simulated days.
import server/scenarios { run_command }
import ../helpers { flicker, press }
import ../main { expect_output, with_tool }
import ../trial
import ../trial_report

fn expect_trial(steps: Str, expected: Str) { expect_output("trial --diary", steps, expected) }

// ---- The water in a diary's days

test "an empty diary leaves both houses as they start" with scenarios {
  expected = """
                                    old            new
    litres at start             600.000        600.000
    litres underground            0.000          0.000
    litres borewell               0.000          0.000
    litres wanted                 0.000          0.000
    litres served                 0.000          0.000
    litres spilled                0.000          0.000
    litres at end               600.000        600.000
    pumping                          0s             0s
    pumping dry                      0s             0s
    starts                            0              0
    faults                            0              0
    taps short                       0s             0s

    """
  expect_trial("", expected)
}

test "a morning with a cut takes less from the replacement's borewell" with scenarios {
  steps = "# A morning with a cut; roof holds 400; taps 150; wait 20m; power off; wait 10m; "
    + "power on; wait 40m; taps 0; wait 10m"
  expected = """
                                    old            new
    litres at start             400.000        400.000
    litres underground         1003.500       1003.500
    litres borewell              73.200         51.000
    litres wanted               630.000        630.000
    litres served               630.000        630.000
    litres spilled                0.000          0.000
    litres at end               846.700        824.500
    pumping                      41m14s            40m
    pumping dry                      0s             0s
    starts                            3              3
    faults                            0              0
    taps short                       0s             0s

    """
  expect_trial(steps, expected)
}

test "a shortage over midnight is split between its days" with scenarios {
  steps = "power off; roof holds 10; wait 23h58m; taps 150; wait 5m; taps 0; power on; wait 2d; "
    + "taps 1000; wait 40m"
  expected = """
                                    old            new
    litres at start              10.000         10.000
    litres underground         1003.500       1003.500
    litres borewell             308.400        434.400
    litres wanted              2445.000       2445.000
    litres served              1321.900       1447.900
    litres spilled                0.000          0.000
    litres at end                 0.000          0.000
    pumping                      54m18s        1h1m18s
    pumping dry                      0s             0s
    starts                            3              3
    faults                            0              0
    taps short                   27m11s         26m49s
      day 1                         54s            54s
      day 2                          3m             3m
      day 4                      23m17s         22m55s

    """
  expect_trial(steps, expected)
}

// ---- Stuck switches and airlocks

test "with the full switch stuck, the replacement spills less" with scenarios {
  steps = "roof holds 300; underground holds 600; roof full switch stuck; wait 2h; "
    + "roof full switch free; delivery 3000; wait 30m"
  expected = """
                                    old            new
    litres at start             300.000        300.000
    litres underground          403.200        403.200
    litres borewell             720.000        451.200
    litres wanted                 0.000          0.000
    litres served                 0.000          0.000
    litres spilled              423.200        154.400
    litres at end              1000.000       1000.000
    pumping                      54m56s            40m
    pumping dry                      0s             0s
    starts                            2              2
    faults                            0              0
    taps short                       0s             0s

    """
  expect_trial(steps, expected)
}

test "a stuck empty switch lets both pumps run dry" with scenarios {
  steps = "roof holds 0; underground holds 10; borewell holds 150; underground empty switch stuck; "
    + "wait 30m"
  expected = """
                                    old            new
    litres at start               0.000          0.000
    litres underground           10.000         10.000
    litres borewell             101.400         76.200
    litres wanted                 0.000          0.000
    litres served                 0.000          0.000
    litres spilled                0.000          0.000
    litres at end               111.400         86.200
    pumping                       6m29s           5m5s
    pumping dry                     28s            28s
    starts                            2              2
    faults                            1              1
    taps short                       0s             0s

    """
  expect_trial(steps, expected)
}

test "empty sources and then a stuck low switch leave both houses short" with scenarios {
  steps = "roof holds 100; underground holds 200; borewell holds 100; taps 100; wait 30m; "
    + "delivery 3000; wait 30m; delivery 0; roof low switch stuck; taps 400; wait 1h"
  expected = """
                                    old            new
    litres at start             100.000        100.000
    litres underground         1080.000       1080.000
    litres borewell               0.000          0.000
    litres wanted              1800.000       1800.000
    litres served              1180.000       1180.000
    litres spilled                0.000          0.000
    litres at end                 0.000          0.000
    pumping                         40m            40m
    pumping dry                      0s             0s
    starts                            1              1
    faults                            0              0
    taps short                   36m21s         36m21s
      day 1                      36m21s         36m21s

    """
  expect_trial(steps, expected)
}

test "an airlock and a cut leave each house short for a time of its own" with scenarios {
  steps = "roof holds 20; underground line dry; taps 150; wait 23s; {flicker}; wait 20m; "
    + "underground line primed; {press}; wait 30m"
  expected = """
                                    old            new
    litres at start              20.000         20.000
    litres underground            0.000        623.700
    litres borewell             710.400        248.700
    litres wanted               453.750        453.750
    litres served               375.200        414.500
    litres spilled                0.000          0.000
    litres at end               355.200        477.900
    pumping                      40m18s         37m26s
    pumping dry                     50s            31s
    starts                            3              4
    faults                            1              1
    taps short                    8m44s          4m22s
      day 1                       8m44s          4m22s

    """
  expect_trial(steps, expected)
}

// ---- Presses

test "a top-up before a shutdown keeps the replacement's taps running" with scenarios {
  steps = "# Before a shutdown; roof holds 400; {press}; wait 30m; power off; taps 50; wait 5h; "
    + "power on; wait 1h"
  expected = """
                                    old            new
    litres at start             400.000        400.000
    litres underground         1003.500       1003.500
    litres borewell             107.700        420.000
    litres wanted              1080.000       1080.000
    litres served               579.850       1080.000
    litres spilled                0.000          0.000
    litres at end               931.350        743.500
    pumping                       43m9s          1h30s
    pumping dry                      0s             0s
    starts                            2              3
    faults                            0              0
    taps short                 2h46m43s             0s
      day 1                    2h46m43s             0s

    """
  expect_trial(steps, expected)
}

test "a press late in a fill tops up the roof after a rest" with scenarios {
  steps = "roof holds 100; underground holds 4000; taps 300; wait 39m; taps 0; {press}; wait 2h; "
    + "power off; taps 50; wait 5h"
  expected = """
                                    old            new
    litres at start             100.000        100.000
    litres underground         1080.000       1555.200
    litres borewell               0.000          0.000
    litres wanted              1602.000       1602.000
    litres served              1180.000       1602.000
    litres spilled                0.000          0.000
    litres at end                 0.000         53.200
    pumping                         40m         57m36s
    pumping dry                      0s             0s
    starts                            1              2
    faults                            0              0
    taps short                 2h20m40s             0s
      day 1                    2h20m40s             0s

    """
  expect_trial(steps, expected)
}

test "only the latest press is remembered, and it gets 40 minutes in all" with scenarios {
  steps = "roof holds 300; underground holds 4000; roof full switch stuck; wait 10m; "
    + "{press}; wait 20m; {press}; wait 3h"
  expected = """
                                    old            new
    litres at start             300.000        300.000
    litres underground         1080.000       1889.100
    litres borewell               0.000          0.000
    litres wanted                 0.000          0.000
    litres served                 0.000          0.000
    litres spilled              380.000       1189.100
    litres at end              1000.000       1000.000
    pumping                         40m        1h9m58s
    pumping dry                      0s             0s
    starts                            1              2
    faults                            0              0
    taps short                       0s             0s

    """
  expect_trial(steps, expected)
}

test "a full roof ends a remembered press" with scenarios {
  steps = "roof holds 300; underground holds 4000; wait 10m; {press}; wait 30m; "
    + "taps 150; wait 20m; taps 0; wait 2h"
  expected = """
                                    old            new
    litres at start             300.000        300.000
    litres underground          653.400        653.400
    litres borewell               0.000          0.000
    litres wanted               180.000        180.000
    litres served               180.000        180.000
    litres spilled                0.000          0.000
    litres at end               773.400        773.400
    pumping                      24m12s         24m12s
    pumping dry                      0s             0s
    starts                            1              1
    faults                            0              0
    taps short                       0s             0s

    """
  expect_trial(steps, expected)
}

test "a press is remembered through a cut" with scenarios {
  steps = "roof holds 100; underground holds 4000; taps 300; wait 30m; {press}; wait 10m2s; "
    + "power off; taps 0; wait 1h; power on; wait 2h"
  expected = """
                                    old            new
    litres at start             100.000        100.000
    litres underground         1080.000       1574.100
    litres borewell               0.000          0.000
    litres wanted               720.900        720.900
    litres served               720.900        720.900
    litres spilled                0.000          0.000
    litres at end               459.100        953.200
    pumping                         40m         58m18s
    pumping dry                      0s             0s
    starts                            1              2
    faults                            0              0
    taps short                       0s             0s

    """
  expect_trial(steps, expected)
}

test "a roof that's low at the run limit gets a fresh 40 minutes, and the press adds none"
    with scenarios {
  steps = "roof holds 300; underground holds 4000; taps 450; wait 30m; {press}; wait 30m; "
    + "taps 400; wait 10m; taps 0; roof full switch stuck; wait 2h"
  expected = """
                                    old            new
    litres at start             300.000        300.000
    litres underground         2160.000       2160.000
    litres borewell               0.000          0.000
    litres wanted              1860.450       1860.450
    litres served              1860.450       1619.200
    litres spilled                0.000          0.000
    litres at end               599.550        840.800
    pumping                       1h20m          1h20m
    pumping dry                      0s             0s
    starts                            2              2
    faults                            0              0
    taps short                       0s          8m57s
      day 1                          0s          8m57s

    """
  expect_trial(steps, expected)
}

// ---- A held button

test "a jammed button gets 30 dry seconds, and then the borewell" with scenarios {
  steps = "roof holds 300; underground line dry; taps 20; reset pressed; wait 12h"
  expected = """
                                    old            new
    litres at start             300.000        300.000
    litres underground            0.000          0.000
    litres borewell               0.000       1401.900
    litres wanted               864.000        864.000
    litres served               300.000        864.000
    litres spilled                0.000          0.000
    litres at end                 0.000        837.900
    pumping                      34m30s       1h18m23s
    pumping dry                  34m30s            30s
    starts                           69              3
    faults                           69              1
    taps short                    7h50m             0s
      day 1                       7h50m             0s

    """
  expect_trial(steps, expected)
}

test "a held button clears no fault after a cut, and a new press does" with scenarios {
  steps = "roof holds 300; underground line dry; borewell line dry; reset pressed; wait 10m; "
    + "underground line primed; {flicker}; wait 1h; reset released; wait 1s; "
    + "reset pressed; wait 10m"
  expected = """
                                    old            new
    litres at start             300.000        300.000
    litres underground          653.400        270.000
    litres borewell               0.000          0.000
    litres wanted                 0.000          0.000
    litres served                 0.000          0.000
    litres spilled                0.000          0.000
    litres at end               953.400        570.000
    pumping                      24m42s            11m
    pumping dry                     30s             1m
    starts                            2              3
    faults                            1              2
    taps short                       0s             0s

    """
  expect_trial(steps, expected)
}

// ---- Simulated days

test "without --diary, the report says that its days are simulated" with scenarios {
  expected = """
    Simulated days: 3, seed: 1
                                    old            new
    litres at start             600.000        600.000
    litres underground         2398.950       2435.850
    litres borewell            2859.300       2905.200
    litres wanted              5032.650       5032.650
    litres served              5027.850       5032.650
    litres spilled                0.000          0.000
    litres at end               830.400        908.400
    pumping                     4h7m42s       4h11m37s
    pumping dry                      0s             0s
    starts                           11             10
    faults                            0              0
    taps short                      32s             0s
      day 2                         32s             0s

    """
  expect_output("trial", "taps 150; wait 1h", expected)
}

test "a trial has a simulation's options, and its defaults" with scenarios {
  (options, seed, days) = each(("", 1, 3), (" --days 1 --seed 5", 5, 1))
  tallies = trial_report.write(trial.simulated(seed, days))
  expect_output("trial{options}", "", "Simulated days: {days}, seed: {seed}\n{tallies}")
}

type FewDays = Int where 1 <= it <= 2

test "a trial's first line is enough to run it again" (days: FewDays?, seed: Int?) with scenarios {
  set_time_limit(2m)
  var command = "trial"
  if days is some(count) { command.add(" --days={count}") }
  if seed is some(number) { command.add(" --seed={number}") }
  with_tool(() => {
    outcome = run_command(command)
    options = outcome.stdout.lines()[0]
      .replace("Simulated days: ", "--days=")
      .replace(", seed: ", " --seed=")
    expect run_command("trial {options}") == outcome
  })
}
