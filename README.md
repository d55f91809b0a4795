# Filling the Rooftop Tank

A Chennai household pumps water to its roof from an underground tank, with a borewell as backup. An
old controller, written in C, starts and stops the pump, and this project has a replacement for it.
The command shows how the two would differ before anyone swaps them. It gives both the same days of
power cuts and sticky level switches, and reports each time that they disagree.

## The two controllers
Four float switches say whether the roof tank is low or full, and whether each of the two sources is
empty. Both controllers read them through the same C filter, which takes 8 seconds to believe a
change. When the power comes on, it needs at least 4 seconds to get a reading from every switch.
The switches are then **settled**, and until then the pump stays off.

A **fill** is the job of refilling the roof. It begins when the roof reads low, and ends when it
reads full, or at the **run limit** of 40 minutes of pumping. After each run, the pump has to
**rest** before it starts again.

A pipe with an airlock in it is a **dry line**, and gives no water. Pumping for 30 seconds with no
flow gives that source a **fault**, and the source isn't used again until someone presses the reset
button beside the pump.

The controllers differ in these ways:

| | Old (firmware/pumpctl.c) | New (src/controller.stet) |
|-|-|-|
| Source | Once on the borewell, stays there for the fill if it can | Goes back to the underground tank as soon as it's usable |
| A press of reset | Clears both faults | Also gets a full roof or 40 minutes of pumping |
| Holding reset down | Clears faults in every second | Is one press, and clears them once |
| The 40 minutes | For each run | For each fill, from both sources together, through cuts, rests, faults and resets |
| The 30 dry seconds | In one run | Added up for each source, through every stop, until it gives water |
| Rest | 10 minutes | Half as long as the latest run, and at least 3 minutes |
| Kept through a cut | Faults, and run time, which counts toward the next run | Faults, dry seconds, the rest that's owed, a fill in progress with its pumping time, what a press is still owed, and whether reset was down |
| When power returns | Starts at once if the roof reads low | Waits for 2 minutes of unbroken power |

## Simulating some days
The main command is `simulate`. Building needs Stet and a C compiler, and writes tmp/main.

    stet build
    tmp/main simulate --days 1 --seed 27

This is all that the second command prints:

    Day 1
                00       03       06       09       12       15       18       21
      no power  ...................xxx......................................xx..........
      old pump  ..................UU.UU........................UUU......................
      new pump  ..................UU.UU........................UUU..............UUU.....
      disagree  .....................!..........................................!!!.....

                old                         new
      00:00:00  off: switches not settled   off: switches not settled
      06:15:32  starts: underground         starts: underground
      06:20:39  stops: no power             stops: no power
      07:07:55  starts: underground         off: resting                    #1
      07:10:22  stops: no power             off: no power
      07:10:42  starts: underground         off: resting                    #2
      07:12:39  runs on: underground        starts: underground
      07:36:35  stops: roof full            stops: roof full
      15:58:32  starts: underground         starts: underground
      16:23:13  stops: roof full            stops: roof full
      21:20:36  off: no fill in progress    starts: underground             #3
      22:00:36  off: no fill in progress    stops: run limit

    3 disagreements, reduced to 2 histories.

    Old starts: underground. New off: resting.
      #1 on day 1 at 07:07:55, for 2m27s
      #2 on day 1 at 07:10:42, for 1m57s
          roof low
          wait 4s
          power off
          wait 1s
          power on
          wait 4s

    Old off: no fill in progress. New starts: underground.
      #3 on day 1 at 21:20:36, for 40m
          wait 3s
          reset pressed
          wait 1s

Each whole day begins with a chart, in which a column is 20 minutes. U is the underground tank and
B is the borewell, and a column shows the last source that was used in it. Below the chart, there's
a line for each time that either pump starts or stops. The old pump is the one that moves the water,
so the new column shows what the replacement would have ordered, given the same switches.

A numbered line is a **disagreement**: one pump runs and the other doesn't, or they run from
different sources. It lasts until the next start or stop. Being off for different reasons isn't one.

A **history** is a list of changes to the controllers' inputs, with waits between them. The report
ends with a **reduced history** for each disagreement, which brings it about with no step or second
to spare. Disagreements with the same reduced history are listed together, above one copy of it.

Read one from the top. It begins with new controllers, the power on and no switch closed, and its
last second is the disagreement. In the first one above, the roof reads low, and both pumps start in
the fourth second, when the switches settle. Then the power fails for a second. When the switches
settle again the old pump starts, since it forgets a rest in a cut, while the new one is still
resting. That's what happened at 07:07:55, without the rest of the morning. A history is about
switches and not water, so a tank may empty in seconds there.

With no options, `simulate` runs 3 days with seed 1. The same seed always gives the same days, and
`--days` can be at most 3660. A simulated year takes about 25 seconds.

## Replaying a history
`replay` reads a reduced history, or one of your own, from standard input, and prints the same kind
of report. This replays the first history above:

    printf 'roof low\nwait 4s\npower off\nwait 1s\npower on\nwait 4s\n' | tmp/main replay

Each line is a wait, such as `wait 1h30m`, or one of these changes. A `#` begins a comment.
Only a wait takes time, so put one between `power off` and `power on`. The waits can add up to 3660
days at most. A longer history is refused, at the first line that takes it over that limit.
Replaying a few months of trouble takes less than half as long as simulating a year.

| At the start, and to change back | Change |
|-|-|
| `power on` | `power off` |
| `roof not low`, `roof not full` | `roof low`, `roof full` |
| `underground not empty`, `borewell not empty` | `underground empty`, `borewell empty` |
| `underground line primed`, `borewell line primed` | `underground line dry`, `borewell line dry` |
| `reset released` | `reset pressed` |

Each command exits with 0 whether or not the controllers agree, 1 for a mistake in a history or a
diary, 2 for a wrong option or input that can't be read, and 3 if output was lost.

## Topping up the roof
Before a planned power shutdown, press the reset button. That clears both faults, and the
replacement also fills the roof, even if it isn't low. The old controller only clears faults.

- The pump starts at once if it may. As in any fill, it first needs settled switches, its rest,
  2 minutes of unbroken power and a usable source. It stops at full, or after 40 minutes of pumping.
- A press while the roof reads full begins no fill, then or later. One that comes and goes during a
  cut does nothing at all.
- Holding the button is one press, even through a cut. For another, let go while the power is on.
- A press during a fill adds no time to it. If that fill's 40 minutes run out before the roof is
  full, the press was late, and gets a fill of its own to finish it. The pump rests, and then goes
  on until it has run for 40 minutes since the latest press. A cut doesn't make it forget.

**Clear an airlock before you press.** If one has put the pump on the borewell, a press clears the
underground tank's fault, and so takes the pump off the borewell. It rests, runs dry for 30 seconds,
and rests again before it goes back. Close to a shutdown, that can leave less water than no press.

This shows a top-up:

    printf 'wait 1m\nreset pressed\nwait 1s\nreset released\nwait 10m\n' | tmp/main replay

Simulated days have a press before bed and after each airlock, so `simulate` lists those top-ups as
disagreements.

## Trying each in a house of its own
In `simulate`, only the old pump moves water. In `trial`, each controller runs its own copy of the
house and reads its own switches, and both houses get the same days.

    tmp/main trial --days 365 --seed 5

That has the days that `simulate` has with those options, and takes about a third as long. It reads
no input, and its report begins with `Simulated days: 365, seed: 5`.

With `--diary`, and no `--days` or `--seed`, it reads a **diary** of your own days from standard
input. This one has an airlock and a brief cut:

    tmp/main trial --diary <<END
    roof holds 20
    underground line dry
    taps 150
    wait 23s
    power off
    wait 1s
    power on
    wait 20m
    underground line primed
    reset pressed
    wait 1s
    reset released
    wait 30m
    END

Its report is:

                                    old            new
    litres at start              20.000         20.000
    litres underground            0.000        623.700
    litres borewell             710.400        248.700
    litres wanted               453.750        453.750
    litres served               375.200        414.500
    litres spilled                0.000          0.000
    litres at end               355.200        477.900
    pumping                      40m18s         37m26s
    pumping dry                     50s            31s
    starts                            3              4
    faults                            1              1
    taps short                    8m44s          4m22s
      day 1                       8m44s          4m22s

The litres at the start, spilled and at the end are the roof's. `pumping dry` is the pumped seconds
that lifted nothing, whether or not the controller saw that. `taps short` is the seconds in which
the taps got less than they wanted, and each day that had any gets a row.

A diary has a history's waits, comments and limit, and its lines for power, reset and dry lines,
which here mean airlocks. It can't set a switch, and every change needs a wait after it. It can
also have these lines:

| Line | Meaning |
|-|-|
| `taps N`, `delivery N` | Whole millilitres a second from now on, out of the roof or into the underground tank, from 0 to 10000. Both start at 0 |
| `roof holds N`, `underground holds N`, `borewell holds N` | Whole litres, up to the tank's capacity. Only before the first wait |
| `roof full switch stuck`, `roof full switch free` | A stuck float stays where it is in each house. Likewise for `roof low`, `underground empty` and `borewell empty` |

## The house
Both `simulate` and `trial` use these tanks and switches.

| Tank | Capacity | At the start | The pump lifts | It's refilled by |
|-|-|-|-|-|
| Roof | 1000 litres | 600 litres | | The pump |
| Underground | 4000 litres | 1200 litres | 450 ml a second | Deliveries |
| Borewell | 700 litres | 700 litres | 300 ml a second | Itself, at 50 ml a second |

| Switch | Closes at | Opens again at |
|-|-|-|
| `roof low` | 300 litres or less | 350 or more |
| `roof full` | 950 litres or more | 900 or less |
| `underground empty` | 200 litres or less | 300 or more |
| `borewell empty` | 100 litres or less | 300 or more |

All four switches start open, whatever the tanks hold, and may close in the first second.

On simulated days, each tap draws 150 ml a second, Metro Water brings 250, and a tanker 3000. A
contact bounces for 6 seconds when its float moves, and a noisy one is wrong a quarter of the time.
In a diary, they never bounce or chatter.

## Limits
These all follow from the rules as they stand.
- A switch that never settles raises no fault, and after a cut it keeps both pumps off.
- A press before an airlock is cleared takes the replacement off the borewell, and can leave less
  water than no press.
- Nobody can clear a fault without asking for a fill. If the full switch is stuck open, a press
  pumps for 40 minutes, and may spill nearly 1,000 litres.
- Nothing limits the number of fills. With the low switch stuck closed and the full switch stuck
  open, both pumps go on spilling water.
- One stuck roof switch can leave the house dry, with no fault. If it's the full switch that's stuck
  closed, the button can't help.
- A flicker every 2 minutes keeps the replacement off.
- If cuts end every run after one second, the replacement never sees that a line is dry. So it
  raises no fault, and never tries the borewell.
- A flapping underground empty switch all but stops the replacement, since each change of the
  reading stops it and costs a rest. The old pump stays on the borewell.
- A reduced history ends as its disagreement did, but may get there by another cause, such as a
  power cut that the two would have disagreed without. To keep reports quick, a disagreement that
  keeps coming round, or whose cause is very old or tangled, may share an earlier one's history. If
  it's the first of its kind it gets a made-up history, which as a last resort has changes that
  never happened, and can be longer than what did.

## What's proved
Stet's compiler proves that these rules hold for the replacement in every second, whenever the power
fails. They're about what the switches read through the filter, and not the water itself. The filter
lags by 8 seconds and believes a stuck switch, so the roof can still overflow or run empty.
- The pump never runs without power or settled switches, while the roof reads full, or while its
  source reads empty or has a fault.
- The borewell only runs while the underground tank reads empty or has a fault.
- A source gets a fault at its 30th dry second since it last gave water or got a fault, and at no
  other time. No cut, stop or reset lowers that count. The last second before a cut isn't counted,
  wet or dry, since flow is only seen a second later.
- Only a new press clears a fault, and never a power cut or a button that stays down. It clears
  both, except a fault that's raised in that same second. So after it last gave water or there was a
  new press, a line is seen to run dry for 30 seconds at most.
- The pump never starts before its whole rest is over, or within 2 minutes of the power returning.
  Only time with power counts as rest.
- The pump only runs during a fill. A fill begins when the roof reads low or reset is pressed, or to
  finish a press that the last fill had no time for. It ends when the roof reads full or after 40
  minutes of pumping, counted from the press if it's only finishing one. Nothing else ends it.
- All of a fill's runs share those 40 minutes, and no cut or press gives any back. So even with the
  full switch stuck open, the pump runs for 40 minutes at most after the last low reading or press.
- During a fill, the pump runs whenever the rules above allow it.
- After a press, the pump runs whenever the rules above allow it, until the roof reads full or it
  has run for 40 minutes since that press.
- One press begins one fill at most, and for a late press that's the fill that finishes it. While
  the button is held and the roof doesn't read low, the pump runs for 40 minutes at most, however
  many cuts there are.

These are proved of every trial:
- Each roof's water adds up, to the millilitre: the start plus all that's lifted equals what's
  served, spilled and left. The taps never get more than they want, and only get less if the roof
  runs empty.
- Both houses are given the same events in every second, whatever either pump does, and so their
  taps want the same litres.
- The replacement's orders to its own house keep all the rules above, for the readings that it gets.
  That those readings follow that house's switches is only tested.

Three more things are proved:
- Neither `simulate` nor `replay` plays a history of more than 3660 days.
- Each reason that the replacement gives for being off is true.
- Lining up the two timelines keeps what each pump does in every second. A second counts as a
  disagreement exactly when only one pump runs, or the two run from different sources.

The proofs leave out the C code and the printed report, and don't rule out a panic. That the C code
answers for the whole of a history, and never looks further ahead than it's asked, is checked as the
program runs.

## What's only tested
Tests check the following on chosen and generated inputs, but nothing proves them.
- All of the C code is only tested: the old controller, the filter, and the wiring in
  src/firmware.c, through which the replacement's readings, cuts, dry lines and resets all pass.
- When several reasons for being off are true, the replacement gives the expected one, and the
  report shows it.
- The report puts each controller in its own column.
- The report marks and lists every disagreement once, with its time and length. The test finds them
  for itself, by comparing the two pumps second by second.
- In a reduced history's last second, both controllers act as they did in the disagreement, and give
  the same reasons. No one step or second can be taken out, though a shorter history may exist.
- A short history can be made up for every kind of disagreement.
- Twice the days or the noise take about twice the work, even with a stuck switch or a fault that
  nobody resets. Weeks of flapping, cuts or presses take less than a simulated year, and
  slow/speed.sh times that by the clock.
- Exactly 3660 days are allowed, and a longer history is refused at the right line.
- A trial has the days of its diary, or those of `simulate` with the same old pump, and it lasts
  3660 days at most.
- Both controllers act the same a second at a time, as in a trial, as with a whole history.
- The rest of the house agrees with a plain model. That covers its floats and rates, that only a
  brimming roof spills, that its pump does as it's ordered, and a trial's times, counts and split
  between the sources.
- Reading and writing histories, reading diaries, the chart, the layout of a trial's report, the
  options and the exit codes are only tested too.

## Where things are
| Files | What they hold |
|-|-|
| firmware/, src/firmware.c | The old controller and the filter, and the circuit board that they run on |
| src/controller.stet, src/past.stet | The replacement, and the rules that its claims are checked against |
| src/days.stet, src/house.stet | The simulated days, and the tanks and floats |
| src/shadow.stet, src/report.stet | Lining up the two pumps, and printing the report |
| src/reducer.stet | Choosing each reduced history, with tracer.stet, shrinker.stet and made_up.stet |
| src/notation.stet, src/diary.stet | Reading histories and diaries, with reader.stet for what they share |
| src/trial.stet, src/household.stet | A house for each controller, and the account of its water |
| src/main.tests, src/commands/ | Tests of whole commands. A module's own tests are beside it |
| NOTES.md | The rules that must always hold, and the finer ones that this page leaves out |

`stet prove` checks the proofs, and `stet test --scripts` runs the tests.
