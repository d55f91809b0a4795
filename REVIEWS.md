# Reviews

## 2027-01-08, at 6076b3b
Two bugs, both of which earlier sessions had named as a question or a limit. None of SPEC.md's three
rules was broken. Below, a semicolon stands for a new line, and PRESS stands for
`reset pressed; wait 1s; reset released`.

### What was tried
- A separate model of the filter, both controllers and the house, against 2,546 random histories and
  3,011 random diaries, with waits at the edges of the rules. Every timeline, list of disagreements
  and trial total matched. The model follows NOTES.md, so it shares bug 1.
- The reduced histories from those, and from 20 simulated days of 165 seeds. Each ended in its
  disagreement, with no step or second to spare.
- Odd waits, numbers and options, CRLF, a byte order mark, bad bytes, empty input, and a report
  piped back in. Nothing panicked.
- The full 3660 days: `simulate` took 233 s, `trial` 90 s, a diary 54 s and a quiet `replay` 9 s.
  All times here were taken with other runs going on beside them.

### Bug 1: a press late in a fill doesn't top up the roof
Give this to `trial --diary`:

    roof holds 100; underground holds 4000; taps 300; wait 39m; taps 0; PRESS
    wait 2h; power off; taps 50; wait 5h

**Right answer:** the replacement's roof is full before the shutdown, and its taps never run short.
The top-up ticket says "From the press, the pump has the usual 40 minutes to get the roof to full",
and that a press must get a roof that doesn't read full topped up. It needs 19 minutes here, and has
two hours of power and plenty of water.

**What it did:** it pumped for 63 seconds after the press and never started again. The roof held 478
litres at the shutdown, and the taps ran short for 2h20m40s. With `wait 2m` before the press, they
run short for 0s.

It also happens when the pump has been off for hours, so that nobody could tell that a fill is in
progress. In this `replay`, the press at 05:39:00 gets 34 seconds, and the old pump runs 40 minutes:

    roof low; borewell empty; wait 1m; roof not low; wait 38m; underground line dry; wait 5h
    underground line primed; PRESS; wait 2h

This is the open question in NOTES.md, and was chosen to keep rule 7, which an earlier ticket says
holds through resets. The owner hasn't accepted it, and the newer ticket makes no such exception.

### Bug 2: a few weeks of a dry line take minutes to replay

    { echo 'roof low; underground line dry; borewell line dry'
      yes 'reset pressed; wait 1s; reset released; wait 10s; power off; wait 1s; power on; wait 8h' |
        head -n 84; } | tr ';' '\n' | tmp/main replay

**Right answer:** a report in seconds. These are 28 days of the 3660 that are allowed, and the first
7 of them (`head -n 21`) take 0.3 s.

**What it did:** 14 days took 59 s, and 28 days were stopped, unfinished, after 300 s.

It needs no cuts. `roof low; underground line dry`, and then `PRESS; wait 24h` for each day, took
109 s for 30 days, and was stopped after 300 s for 60. README.md gives this as a limit, and the owner
has left the reducer for another ticket.

### For the owner to decide
Each of these follows the rules as they're written, and could hurt the household. All were seen in
`trial --diary`.

1. **A jammed button keeps both pumps off the borewell.** It clears the underground tank's fault as
   soon as it's raised. With `roof holds 300; underground line dry; taps 20; reset pressed; wait 12h`,
   the replacement starts on the dry line 206 times, for 1h43m in all (old: 69 times, 34m30s). The
   taps run short for 7h50m beside a full borewell. Without the button, it's 30 dry seconds and no
   shortage. Should a held button clear faults only once?
2. **A press pumps for 40 minutes into a roof whose full switch is stuck open.**
   `roof holds 940; roof full switch stuck; PRESS; wait 1h` spills 994.5 litres (old: none). Nobody
   can clear a fault without asking for a fill. In `trial --days 3660 --seed 7`, the replacement
   spills 77,191 litres to the old pump's 54,886.
3. **Nothing limits the number of fills.** With both roof switches stuck, each pump spills over
   11,000 litres in half a day:
   `roof holds 300; roof full switch stuck; wait 1s; roof low switch stuck; delivery 250; wait 12h`.
4. **A flicker every 2 minutes keeps the replacement off.** After `roof holds 100; taps 50`, give
   `power off; wait 1s; power on; wait 2m` 60 times. Its taps run short for 1h27m40s (old: 0s).
5. **Runs of one second never raise a fault.** After `roof holds 100; underground line dry; wait 4s`,
   give `power off; wait 1s; power on; wait 181s` 100 times. The replacement starts dry 101 times, and
   never tries the borewell. This needs cuts timed to the second.

## 2027-01-08, second review, at 930cac9
One new bug, of speed, and no wrong answer. The code is unchanged, so bugs 1 and 2 stand, and the
numbers below go on from those above.

### What was tried
- A simulated year for each of 30 seeds, among them 0, -1 and both ends of the range. The charts and
  the lists of disagreements matched the timelines. `trial` gave the old pump the same pumping time,
  starts and faults as `simulate`, in about a third of the time or less.
- The charts of 400 histories with changes within seconds of a column's edge or of midnight.
- 327 reduced histories, from a year and from bug 3's inputs. Each ended in its disagreement, with
  no step or second to spare, counting a stop from the other source as a different disagreement.
- Each switch, the underground line and the button flapping at five rates, a day of regular cuts at
  eight spacings, weeks of a stuck switch or a jammed button, and a history of 20 million lines.
- Input that's slow, closed or cut off in a line, one core, running through a link, pausing for a
  minute, and killing the C code's process. Each ran to its end, or stopped with an error.
- README.md's two sample reports, which are as shown.

### Bug 3: half a day of a flapping empty switch takes minutes to replay

    { echo 'roof low'
      yes 'underground empty; wait 10s; underground not empty; wait 10s' | head -n 2160
    } | tr ';' '\n' | tmp/main replay

**Right answer:** a report in seconds. This is 12 hours of bad level switches, which are what SPEC.md
is about, with no cut, dry line or press. README.md only warns of a cause that "built up over days or
weeks", and otherwise says that twice the noise takes about twice the work.

**What it did:** it took 152 s, and 157 s on a second run, for 333 disagreements. The first 3 hours
(`head -n 540`) take 5.4 s, so 4 times the history takes 28 times as long. A simulated year, with
1,118 disagreements, takes 28 s. With waits of 1m, 12 hours take 88 s, and with random waits of 5 to
60 seconds, 36 s. Nothing else was running for any of these times.

### For the owner to decide
Each of these follows the rules as they're written. The inputs of 6 and 8 are diaries.

6. **A press to top up can stop the pump, and leave less water than no press.** If the replacement
   is on the borewell because of an airlock, the press clears that fault. So it stops, rests, runs
   dry, and rests again. With
   `roof holds 100; underground line dry; wait 25m; PRESS; wait 14m; power off; taps 40; wait 5h`,
   it lifts nothing between the press and the shutdown, and the taps run short for 1h37m28s. With
   `wait 1s` for the press, the roof gets 252 litres more and they never do. README.md tells the
   household to press before a shutdown, with no warning of this.
7. **A flapping underground empty switch all but stops the replacement.** Every change of the reading
   stops it, on either source, and costs a rest. In the first 3 hours of bug 3's history, it starts
   57 times and pumps for 9m34s. The old pump stays on the borewell, starts 4 times, and pumps for
   2h29m57s. Should the underground tank have to stay usable for a while before a changeover?
8. **One stuck roof switch leaves the house dry, with no fault.** With the full switch stuck closed,
   the button can't help either, though reading both low and full shows that a switch is wrong:
   `roof holds 960; wait 1m; roof full switch stuck; taps 50; wait 6h; PRESS; wait 6h` leaves both
   houses short for 6h40m1s. `roof low switch stuck; taps 50; wait 12h` does so for 8h40m.
9. **`trial < diary.txt`, with `--diary` forgotten, reports on other days without a word.** It prints
   3 days of seed 1, and nothing in the report says which days it's for. For `taps 150; wait 1h`, the
   litres wanted are 5032.650, where the diary's are 540.000.
