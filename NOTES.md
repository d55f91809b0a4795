# Notes

## Rules that must always hold
The first seven bind only the replacement. The old controller breaks those on sources, cuts and
faults, in the parts that are being replaced.

1. **Safety.** The pump never runs while its source reads empty or the roof tank reads full.
2. **Sources.** The borewell is only used while the underground tank reads empty or has a fault.
3. **Cuts.** A power cut never clears a fault or shortens a required rest, and never gives back a
   fill's pumping time or a dry second that was counted.
4. **Faults.** Only a new press clears a fault.
5. **Supply.** When the roof needs water and nothing forbids pumping, the pump runs.
6. **Fills.** The pump never runs for more than 40 minutes in one fill, however often it's
   interrupted, or for more than 40 minutes after the last press or low reading.
7. **Presses.** Every press gets a full roof or 40 minutes of pumping, as soon as the pump may run.
   It begins one fill at most, however long it's held. The fill that finishes a late press is that
   press's one fill.
8. **Reports.** Every disagreement is reported, with a history that really shows it, and that has no
   step or second to spare.
9. **Trials.** Both houses get the same days, whatever either pump does, and the replacement keeps
   all of its rules in its own house. Each roof's water adds up to the millilitre: the start plus
   all that's lifted equals what's served, spilled and left.

## Other rules

### The controllers
- A history begins with steady power, so the replacement needn't wait 2 minutes at its start.
- A switch that chatters evenly keeps its last reading.
- A roof that reads both low and full is taken as full.
- Changing source stops the pump, so it takes a rest. So does a run that a cut ends.
- A fill's 2,400th pumped second ends it, even if a cut follows at once, and reading low doesn't put
  that off. The next fill may begin at once with a fresh 40 minutes, but the pump still rests.
- A press counts in the first second with power in which the button is down, and that second is part
  of its 40 minutes. Before the switches settle the roof doesn't read full, so a press then begins a
  fill, which ends if they settle on full.
- If a press is still owed time at a run limit, the fill that finishes it begins in the next second
  with settled switches. It has a fresh 40 minutes instead if the roof reads low in that second, or
  there's a new press by then.

### Reports
- A disagreement is traced to its own cause, unless that's over 6 hours old and older than the last
  disagreement in the same circumstances, or tracing runs out of a budget of work that grows with
  the history's length. It then shares the history of the last one in the same circumstances, or
  else of the last of its kind, or else gets a made-up one. The same input always gives the same
  report.
- Two disagreements are of the same kind if each pump does the same, from the same source and for
  the same reason. Their circumstances are the same if the inputs are too, and so is what the pumps
  did at the start or stop before.

### Histories and diaries
- Each has to end with a wait, unless it's empty. Anything that's changed twice before a wait is
  refused, at the first of those lines. A line that says what's already so isn't a change.
- A diary's numbers are plain digits, with no sign, point or commas.

### The house
- In each second the floats move, the controller decides, the pump lifts, the roof spills what
  doesn't fit, and only then do the taps draw, deliveries arrive and the borewell recharge.
- A line is dry to its controller when its source holds less than a second's pumping. Whatever is
  there is still lifted, so an emptied borewell gets a fault without any "pumping dry".
- A seed's days are drawn from the same random numbers as the old house's bounces. So a change to
  the old pump would change the later days, for both houses alike. The new pump can't affect them.
