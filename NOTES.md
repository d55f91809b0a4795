# Notes

## Open questions
None.

## Rules that must always hold
1. The pump never runs while its source reads empty or the roof tank reads full.
2. A power cut never clears a fault.
3. A power cut never shortens a required rest.
4. The borewell is chosen only when the underground tank can't be used.
5. When the roof needs water and nothing forbids pumping, the pump runs.
6. Every disagreement is reported, with a history that really shows it, and that has no step or
   second to spare.
7. The replacement never pumps for more than 40 minutes in one fill, however often it's interrupted.
8. A power cut never gives back a fill's pumping time, or a dry second that was counted.
9. In a trial, each roof's water adds up to the millilitre: the start plus all that's lifted equals
   what's served, spilled and left.
10. Both houses of a trial get the same days, whatever either pump does.
11. The replacement keeps every one of its rules in its own house too.
12. Every press gets a full roof or 40 minutes of pumping, as soon as the pump may run. The pump
    never runs for longer than that after the last press or low reading.
13. One press begins one fill at most, however long it's held.
14. Only a new press clears a fault.

## Other rules
- The pump's rules bind only the replacement. The old controller breaks rules 3, 4, 8 and 14, in the
  parts that are being replaced.
- "Reads" means after the filter. So the pump runs on for the 8 seconds that the filter takes to
  believe a switch, and a stuck switch is believed.
- A switch that never settles raises no fault. One that chatters evenly keeps its last reading, and
  after a cut it keeps both pumps off.
- The underground tank can't be used when it reads empty, or has a fault.
- The borewell is "chosen" all through a run, so the replacement stops it as soon as the underground
  tank can be used again.
- Time without power doesn't count as rest, since the controller has no clock that runs through a
  cut.
- In `simulate`, the old controller's pump moves the water. Both see the same switches, so the
  replacement's timeline is what it would have ordered.
- The way that histories are reduced may change, so long as each keeps README.md's promises.
- A reduced history only has to end as its disagreement did. So it may lean on a power cut, though
  the two would have disagreed without one.
- A disagreement begins whenever a pump starts or stops and the two then differ, in whether they run
  or in their source. It ends at the next start or stop. Being off for different reasons isn't one.
- Disagreements that reduce to the same history are listed together, above one copy of it.
- A cause that lasts, such as a fault or a stuck switch, is only traced once. A disagreement shares
  the history of the last one like it, if its cause is older than that one, and over 6 hours old.
  Alike means the same inputs, and the same pumps and reasons, then and at the start or stop before.
- Tracing has a budget of work, which grows with the history's length. A disagreement that it can't
  cover shares the history of the last one like it, or else of the last with the same headline. If
  there's none, it gets a lookalike. The same input always gives the same report.
- A history begins with new controllers and steady power. The filter has its first readings in the
  fourth second, and does again after each cut.
- A reduced history is of switch contacts and not of water, so a tank may empty in seconds there.
- A roof that reads both low and full is taken as full.
- A fill's 2,400th pumped second ends it, even if a cut follows at once. The stop is a "run limit".
- The next fill begins when the roof reads low or reset is pressed, which may be at once, though the
  pump still stops and rests. It has a fresh 40 minutes. Reading low during a fill doesn't renew
  them, and nor does a press.
- A press is remembered, through cuts too, until the roof reads full or the pump has run for 40
  minutes since it, counting the press's own second. Only the latest press counts.
- If a press is still remembered at a run limit, another fill begins in the next second with settled
  switches, with only what's left of the press's 40 minutes. It has a fresh 40 if the roof reads low
  in that second, or there's a new press by then.
- Changing source stops the pump, so it takes a rest. So does a run that a cut ends.
- A source's count of dry seconds only returns to zero when water is seen to flow from it, or when
  it gets its fault. The reset button doesn't change it, and nor does a new fill.
- A press counts in the first second with power in which the button is down. There's no other until
  it has been up with the power on, so holding it through a cut is still one press.
- A press that comes and goes during a cut does nothing.
- A press begins no fill if the roof reads full in that second, and isn't saved for later. Before
  the switches settle the roof doesn't read full, so a fill begins, and ends if it then does.
- A press clears the replacement's faults once, in the second in which it counts. The old controller
  clears them in every second with power in which the button is down.
- A history has to end with a wait, unless it's empty, and can't undo a change before the next wait.
- Only a whole day gets a chart. A column is 20 minutes, and shows the last source used in it.
- A seed's days are drawn from the same random numbers as the old house's bounces. So a change to
  the old pump would change the later days, for both houses alike. The new pump can't affect them.
- In each second the floats move, the controller decides, the pump lifts, the roof spills what
  doesn't fit, and only then do the taps draw, deliveries arrive and the borewell recharge.
- A line is dry to its controller when its source holds less than a second's pumping. Whatever is
  there is still lifted, so an emptied borewell gets a fault without any "pumping dry".
- A diary has to end with a wait too, unless it's empty. A rate, a level or anything else that's
  changed twice before a wait is refused at the first of those lines. A line that says what's
  already so isn't a change.
- A diary's numbers are plain digits, with no sign, point or commas.
