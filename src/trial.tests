import ./firmware { Firmware }
import ./helpers
import ./history { Span }

fn spans_played_since(call: Int) -> List<Span> {
  Firmware.play.calls[call..].flat_map(each => copy each.args.spans)
}

test "the old pump gets the inputs that it gets in a simulation, and does the same" {
  seed = each(1, 5)
  recorded = simulation.record(seed, 6)
  (in_simulation, calls) = (spans_played_since(0), Firmware.play.calls.size)
  Outcome { older, newer } = simulated(seed, 6)
  expect spans_played_since(calls) == in_simulation

  stretches = helpers.play_older(recorded)
  runs = stretches.filter(stretch => stretch.status is :running(_))
  expect older.starts == runs.size and older.pumped_seconds == runs.sum(run => run.seconds)
  expect older.faults == stretches.count(stretch => stretch.status == :off(:no_flow))

  // The new pump goes its own way, through the same days.
  expect newer.pumped_seconds != older.pumped_seconds and newer.wanted == older.wanted
}

test "the same seed gives the same trial, and another doesn't" {
  expect simulated(7, 2) == simulated(7, 2)
  expect simulated(8, 2) != simulated(7, 2)
}

fn trial_of(steps: Str) -> Outcome { from_diary(diary.parse(helpers.as_lines(steps))) }

test "each fault is counted, even if reset clears it at once" {
  airlock = "roof holds 0; underground line dry"

  // Each run lasts 30 seconds, and the rests are of 10 minutes and of 3. A held button only clears
  // the old controller's faults.
  Outcome { older, newer } = trial_of("{airlock}; reset pressed; wait 1h")
  expect (older.starts, older.faults, older.dry_seconds) == (6, 6, 180)
  expect (newer.starts, newer.faults, newer.dry_seconds) == (2, 1, 30)

  // The hour ends in the new pump's last run.
  pressed = trial_of("{airlock}; {"{helpers.press}; wait 1s; ".repeat(1800)}").newer
  expect (pressed.starts, pressed.faults, pressed.dry_seconds) == (18, 17, 17 * 30 + 27)
}

test "a second that a cut hides from the controller is still pumped dry" {
  outcome = trial_of("roof holds 0; underground line dry; wait 33s; power off; wait 1m")
  for tally in [outcome.older, outcome.newer] {
    expect tally.dry_seconds == 30 and tally.faults == 0
  }
}

test "an emptied borewell gets a fault, though it lifts a trickle in every second" {
  empty = "roof holds 0; underground holds 0; borewell holds 0"
  outcome = trial_of("{empty}; borewell empty switch stuck; wait 1h")
  for tally in [outcome.older, outcome.newer] {
    expect (tally.from_borewell, tally.dry_seconds, tally.faults) == (32 * 50, 0, 1)
  }
}
