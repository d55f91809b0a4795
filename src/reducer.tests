import ./helpers { Flips, flicker, press, underground_fault }
import ./history { Span, Step }
import ./notation

fn reduce_all(steps: Str) -> List<Text> {
  whole = helpers.history_of(steps)
  reduce(whole, shadow.compare(whole)).map(reduced => notation.lines(reduced).join("; "))
}

test "a forgotten rest comes down to a second of pumping and a flicker" {
  morning = "wait 6h; borewell empty; wait 1h; roof low; wait 5m; roof full; wait 2s; roof not full"
  expect reduce_all("{morning}; wait 5m; power off; wait 20m; power on; wait 10m")
    == ["roof low; wait 4s; power off; wait 1s; power on; wait 4s"]
}

test "a cause is found though it was days before the disagreement" {
  cut_run = "roof low; wait 30m3s; power off; roof not low; wait 1h; roof full; power on"
  reduced = reduce_all("{cut_run}; wait 72h; roof not full; roof low; wait 11m")

  // The old controller counts both runs toward one limit. The new one rests 15 minutes between
  // them.
  second_run = "wait 4m54s; roof low; wait 10m8s"
  expect reduced
    == ["roof low; wait 30m3s; power off; roof not low; wait 1s; power on; {second_run}"]
}

fn shows(steps: [Step], goal: Actions) -> Bool {
  shadow.compare(History.from_steps(steps)).any(phase => phase.actions == goal)
}

fn expect_nothing_to_spare(reduced: History, goal: Actions) {
  ending = shadow.compare(reduced).last()
  expect ending?.actions == goal and ending?.seconds == 1

  steps = reduced.steps()
  for at, step in steps {
    expect not shows(steps[..at] + steps[at + 1..], goal)
    if step is :wait(seconds) and seconds > 1 {
      var shorter = copy steps
      shorter[at] = :wait(seconds - 1)
      expect not shows(shorter, goal)
    }
  }
}

fn expect_reduced(whole: History, budget: Budget = Budget {}) {
  phases = shadow.compare(whole)
  found = phases.filter(phase => phase.is_disagreement())
  histories = reduce(whole, phases, budget)
  expect histories.size == found.size
  var checked = Set<(List<Span>, Actions)>()
  for index, phase in found {
    reduced = histories[index]
    expect reduced.seconds() <= phase.start + 1
    if checked.add((reduced.spans, phase.actions)) {
      expect_nothing_to_spare(reduced, phase.actions)
    }
  }
}

test "a reduced history ends in its disagreement, and has no step or second to spare" (
  flips: Flips,
) {
  set_time_limit(5m)
  expect_reduced(helpers.flipping(flips))
}

test "a shared history ends in its disagreement, with nothing to spare" {
  set_time_limit(5m)
  expect_reduced(helpers.history_of("roof low; {underground_fault}; wait 12h; {flicker}; wait 12h"))
}

const no_budget = Budget { head_start: 0, per_second: 0, per_trace: 0 }

test "with no budget, a history ends in its disagreement, with nothing to spare" (flips: Flips) {
  set_time_limit(5m)
  whole = helpers.flipping(flips)
  phases = shadow.compare(whole)
  histories = reduce(whole, phases, no_budget)
  found = phases.filter(phase => phase.is_disagreement())
  expect histories.size == found.size
  for index, phase in found { expect_nothing_to_spare(histories[index], phase.actions) }
}

test "if the budget runs out, each history ends in its disagreement, with nothing to spare" {
  set_time_limit(5m)
  trouble = each(
    "underground empty; wait 10s; underground not empty; wait 10s; ".repeat(2160),
    "underground line dry; {"{press}; wait 24h; ".repeat(30)}",
  )
  budget = Budget { head_start: 20 * day_seconds, per_second: 1, per_trace: 5 * day_seconds }
  expect_reduced(helpers.history_of("roof low; {trouble}"), budget)
}

test "once one cause has used its share of the budget, a new cause is still traced" {
  // Both causes have the old pump starting on the borewell, while the new one still rests.
  fill = "roof not full; wait 1m; {flicker}; wait 1m; roof full; wait 1h; "
  tank_empty = "underground empty; {fill.repeat(100)}underground not empty"
  whole = helpers.history_of("roof low; {tank_empty}; underground line dry; {fill}")
  budget = Budget { head_start: 10 * day_seconds, per_second: 0 }
  histories = reduce(whole, shadow.compare(whole), budget).map(reduced => notation.lines(reduced))
  expect histories[..100].all(lines => lines.has("underground empty"))
  expect histories[100].has("underground line dry")
}

test "an old cause isn't confused with another that looked the same" {
  // Each fill ends with the old pump starting on the borewell, while the new one still rests.
  rest = "roof full; wait 12h; roof not full"
  cut = "wait 1m; {flicker}; wait 1m; {rest}"
  tank_empty = "underground empty; {cut}; underground not empty"
  long_run = "wait 51m; {rest}"
  reduced = reduce_all(
    "roof low; {underground_fault}; {rest}; {tank_empty}; {cut}; {long_run}; {cut}; wait 1s"
  )

  after_fault = "roof low; underground line dry; wait 34s; {flicker}; wait 4s"
  expect reduced == [
    "roof low; underground empty; wait 4s; {flicker}; wait 4s",
    after_fault,
    "roof low; underground line dry; wait 1h34s",
    after_fault,
  ]
}
