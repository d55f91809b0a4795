import ./helpers { Flips, flicker, press }
import ./shadow { Action }
import ./timeline { Reason, Source }

// All that either controller can do while one of the pumps runs. The power is then on and the roof
// isn't full, for both of them.
fn shared_actions() -> List<Action> {
  var actions = List<Action>()
  for source in Source.all {
    actions.push(Action { previous: none, status: :running(source) })
    actions.push(Action { previous: source, status: :running(source) })
    for reason in [Reason.source_empty, Reason.no_flow, Reason.run_limit] {
      actions.push(Action { previous: source, status: :off(reason) })
    }
  }

  for reason in [Reason.idle, Reason.no_source, Reason.resting] {
    actions.push(Action { previous: none, status: :off(reason) })
  }

  actions
}

// They share a filter, so neither pumps from a source that the other has just found empty.
fn Action.rules_out(self, other: Action) -> Bool {
  @status == :off(:source_empty) and @previous == other.status.source()
}

fn every_kind() -> List<Actions> {
  only_newer = [
    Action { previous: none, status: :off(:mains_wait) },
    Action { previous: :borewell, status: :off(:changeover) },
  ]

  var kinds = List<Actions>()
  for older in shared_actions() {
    for newer in shared_actions() + only_newer {
      is_change = older.status.source() != older.previous or newer.status.source() != newer.previous
      if not is_change or older.status.source() == newer.status.source() { continue }
      if older.rules_out(newer) or newer.rules_out(older) { continue }
      kinds.push(Actions { older, newer })
    }
  }

  kinds
}

expect every_kind().size == 64

test "there are no other kinds of disagreement" (flips: Flips) {
  kinds = every_kind()
  for phase in shadow.compare(helpers.flipping(flips)) {
    if phase.is_disagreement() { expect kinds.has(phase.actions) }
  }
}

fn expect_ends_in(found: History, goal: Actions) {
  ending = shadow.compare(found).last()
  expect ending?.actions == goal and ending?.seconds == 1
  expect found.spans.size <= 9
}

test "every kind of disagreement has a made-up history" {
  set_time_limit(2m)
  goal = each(every_kind())
  expect_ends_in(from_any_signals(goal) else panic("none was found"), goal)
}

test "a made-up history only changes what the real one does, even if both pumps act at once" {
  real = helpers.history_of(
    "roof low; wait 1d; underground empty; wait 1d; underground not empty; wait 1d"
  )
  goal = Actions {
    older: Action { previous: :borewell, status: :off(:run_limit) },
    newer: Action { previous: none, status: :running(:underground) },
  }

  found = find(goal, real) else panic("none was found")
  expect_ends_in(found, goal)
  expect found.spans.all(span => real.spans.any(each => each.inputs == span.inputs))
}

test "a made-up history changes other signals when the real ones can't do it in a few steps" {
  // With both lines dry, a fill takes 40 presses to reach its limit.
  day = "{press}; wait 10s; {flicker}; wait 8h; "
  real = helpers.history_of("roof low; underground line dry; borewell line dry; {day.repeat(120)}")
  goal = Actions {
    older: Action { previous: :borewell, status: :running(:borewell) },
    newer: Action { previous: :underground, status: :off(:run_limit) },
  }

  expect shadow.compare(real).any(phase => phase.actions == goal)
  expect_ends_in(find(goal, real) else panic("none was found"), goal)
}
