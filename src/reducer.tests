import ./helpers { Flips }
import ./history { Step }
import ./notation

fn reduce_all(steps: Str) -> List<Text> {
  whole = helpers.history_of(steps)
  disagreements = shadow.compare(whole).filter(phase => phase.is_disagreement())
  disagreements.map(phase => notation.lines(reduce(whole, phase)).join("; "))
}

test "a forgotten rest comes down to a second of pumping and a flicker" {
  morning = "wait 6h; borewell empty; wait 1h; roof low; wait 5m; roof full; wait 2s; roof not full"
  expect reduce_all("{morning}; wait 5m; power off; wait 20m; power on; wait 10m")
    == ["roof low; wait 4s; power off; wait 1s; power on; wait 4s"]
}

test "a cause is found though it was days before the disagreement" {
  cut_run = "roof low; wait 30m3s; power off; roof not low; wait 1h; roof full; power on"
  reduced = reduce_all("{cut_run}; wait 72h; roof not full; roof low; wait 11m")

  // The old controller counts both runs toward one limit. The new one rests 15 minutes between
  // them.
  second_run = "roof full; wait 4m54s; roof not full; wait 10m8s"
  expect reduced == ["roof low; wait 30m3s; power off; wait 1s; power on; {second_run}"]
}

fn shows(steps: [Step], goal: Actions) -> Bool {
  shadow.compare(History.from_steps(steps)).any(phase => phase.actions == goal)
}

test "a reduced history ends in its disagreement, and has no step or second to spare" (
  flips: Flips,
) {
  set_time_limit(5m)
  whole = helpers.flipping(flips)
  for phase in shadow.compare(whole).filter(each => each.is_disagreement()) {
    reduced = reduce(whole, phase)
    ending = shadow.compare(reduced).last()
    expect ending?.actions == phase.actions and ending?.seconds == 1
    expect reduced.seconds() <= phase.start + 1

    steps = reduced.steps()
    for at, step in steps {
      expect not shows(steps[..at] + steps[at + 1..], phase.actions)
      if step is :wait(seconds) and seconds > 1 {
        var shorter = copy steps
        shorter[at] = :wait(seconds - 1)
        expect not shows(shorter, phase.actions)
      }
    }
  }
}

test "a disagreement that keeps coming round is traced back one cycle, and not for weeks" {
  whole = helpers.history_of("roof low; wait 30d")
  latest =
    shadow.compare(whole).last_where(phase => phase.is_disagreement()) else panic("they agree")

  // Cycles of 50 and 60 minutes line up every 5 hours.
  expect lead_up(whole, latest).seconds() <= 5 * 3600
}

test "a run and its rest shrink together by doubling cuts" {
  // The old controller's 10 minutes of rest are over, and the new one's rest ends in the last
  // second.
  before = helpers.history_of("roof low; wait 2296s; underground empty; wait 1158s")
  ending = shadow.compare(before).last() else panic("the history isn't empty")
  best = helpers.history_of("roof low; wait 2294s; underground empty; wait 1157s")
  var search = Search { goal: ending.actions, best }
  search.repeat_cuts(before)
  expect search.best.spans.map(span => span.seconds) == [2296 - 1024, 1158 - 512]
}
