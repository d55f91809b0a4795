// These tests count what's played to write a report, which is a steadier measure than the clock.
// slow/speed.sh times the built program.
import random
import ./firmware { Firmware }
import ./helpers { flicker, press, underground_fault }
import ./inputs { Signal }
import ./report

// All that's played, over and over, for one report. With a noisy switch, the spans are what costs.
data Work { seconds: Int, spans: Int }

fn work_for(steps: Str) -> Work {
  first = Firmware.filter.calls.size
  _ = report.write(helpers.history_of(steps))
  calls = Firmware.filter.calls[first..]
  Work {
    seconds: calls.sum(call => call.args.spans.sum(span => span.seconds)),
    spans: calls.sum(call => call.args.spans.size),
  }
}

// A span takes about as long to play as 20 seconds do.
fn Work.days(self) -> Int { (@seconds + 20 * @spans) / 86_400 }

// ---- The work grows in step with the history

test "with a fault that nobody resets, twice the days take about twice the work" {
  set_time_limit(5m)
  fault = "roof low; {underground_fault}"
  expect work_for("{fault}; wait 2d").seconds < 3 * work_for("{fault}; wait 1d").seconds
}

// Things that happen once, and that a controller may then remember for good.
table Cause         | steps: Str {
  nothing           | "roof low"
  underground_fault | "roof low; {underground_fault}"
  tanker            | "roof low; underground empty; wait 1m; underground not empty"
  pumps_out_of_step | "roof low; wait 1m; {flicker}"
}

// What happens day after day. In all but the last, the roof's low switch is stuck.
type Routine = quiet | nightly_reset | cuts | fills

fn Routine.steps(self, count: Int) -> Text {
  var rng = random.new(1)
  days = List.filled_by(count, _ => match self {
    :quiet => "wait 1d"
    :nightly_reset => "wait 1d; {press}"
    :cuts => "wait {rng.between(10, 1430)}m; {flicker}; wait {rng.between(10, 1430)}m; {flicker}"
    :fills => "roof not full; wait 10m; {flicker}; wait 20m; roof full; wait 8h; ".repeat(3)
  })

  "{days.join("; ")}; wait 1s"
}

test "whatever the controllers remember, twice the days take about twice the work" {
  set_time_limit(10m)
  (cause, routine) = (each(Cause.all), each(Routine.all))
  expect work_for("{cause.steps}; {routine.steps(4)}").seconds
    < 3 * work_for("{cause.steps}; {routine.steps(2)}").seconds
}

test "four times the noise on a switch takes about four times the work" {
  set_time_limit(5m)
  glitch = "wait 3s; borewell empty; wait 1s; borewell not empty; "
  expect work_for("roof low; {glitch.repeat(400)}wait 25m").spans
    < 8 * work_for("roof low; {glitch.repeat(100)}wait 45m").spans
}

test "four times the noise on any wire takes about four times the work, for either disagreement" {
  set_time_limit(5m)
  signal = each(Signal.all.filter(wire => wire != :power_cut))
  (usual, odd) = match signal {
    :roof_low => (signal.when_set, signal.when_cleared)
    else => (signal.when_cleared, signal.when_set)
  }

  // Half an hour of pumping leads to a rest that differs, or to a run that's remembered.
  ending = each("underground empty; wait 20m", "{flicker}; wait 11m")
  work = [50, 200].map(count => {
    noise = "wait {1800 / count - 1}s; {odd}; wait 1s; {usual}; ".repeat(count)
    work_for("roof low; {noise}wait 1s; {ending}").spans
  })

  expect work[1] < 8 * work[0]
}

// ---- Weeks of trouble take less work than a simulated year

// A simulated year's report plays about twice this many days.
const half_a_year_of_work = 3000

test "half a day of a flapping switch takes less work than a simulated year" {
  set_time_limit(2m)
  flap = "underground empty; wait 10s; underground not empty; wait 10s; "
  expect work_for("roof low; {flap.repeat(2160)}").days() < half_a_year_of_work
}

test "weeks of presses on a dry line take less work than a simulated year" {
  set_time_limit(2m)
  trouble = each(
    "borewell line dry; " + "{press}; wait 10s; {flicker}; wait 8h; ".repeat(84),
    "{press}; wait 24h; ".repeat(30),
  )
  expect work_for("roof low; underground line dry; {trouble}").days() < half_a_year_of_work
}

test "120 days of a low roof and three cuts a day take less work than a simulated year" {
  set_time_limit(2m)
  var rng = random.new(1), steps = "roof low"
  for _ in 0..120 * 3 {
    cut = rng.between(1, 600)
    before = rng.between(1, 8 * 3600 - cut - 1)
    after = 8 * 3600 - cut - before
    steps.add("; wait {before}s; power off; wait {cut}s; power on; wait {after}s")
  }

  expect work_for(steps).days() < half_a_year_of_work
}

// A low roof, perhaps with a bad source, and then a few changes that are repeated for three weeks,
// or 3,000 times. Each lasts anything from a second to a day.
fn drawn_trouble(seed: Int) -> Text {
  var rng = random.new(seed), start = "roof low", changes = ""
  for signal in [Signal.underground_empty, Signal.underground_line_dry, Signal.borewell_line_dry] {
    if rng.chance(0.3) { start.add("; {signal.when_set}") }
  }

  troubles = [Signal.power_cut, Signal.underground_empty, Signal.roof_full, Signal.reset_pressed]
  count = rng.between(1, 2)
  for signal in rng.sample(troubles, count) {
    for change in [signal.when_set, signal.when_cleared] {
      longest = [12, 60, 900, 86_400][rng.below(4)]
      changes.add("; {change}; wait {rng.between(1, longest)}s")
    }
  }

  repeats = min(21 * 86_400 / helpers.history_of(changes).seconds(), 3000)
  "{start}; wait 4s{changes.repeat(repeats)}"
}

test "any routine of trouble takes less work than a simulated year" {
  set_time_limit(2m)
  expect work_for(drawn_trouble(each(0..10))).days() < half_a_year_of_work
}
