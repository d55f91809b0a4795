// These tests count what's played to write a report, which is a steadier measure than the clock.
// slow/speed.sh times the built program.
import random
import ./firmware { Firmware }
import ./helpers { flicker, press }
import ./inputs { Signal }
import ./report

// In days. A span takes about as long to play as 20 seconds do.
fn days_played(steps: Str) -> Int {
  first = Firmware.filter.calls.size
  _ = report.write(helpers.history_of(steps))
  calls = Firmware.filter.calls[first..]
  calls.sum(call => call.args.spans.sum(span => span.seconds + 20)) / 86_400
}

// A simulated year's report plays about twice this many days.
const half_a_year_of_work = 3000

test "half a day of a flapping switch takes less work than a simulated year" {
  set_time_limit(2m)
  flap = "underground empty; wait 10s; underground not empty; wait 10s; "
  expect days_played("roof low; {flap.repeat(2160)}") < half_a_year_of_work
}

test "so do weeks of presses on a dry line" {
  set_time_limit(2m)
  trouble = each(
    "borewell line dry; " + "{press}; wait 10s; {flicker}; wait 8h; ".repeat(84),
    "{press}; wait 24h; ".repeat(30),
  )
  expect days_played("roof low; underground line dry; {trouble}") < half_a_year_of_work
}

test "so do 120 days of a low roof, with three cuts a day" {
  set_time_limit(2m)
  var rng = random.new(1), steps = "roof low"
  for _ in 0..120 * 3 {
    cut = rng.between(1, 600)
    before = rng.between(1, 8 * 3600 - cut - 1)
    after = 8 * 3600 - cut - before
    steps.add("; wait {before}s; power off; wait {cut}s; power on; wait {after}s")
  }

  expect days_played(steps) < half_a_year_of_work
}

// A low roof, perhaps with a bad source, and then a few changes that are repeated for three weeks,
// or 3,000 times. Each lasts anything from a second to a day.
fn routine(seed: Int) -> Text {
  var rng = random.new(seed), start = "roof low", changes = ""
  for signal in [Signal.underground_empty, Signal.underground_line_dry, Signal.borewell_line_dry] {
    if rng.chance(0.3) { start.add("; {signal.when_set}") }
  }

  troubles = [Signal.power_cut, Signal.underground_empty, Signal.roof_full, Signal.reset_pressed]
  count = rng.between(1, 2)
  for signal in rng.sample(troubles, count) {
    for change in [signal.when_set, signal.when_cleared] {
      longest = [12, 60, 900, 86_400][rng.below(4)]
      changes.add("; {change}; wait {rng.between(1, longest)}s")
    }
  }

  repeats = min(21 * 86_400 / helpers.history_of(changes).seconds(), 3000)
  "{start}; wait 4s{changes.repeat(repeats)}"
}

test "so does any routine of trouble" {
  set_time_limit(2m)
  expect days_played(routine(each(0..10))) < half_a_year_of_work
}
