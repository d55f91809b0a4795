import ./helpers { Pause, flicker, press, underground_fault }
import ./inputs { Signal }
import ./simulation
import ./timeline { Source }

fn timeline_of(steps: Str) -> Text { helpers.describe(play(helpers.history_of(steps))) }

test "the replacement fills the roof from low to full" {
  expect timeline_of("wait 1m; roof low; wait 1m; roof not low; wait 20m; roof full; wait 1m")
    == "unsettled 3s, idle 1m4s, underground 21m, roof_full 53s"
}

test "a roof that reads both low and full is taken as full" {
  expect timeline_of("roof low; roof full; wait 1m") == "unsettled 3s, roof_full 57s"
}

test "the replacement runs for 40 minutes at most, and rests for half as long as it ran" {
  expect timeline_of("roof low; wait 61m3s")
    == "unsettled 3s, underground 40m, run_limit 1s, resting 19m59s, underground 1m"
}

test "a full switch that's stuck open gets one run, even if the power fails as that ends" {
  run = "roof low; wait 1m3s; roof not low; wait 39m"
  expect timeline_of("{run}; wait 5h").ends_with("underground 40m, run_limit 1s, idle 4h59m59s")
  expect timeline_of("{run}; {flicker}; wait 5h3s").ends_with("no_power 1s, unsettled 3s, idle 5h")
}

// The ways to break off a run. Each leaves a source that can be used.
table Interruption | steps: Str {
  cut              | flicker
  tank_empties     | "underground empty"
  tanker_comes     | "underground not empty"
  both_empty       | "underground empty; borewell empty; wait 1m; borewell not empty"
  fault_and_reset  | "{underground_fault}; reset pressed"
}

test "a full switch that's stuck open gets 40 minutes from the last call, whatever interrupts" (
  interruptions: List<(Pause, Interruption)>,
) {
  var steps = "roof low; wait 4s; roof not low"
  for (pause, interruption) in interruptions {
    steps.add("; wait {pause.seconds}s; {interruption.steps}; wait 1s; reset released")
  }

  history = helpers.history_of("{steps}; wait 3h")
  pumps = helpers.pump_by_second(play(history))

  // Each press gets 40 minutes from then on, in place of what was left.
  var allowed = 2400, pumped = 0, now = 0
  for span in history.spans {
    if span.inputs.reset_pressed { allowed = pumped + 2400 }
    pumped += pumps[now..now + span.seconds].count(pump => pump is not none)
    now += span.seconds
  }

  expect pumped == allowed
}

// After these steps a fill has a minute left, which it starts on in the next second.
const nearly_spent = "roof low; wait 1m3s; roof not low; wait 38m; {flicker}; wait 19m30s"

test "a fill's last second ends it, even if a cut follows at once" {
  expect timeline_of("{nearly_spent}; wait 1m; {flicker}; wait 1h3s")
    .ends_with("underground 1m, no_power 1s, unsettled 3s, idle 1h")
  expect timeline_of("{nearly_spent}; wait 59s; {flicker}; wait 1h")
    .ends_with("resting 2m57s, underground 1s, run_limit 1s, idle 56m58s")
}

test "reading low during a fill doesn't renew its limit" {
  expect timeline_of("{nearly_spent}; roof low; wait 30s; roof not low; wait 1h31s")
    .ends_with("underground 1m, run_limit 1s, idle 1h")
}

test "the next fill has a fresh 40 minutes, however the last one ended" {
  ending = each("wait 1s", "wait 2m", "wait 1m; {flicker}", "roof full; wait 9s; roof not full")
  expect timeline_of("{nearly_spent}; {ending}; roof low; wait 5m; roof not low; wait 1h")
    .contains("underground 40m, run_limit 1s, idle")
}

test "the replacement changes to the borewell and back, resting at least 3 minutes each time" {
  expect timeline_of("roof low; wait 1m; underground empty; wait 4m")
    == "unsettled 3s, underground 1m4s, source_empty 1s, resting 2m59s, borewell 53s"
  expect timeline_of("roof low; underground empty; wait 1m; underground not empty; wait 4m")
    == "unsettled 3s, borewell 1m4s, changeover 1s, resting 2m59s, underground 53s"
}

test "dry lines are faults, which outlast a cut and are cleared by a reset" {
  faults = "roof low; underground line dry; borewell line dry; wait 10m"
  expect timeline_of(faults).ends_with(
    "underground 30s, no_flow 1s, resting 2m59s, borewell 30s, no_flow 1s, no_source 5m56s"
  )
  expect timeline_of("{faults}; {flicker}; wait 1h3s; reset pressed; wait 1s")
    .ends_with("no_power 1s, unsettled 3s, no_source 1h, underground 1s")
}

type Moments = Int where 1 <= it <= 30

test "a dry line gets its fault from the 30th second that's seen, however they're interrupted" (
  interruptions: List<(Moments, Signal)>,
) {
  var steps = "roof low; underground line dry; borewell line dry"
  for (seconds, signal) in interruptions {
    if signal is :underground_line_dry | :borewell_line_dry { continue }
    steps.add("; wait {seconds}s; {signal.when_set}; wait 3m; {signal.when_cleared}")
    if signal == :power_cut { steps.add("; wait 3m") }  // The rest needs power.
  }

  // Those steps may have ended the fill, so call for water again.
  stretches = play(helpers.history_of("{steps}; wait 1s; roof low; wait 1h"))
  for source in Source.all {
    var seen = 0, faults = 0
    for at, stretch in stretches {
      if stretch.status != :running(source) { continue }
      stop = stretches[at + 1].status
      seen += if stop == :off(:no_power) { stretch.seconds - 1 } else { stretch.seconds }
      if stop == :off(:no_flow) { faults += 1 }
      expect faults == seen / 30
    }

    expect faults >= 1 and seen == 30 * faults
  }
}

test "a run that's cut off gets its whole rest, and then the fill goes on" {
  expect timeline_of("roof low; wait 1m3s; roof not low; wait 19m; {flicker}; wait 11m")
    .ends_with("underground 20m, no_power 1s, unsettled 3s, resting 9m57s, underground 1m")
}

test "a fill goes on after a change of source, though the roof no longer reads low" {
  begun = "roof low; wait 1m; roof not low"
  expect timeline_of("{begun}; underground empty; wait 4m; underground not empty; wait 4m")
    .ends_with("resting 2m59s, borewell 1m, changeover 1s, resting 2m59s, underground 53s")
  expect timeline_of(
    "underground empty; {begun}; borewell empty; wait 1h; underground not empty; wait 1m"
  ) == "unsettled 3s, borewell 1m4s, source_empty 1s, no_source 59m59s, underground 53s"
}

test "a finished fill doesn't begin again as the roof drains, or after a cut" {
  filled = "roof low; wait 1m; roof not low; roof full; wait 1m; roof not full"
  expect timeline_of("{filled}; wait 1h7s; {flicker}; wait 1h3s")
    .ends_with("roof_full 1m, idle 1h, no_power 1s, unsettled 3s, idle 1h")
}

test "a rest is put on hold during a cut" {
  expect timeline_of("roof low; wait 45m3s; power off; wait 2h; power on; wait 16m")
    .ends_with("resting 4m59s, no_power 2h, unsettled 3s, resting 14m57s, underground 1m")
}

test "the replacement waits for 2 minutes of unbroken power" {
  expect timeline_of("roof low; {flicker}; wait 90s; {flicker}; wait 3m")
    .ends_with("mains_wait 1m27s, no_power 1s, unsettled 3s, mains_wait 1m57s, underground 1m")
}

test "a press tops up a roof that isn't low, until it's full or has had 40 minutes" {
  expect timeline_of("wait 1m; {press}; wait 9m59s; roof full; wait 1m")
    == "unsettled 3s, idle 57s, underground 10m7s, roof_full 53s"
  expect timeline_of("wait 1m; {press}; wait 1h40m")
    == "unsettled 3s, idle 57s, underground 40m, run_limit 1s, idle 1h"
}

test "a top-up waits for settled switches, steady power, its rest and a usable source" {
  expect timeline_of("{press}; wait 1m2s") == "unsettled 3s, underground 1m"
  expect timeline_of("{flicker}; {press}; wait 2m59s")
    == "no_power 1s, unsettled 3s, mains_wait 1m57s, underground 1m"
  expect timeline_of("{press}; wait 50m2s; {press}; wait 10m59s")
    == "unsettled 3s, underground 40m, run_limit 1s, idle 9m59s, resting 10m, underground 1m"
  expect timeline_of(
    "underground empty; borewell empty; wait 3s; {press}; wait 59m52s; borewell not empty; wait 1m"
  ) == "unsettled 3s, no_source 1h, borewell 53s"
}

test "a top-up goes on after a cut, with the time that it has left" {
  expect timeline_of("{press}; wait 10m2s; power off; wait 5h; power on; wait 1h35m1s").ends_with(
    "10m, no_power 5h, unsettled 3s, resting 4m57s, underground 30m, run_limit 1s, idle 1h"
  )
}

test "a press isn't saved for later if the roof reads full, then or when the switches settle" {
  (before, button) = (each("wait 1s", "wait 1m"), each(press, "reset pressed"))
  timeline = timeline_of("roof full; {before}; {button}; wait 1m; roof not full; wait 1h7s")
  expect timeline.ends_with("idle 1h") and not timeline.contains("underground")
}

test "holding the button is one press, until it has been up with the power on" {
  held = "reset pressed; wait 2h"
  cut = each(flicker, "power off; reset released; wait 1m; reset pressed; wait 1m; power on")
  expect timeline_of(held) == "unsettled 3s, underground 40m, run_limit 1s, idle 1h19m56s"
  expect timeline_of("{held}; {cut}; wait 1h3s").ends_with("unsettled 3s, idle 1h")
  expect timeline_of("{held}; reset released; wait 1s; reset pressed; wait 1m")
    .ends_with("idle 1h19m57s, underground 1m")
}

test "a press during a cut only counts if the button is still down when the power returns" {
  cut = "wait 1m; power off; reset pressed; wait 1m"
  expect timeline_of("{cut}; reset released; power on; wait 3m")
    .ends_with("no_power 1m, unsettled 3s, idle 2m57s")
  expect timeline_of("{cut}; power on; wait 1s; reset released; wait 2m59s")
    .ends_with("no_power 1m, unsettled 3s, mains_wait 1m57s, underground 1m")
}

test "a press during a fill doesn't renew its limit, and gets the rest of its time afterwards" {
  begun = each("roof low; wait 4s; roof not low", "wait 3s; {press}")
  button = each(press, "reset pressed; wait 1s")
  first = "unsettled 3s, underground 40m, run_limit 1s"
  expect timeline_of("{begun}; wait 39m58s; {button}; wait 2h")
    == "{first}, resting 19m59s, underground 39m59s, run_limit 1s, idle 1h"
  expect timeline_of("{nearly_spent}; {flicker}; {button}; wait 1h45m").ends_with(
    "underground 1m, run_limit 1s, resting 2m59s, underground 39m, run_limit 1s, idle 1h"
  )
}

// After these steps a fill has just used its last second, and a press is still owed 30 minutes.
const late_press = "roof low; wait 4s; roof not low; wait 29m59s; {press}; wait 9m59s"

test "after a run limit and a cut, the first settled readings decide what a press gets" {
  cut = "{late_press}; {flicker}"
  expect timeline_of("{cut}; wait 1h")
    .contains("resting 19m57s, underground 30m, run_limit 1s, idle")
  expect timeline_of("{cut}; roof low; wait 4s; roof not low; wait 2h")
    .contains("resting 19m57s, underground 40m, run_limit 1s, idle")
  expect timeline_of("{cut}; roof full; wait 4s; roof not full; wait 1h7s")
    .ends_with("unsettled 3s, roof_full 8s, idle 1h")
}

test "a new press at a run limit gets a fresh 40 minutes, even before the switches settle" {
  before = each(late_press, "{late_press}; {flicker}")
  expect timeline_of("{before}; {press}; wait 2h").ends_with("40m, run_limit 1s, idle 1h")
}

test "the fill that finishes a press isn't renewed by a low roof, or by another press" {
  expect timeline_of("{late_press}; wait 1m; roof low; wait 1m; roof not low; wait 1h48m1s")
    .ends_with("resting 19m59s, underground 30m, run_limit 1s, idle 1h")
  expect timeline_of("{late_press}; wait 1m; {press}; wait 2h14m")
    .ends_with("30m, run_limit 1s, resting 14m59s, underground 10m, run_limit 1s, idle 1h")
}

test "a press just after a fill's last second begins another, which waits for a whole rest" {
  expect timeline_of("{press}; wait 40m2s; {press}; wait 1h")
    .ends_with("underground 40m, run_limit 1s, resting 19m59s, underground 40m, run_limit 1s")
}

type Breach = no_power | empty_or_full | fault_ignored | short_rest | needless_borewell

// Judges a pump's timeline by the spec's rules, from the outside. The controller's claims don't
// cover its wiring, and this does. The old controller's rules are to forget dry seconds at a stop,
// and to clear faults for as long as the button is down.
fn breaches(history: History, stretches: [Stretch], is_older: Bool = false) -> Set<Breach> {
  pumps = helpers.pump_by_second(stretches)
  var found = Set<Breach>(), faults = Set<Source>(), dry = Map<Source, Int>()
  var now = 0, ran = 0, rested = 0, was_down = false
  for span in Firmware.filter(history.spans) {
    for _ in 0..span.seconds {
      previous = if now > 0 { pumps[now - 1] } else { none }
      has_power = not span.inputs.power_cut
      if has_power {
        if span.inputs.reset_pressed and (is_older or not was_down) { faults = Set() }
        was_down = span.inputs.reset_pressed
      }

      is_dry = (previous == :underground and span.inputs.underground_line_dry)
        or (previous == :borewell and span.inputs.borewell_line_dry)
      if has_power and previous is some(source) {
        edit count = dry.get_or_insert(source, 0)
        count = if is_dry { count + 1 } else { 0 }
        if count == 30 {
          _ = faults.add(source)
          count = 0
        }
      } else if is_older {
        dry.clear()
      }

      if pumps[now] is some(source) {
        if previous != source {
          if ran > 0 and (rested < 180 or 2 * rested < ran) { _ = found.add(:short_rest) }
          ran = 0
        }

        if breach_by_running(source, span, faults) is some(breach) { _ = found.add(breach) }
        ran += 1
        rested = 0
      } else if has_power {
        rested += 1
      }

      now += 1
    }
  }

  found
}

fn breach_by_running(source: Source, span: FilteredSpan, faults: Set<Source>) -> Breach? {
  if span.inputs.power_cut { return :no_power }
  readings = span.readings else return :empty_or_full
  is_empty = if source == :borewell { readings.borewell_empty } else { readings.underground_empty }
  if is_empty or readings.roof_full { return :empty_or_full }
  if faults.has(source) { return :fault_ignored }
  if source == :borewell and not readings.underground_empty and not faults.has(:underground) {
    return :needless_borewell
  }

  none
}

test "the replacement keeps the rules through generated histories" (flips: List<(Signal, Pause)>) {
  history = helpers.flipping(flips)
  expect breaches(history, play(history)) == Set()
}

fn old_breaches(history: History) -> Set<Breach> {
  breaches(history, helpers.play_older(history), is_older: true)
}

test "the old controller only breaks the rules on rests and the borewell" (
  flips: List<(Signal, Pause)>,
) {
  found = old_breaches(helpers.flipping(flips))
  expect found.all(breach => breach is :short_rest | :needless_borewell)
}

test "the replacement keeps the rules for a simulated fortnight, but the old rests are short" {
  history = simulation.record(5, 14)
  expect breaches(history, play(history)) == Set()
  expect old_breaches(history).keys() == [:short_rest]
}

test "the replacement leaves the borewell when a tanker comes, and the old controller doesn't" {
  history =
    helpers.history_of("roof low; underground empty; wait 5m; underground not empty; wait 1h")
  expect breaches(history, play(history)) == Set()

  // Its 10-minute rest is also too short for the 40 minutes that it runs.
  expect old_breaches(history).keys() == [:needless_borewell, :short_rest]
}

fn expect_same_by_second(whole: History) {
  var live = Replacement()
  expect whole.spans.flat_map(span => List.filled_by(span.seconds, _ => live.tick(span.inputs)))
    == helpers.each_status(play(whole))
}

test "a second at a time, the replacement does what it does with a whole history" (
  flips: List<(Signal, Pause)>,
) {
  expect_same_by_second(helpers.flipping(flips))
}

test "a second at a time, the filter still gets over a glitch that changed no reading" {
  glitch = "roof low; wait {each(1..8)}s; roof not low; wait {each(1..10)}s"
  expect_same_by_second(helpers.history_of("wait 1m; {glitch}; roof low; wait 1m"))
}
