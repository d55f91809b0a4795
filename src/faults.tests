// The rules for faults are the same for both sources, and the controllers share most of them, so
// most of these tests try all four pairs. The replacement differs in keeping its dry seconds
// through a stop, in clearing faults only once for a held button, and in filling after a press.
import ./helpers { flicker, press }
import ./replacement

type Version = older | newer

fn Version.play(self, steps: Str) -> Text {
  history = helpers.history_of(steps)
  helpers.describe(match self {
    :older => helpers.play_older(history)
    :newer => replacement.play(history)
  })
}

// A source, and the steps that call for water and leave it as the only one.
table Line    | needed: Str {
  underground | "roof low; borewell empty"
  borewell    | "roof low; underground empty"
}

fn Line.dry_for(self, length: Str) -> Text {
  "{@name} line dry; wait {length}; {@name} line primed"
}

// After these steps, only its fault keeps the pump off.
fn Line.faulted(self) -> Text { "{@needed}; {@dry_for("1m")}; wait 1h" }

test "30 dry seconds are a fault, which priming the line doesn't clear" {
  (version, line) = (each(Version.all), each(Line.all))
  expect version.play(line.faulted())
    == "unsettled 3s, {line.name} 30s, no_flow 1s, no_source 1h26s"
}

test "29 dry seconds aren't a fault, and a second of flow restarts the count" {
  (version, line) = (each(Version.all), each(Line.all))
  almost = "{line.dry_for("29s")}; wait 1s"
  expect version.play("{line.needed}; wait 4s; {almost}; {almost}")
    == "unsettled 3s, {line.name} 1m1s"
}

test "a cut restarts the old controller's count of dry seconds, and only hides one from the new" {
  (version, line) = (each(Version.all), each(Line.all))
  timeline = version.play("{line.needed}; {line.name} line dry; wait 32s; {flicker}; wait 1h")
  expect timeline.starts_with("unsettled 3s, {line.name} 29s, no_power 1s")
  expect timeline.contains("{line.name} {if version == :older { 30 } else { 2 }}s, no_flow 1s")
}

test "flow that a cut hides doesn't restart the new controller's count" {
  line = each(Line.all)
  hidden = "{line.name} line primed; {flicker}; {line.name} line dry"
  expect Version.newer.play("{line.needed}; {line.name} line dry; wait 24s; {hidden}; wait 1h")
    .contains("21s, no_power 1s, unsettled 3s, resting 2m57s, {line.name} 10s, no_flow 1s")
}

test "flow from the other source, or a new fill, doesn't restart the new controller's count" {
  between =
    each("underground empty; wait 10m; underground not empty", "roof full; wait 10m; roof not full")
  timeline = Version.newer.play("roof low; underground line dry; wait 16s; {between}; wait 1h")
  expect timeline.starts_with("unsettled 3s, underground 20s")
  expect timeline.contains("underground 10s, no_flow 1s")
}

test "a fault outlasts a cut, until it's reset" {
  (version, line) = (each(Version.all), each(Line.all))
  cut = each("1s", "5h")
  steps = "{line.faulted()}; power off; wait {cut}; power on; wait 1h3s; {press}"
  expect version.play("{steps}; wait 59s")
    .ends_with("no_power {cut}, unsettled 3s, no_source 1h, {line.name} 1m")
}

test "the reset button does nothing while the power is off" {
  (version, line) = (each(Version.all), each(Line.all))
  cut = "power off; reset pressed; wait 1m; reset released; power on"
  expect version.play("{line.faulted()}; {cut}; wait 1h3s")
    .ends_with("no_power 1m, unsettled 3s, no_source 1h")
}

test "a reset works before the switches settle, and a cut doesn't bring the fault back" {
  (version, line) = (each(Version.all), each(Line.all))
  filled = "roof not low; roof full; wait 1m; roof not full"
  reset = "{flicker}; {press}; {flicker}"
  ending = match version {
    :older => "idle 1h4s, {line.name} 1m"
    :newer => "mains_wait 1m57s, {line.name} 40m, run_limit 1s, idle 18m6s, resting 1m"  // a top-up
  }

  expect version.play("{line.faulted()}; {filled}; {reset}; wait 1h; roof low; wait 1m7s")
    .ends_with("unsettled 1s, no_power 1s, unsettled 3s, {ending}")
}

test "a line that's still dry after a reset gets 30 seconds, and another fault" {
  (version, line) = (each(Version.all), each(Line.all))
  expect version.play("{line.faulted()}; {line.name} line dry; {press}; wait 1h30s")
    .ends_with("no_source 1h26s, {line.name} 30s, no_flow 1s, no_source 1h")
}

test "one reset clears both faults" {
  (version, line) = (each(Version.all), each(Line.all))
  faults = "roof low; underground line dry; borewell line dry; wait 1h"
  reset = "{line.needed}; {line.name} line primed; wait 1m; {press}"
  timeline = version.play("{faults}; {reset}; wait 59s")
  expect timeline.count("30s, no_flow 1s") == 2 and timeline.ends_with("{line.name} 1m")
}
