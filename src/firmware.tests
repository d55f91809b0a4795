// These tests call the real C code.
import ./days { level_switches }
import ./helpers { flicker, underground_fault }

// What the roof's low switch reads in each second: 1, 0, or ? while there are no readings.
fn roof_low_readings(steps: Str) -> Text {
  var marks = ""
  for span in Firmware.filter(helpers.history_of(steps).spans) {
    mark = match span.readings?.roof_low {
      some(true) => "1"
      some(false) => "0"
      none => "?"
    }

    marks.add(mark.repeat(span.seconds))
  }

  marks
}

test "the filter settles in 4 seconds, and believes a change in 8" {
  expect roof_low_readings("wait 5s; roof low; wait 9s") == "???00" + "000000011"
  expect roof_low_readings("roof low; wait 5s; roof not low; wait 9s") == "???11" + "111111100"
}

test "the filter ignores a glitch" {
  expect not roof_low_readings("wait 5s; roof low; wait 7s; roof not low; wait 9s").contains("1")
}

test "the filter believes a noisy switch that's mostly closed" {
  noise = "roof low; wait 3s; roof not low; wait 1s; ".repeat(5)
  expect roof_low_readings("wait 4s; {noise}") == "???0" + "00000000000001111111"
}

test "the filter starts again after a power cut" {
  expect roof_low_readings("roof low; wait 5s; {flicker}; wait 5s") == "???11????11"
}

test "there are no readings until every switch has settled" {
  switch = each(level_switches)
  noise = "{switch.when_set}; wait 1s; {switch.when_cleared}; wait 1s; ".repeat(3)
  expect roof_low_readings("{noise}wait 5s") == "?????????00"
}

test "each switch that holds still is read as it is" (before: Switches, contacts: Switches) {
  spans = [before, contacts].map(held => Span { inputs: Inputs { contacts: held }, seconds: 8 })
  expect Firmware.filter(spans).last()?.readings == contacts
}

test "each switch takes 8 seconds to be believed, either way" {
  switch = each(level_switches)
  history =
    helpers.history_of("wait 4s; {switch.when_set}; wait 9s; {switch.when_cleared}; wait 9s")
  (open, closed) = (Switches {}, history.spans[1].inputs.contacts)
  readings =
    Firmware.filter(history.spans).flat_map(span => List.filled(span.seconds, span.readings))
  expect readings.size == 22
  for now in 3..22 {
    expect readings[now] == if 11 <= now < 20 { closed } else { open }
  }
}

fn play(steps: Str) -> Text {
  helpers.describe(helpers.play_older(helpers.history_of(steps)))
}

test "the old controller fills the roof from low to full" {
  expect play("roof low; wait 1m; roof not low; wait 20m; roof full; wait 1m")
    == "unsettled 3s, underground 21m4s, roof_full 53s"
}

test "the old controller runs for 40 minutes at most, and then rests for 10" {
  expect play("roof low; wait 51m3s")
    == "unsettled 3s, underground 40m, run_limit 1s, resting 9m59s, underground 1m"
  expect play("roof low; wait 1m3s; roof not low; wait 50m")
    == "unsettled 3s, underground 40m, run_limit 1s, idle 10m59s"
}

test "the old controller stays on the borewell until that's empty" {
  expect play(
    "roof low; underground empty; wait 1m; underground not empty; wait 5m; borewell empty; wait 11m"
  ) == "unsettled 3s, borewell 6m4s, source_empty 1s, resting 9m59s, underground 53s"
}

test "the old controller goes back to the borewell after a rest, until the fill is over" {
  tanker = "roof low; underground empty; wait 1m3s; underground not empty"
  expect play("{tanker}; wait 50m")
    == "unsettled 3s, borewell 40m, run_limit 1s, resting 9m59s, borewell 1m"
  expect play("{tanker}; roof full; wait 1h; roof not full; wait 1m7s")
    == "unsettled 3s, borewell 1m7s, roof_full 1h, underground 1m"
}

test "the old controller changes to the borewell when the underground tank is empty" {
  expect play("roof low; wait 1m; underground empty; wait 11m")
    == "unsettled 3s, underground 1m4s, source_empty 1s, resting 9m59s, borewell 53s"
}

test "the old controller remembers a fault through a cut, until it's reset" {
  fault = "roof low; borewell empty; {underground_fault}"
  expect play("{fault}; {flicker}; wait 1h3s; reset pressed; wait 1s").ends_with(
    "30s, no_flow 1s, no_source 26s, no_power 1s, unsettled 3s, no_source 1h, underground 1s"
  )
}

test "the old controller remembers whole minutes of run time through a cut" {
  expect play("roof low; wait 30m33s; power off; wait 5h; power on; wait 10m4s")
    .ends_with("underground 30m30s, no_power 5h, unsettled 3s, underground 10m, run_limit 1s")
}

test "the old controller forgets a rest in a cut" {
  expect play("roof low; wait 41m; {flicker}; wait 4s")
    .ends_with("resting 56s, no_power 1s, unsettled 3s, underground 1s")
}

test "the old controller forgets a fill in a cut" {
  expect play("roof low; wait 1m3s; roof not low; wait 1m; {flicker}; wait 1h3s")
    .ends_with("underground 2m, no_power 1s, unsettled 3s, idle 1h")
}
