import ./helpers

const flicker = "power off; wait 1s; power on"

fn timeline_of(steps: Str) -> Text { helpers.describe(play(helpers.history_of(steps))) }

test "it fills the roof from low to full" {
  expect timeline_of("wait 1m; roof low; wait 1m; roof not low; wait 20m; roof full; wait 1m")
    == "unsettled 3s, idle 1m4s, underground 21m, roof_full 53s"
}

test "a roof that reads both low and full is taken as full" {
  expect timeline_of("roof low; roof full; wait 1m") == "unsettled 3s, roof_full 57s"
}

test "it runs for 40 minutes at most, and rests for half as long as it ran" {
  expect timeline_of("roof low; wait 61m3s")
    == "unsettled 3s, underground 40m, run_limit 1s, resting 19m59s, underground 1m"
}

test "a full switch that's stuck open gets one run, even if the power fails as that ends" {
  run = "roof low; wait 1m3s; roof not low; wait 39m"
  expect timeline_of("{run}; wait 5h").ends_with("underground 40m, run_limit 1s, idle 4h59m59s")
  expect timeline_of("{run}; {flicker}; wait 5h3s").ends_with("no_power 1s, unsettled 3s, idle 5h")
}

test "it changes to the borewell and back, with a rest of at least 3 minutes each time" {
  expect timeline_of("roof low; wait 1m; underground empty; wait 4m")
    == "unsettled 3s, underground 1m4s, source_empty 1s, resting 2m59s, borewell 53s"
  expect timeline_of("roof low; underground empty; wait 1m; underground not empty; wait 4m")
    == "unsettled 3s, borewell 1m4s, changeover 1s, resting 2m59s, underground 53s"
}

test "dry lines are faults, which outlast a cut and are cleared by a reset" {
  faults = "roof low; underground line dry; borewell line dry; wait 10m"
  expect timeline_of(faults).ends_with(
    "underground 30s, no_flow 1s, resting 2m59s, borewell 30s, no_flow 1s, no_source 5m56s"
  )
  expect timeline_of("{faults}; {flicker}; wait 1h3s; reset pressed; wait 1s")
    .ends_with("no_power 1s, unsettled 3s, no_source 1h, underground 1s")
}

test "a run that's cut off gets its whole rest, and then the fill goes on" {
  expect timeline_of("roof low; wait 1m3s; roof not low; wait 19m; {flicker}; wait 11m")
    .ends_with("underground 20m, no_power 1s, unsettled 3s, resting 9m57s, underground 1m")
}

test "a rest is put on hold during a cut" {
  expect timeline_of("roof low; wait 45m3s; power off; wait 2h; power on; wait 16m")
    .ends_with("resting 4m59s, no_power 2h, unsettled 3s, resting 14m57s, underground 1m")
}

test "it waits for 2 minutes of unbroken power" {
  expect timeline_of("roof low; {flicker}; wait 90s; {flicker}; wait 3m")
    .ends_with("mains_wait 1m27s, no_power 1s, unsettled 3s, mains_wait 1m57s, underground 1m")
}
