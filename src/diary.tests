import ./helpers
import ./reader { TimeProblem }

fn diary_of(steps: Str) -> Diary { parse(helpers.as_lines(steps)) }

pub fn mistake(steps: Str) -> BadLine? {
  _ = diary_of(steps) catch bad { return bad }
  none
}

expect parse("").entries.is_empty() and parse("# nothing yet\n\n").entries.is_empty()

test "a rate or an event lasts until a line changes it" {
  parsed =
    diary_of("taps 150 # a bath; wait 1m; power off; delivery 10000; wait 2s; taps 0; wait 1d")
  expect parsed.entries == [
    Entry { events: [:tap(150)], seconds: 60 },
    Entry { events: [:tap(150), :delivery(10_000), :power_cut], seconds: 2 },
    Entry { events: [:delivery(10_000), :power_cut], seconds: 86_400 },
  ]
}

table Trouble | begins: Str            | ends: Str                 | event: Event {
  taps        | "taps 1"               | "taps 0"                  | :tap(1)
  delivery    | "delivery 1"           | "delivery 0"              | :delivery(1)
  cut         | "power off"            | "power on"                | :power_cut
  reset       | "reset pressed"        | "reset released"          | :reset
  underground | "underground line dry" | "underground line primed" | :airlock(:underground)
  borewell    | "borewell line dry"    | "borewell line primed"    | :airlock(:borewell)
}

fn expect_event(begins: Str, ends: Str, event: Event) {
  expect diary_of("{begins}; {begins}; wait 1s; {ends}; wait 2s").entries
    == [Entry { events: [event], seconds: 1 }, Entry { events: [], seconds: 2 }]

  // Its change has to last some time.
  expect mistake("wait 1s; {begins}; {ends}; wait 1s") == TimeProblem.no_time.on_line(2)
  expect mistake("wait 1s; {begins}") == TimeProblem.no_time.on_line(2)
}

test "each event has a line that begins it, and one that ends it" {
  trouble = each(Trouble.all)
  expect_event(trouble.begins, trouble.ends, trouble.event)
}

test "each float has a line that sticks it and one that frees it, but none that sets its switch" {
  switch = each(level_switches)
  name = switch.name.replace("_", " ")
  expect_event("{name} switch stuck", "{name} switch free", :stuck(switch))
  expect mistake("{each(switch.when_set, switch.when_cleared)}; wait 1s")
    == Problem.sets_switch.on_line(1)
}

test "a tank can start with anything from nothing to its capacity" {
  (tank, litres) =
    each((TankName.roof, 1000), (TankName.underground, 4000), (TankName.borewell, 700))
  expect diary_of("{tank.name} holds 0; wait 1s").house.water(tank) == 0
  expect mistake("{tank.name} holds {litres + 1}; wait 1s") == Problem.bad_level.on_line(1)

  full = diary_of("{tank.name} holds {litres}; wait 1s").house
  for other in TankName.all {
    expect full.water(other) == if other == tank { litres * 1000 } else { House().water(other) }
  }
}

test "a mistake is reported at its line, and a line that changes nothing isn't one" {
  expect mistake("roof holds 5; wait 1s; roof holds 5; wait 1s") == Problem.late_level.on_line(3)
  expect mistake("roof holds 5; roof holds 6; wait 1s") == TimeProblem.no_time.on_line(1)
  expect mistake("roof holds 5; roof holds 5; wait 1s") is none
  expect mistake("roof holds 5") == TimeProblem.no_time.on_line(1)
  expect mistake("taps 5; power off; taps 6; wait 1s") == TimeProblem.no_time.on_line(1)
  expect mistake("taps 0; taps 6; wait 1s") is none
  expect mistake("wait 3660d") is none
  expect mistake("wait 3660d; taps 1; wait 1s") == TimeProblem.too_long.on_line(3)
  expect mistake("wait 0s") == TimeProblem.bad_wait.on_line(1)
  expect mistake("attic holds 5; wait 1s") == Problem.unknown_entry.on_line(1)
  expect mistake("power off switch stuck; wait 1s") == Problem.unknown_entry.on_line(1)
  expect mistake("roof low switch noisy; wait 1s") == Problem.unknown_entry.on_line(1)
  expect mistake("taps; wait 1s") == Problem.unknown_entry.on_line(1)
}

test "a number is whole, and within its limits" {
  number = each("10001", "-1", "+1", "1.5", "1,000", "5 6", "lots", "99999999999999999999")
  expect mistake("{each("taps", "delivery")} {number}; wait 1s") == Problem.bad_rate.on_line(1)
  expect mistake("underground holds {number}; wait 1s") == Problem.bad_level.on_line(1)
}

test "a history still refuses a diary's own lines" {
  line =
    each("taps 1", "delivery 0", "roof holds 5", "roof low switch stuck", "roof full switch free")
  expect notation.mistake("{line}\nwait 1s")
    == BadLine { number: 1, message: notation.unknown_step }
}
