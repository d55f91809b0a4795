// Spends that long with just these events, and returns the inputs in the next second.
fn House.spend(edit self, minutes: Int, pump: Source?, events: [Event] = []) -> Inputs {
  var rng = random.new(1)
  for _ in 0..minutes * 60 {
    _ = @sense(events, edit rng)
    _ = @move_water(events, pump)
  }

  @sense(events, edit rng)
}

test "pumping moves water to the roof, and lifts its full switch" {
  var house = House()
  inputs = house.spend(14, :underground)
  expect house.roof.water == 978_000 and house.underground.water == 822_000
  expect inputs == Inputs { contacts: Switches { roof_full: true } }
}

test "a stuck switch misses an overflow" {
  var house = House()
  inputs = house.spend(20, :underground, [:stuck(:roof_full)])
  expect house.roof.water == house.roof.capacity and not inputs.contacts.roof_full
}

test "a source reads empty before its line runs dry" {
  var house = House()
  inputs = house.spend(42, :borewell)
  expect inputs.contacts.borewell_empty and not inputs.borewell_line_dry
  expect house.spend(10, :borewell).borewell_line_dry
}

test "the underground tank reads empty and then runs dry, until a delivery comes" {
  var house = House()
  stuck: List<Event> = [:stuck(:roof_full)]
  empty = Inputs { contacts: Switches { underground_empty: true } }
  expect house.spend(38, :underground, stuck) == empty
  expect house.spend(7, :underground, stuck) == Inputs { ..empty, underground_line_dry: true }

  inputs = house.spend(2, none, stuck + [:delivery(3000)])
  expect house.underground.water == 360_000 and inputs == Inputs {}
}

test "a cut and a reset reach the controller" {
  var house = House()
  expect house.spend(0, none, [:power_cut]) == Inputs { power_cut: true }
  expect house.spend(0, none, [:reset]) == Inputs { reset_pressed: true }
}

test "an airlocked line lifts nothing, while a tap drains the roof" {
  var house = House()
  inputs = house.spend(40, :underground, [:airlock(:underground), :tap(150)])
  expect house.roof.water == 240_000
  expect inputs == Inputs { contacts: Switches { roof_low: true }, underground_line_dry: true }
}

test "a noisy switch is wrong about a quarter of the time" {
  var house = House(), rng = random.new(1), wrong = 0
  for _ in 0..1000 {
    if house.sense([:noisy(:roof_low)], edit rng).contacts.roof_low { wrong += 1 }
  }

  expect 200 < wrong < 300
}
