// A house just after midnight, on a day when nothing happens but these events.
fn house_with(events: [Event]) -> House {
  episodes = events.map(event => Episode { event, start: 0, end: days.day_seconds })
  var house = House { rng: random.new(1), now: 1, episodes }
  house.begin_second()
  house
}

fn House.spend(edit self, minutes: Int, pump: Source?) {
  for _ in 0..minutes * 60 { @advance(pump) }
}

test "pumping moves water to the roof, and lifts its full switch" {
  var house = house_with([])
  house.spend(14, :underground)
  expect house.roof.water == 978_000 and house.underground.water == 822_000
  expect house.inputs == Inputs { contacts: Switches { roof_full: true } }
}

test "a stuck switch misses an overflow" {
  var house = house_with([:stuck(:roof_full)])
  house.spend(20, :underground)
  expect house.roof.water == house.roof.capacity and not house.inputs.contacts.roof_full
}

test "a source reads empty before its line runs dry" {
  var house = house_with([])
  house.spend(42, :borewell)
  expect house.inputs.contacts.borewell_empty and not house.inputs.borewell_line_dry
  house.spend(10, :borewell)
  expect house.inputs.borewell_line_dry
}

test "the underground tank reads empty and then runs dry, until a delivery comes" {
  var house = house_with([:stuck(:roof_full)])
  empty = Inputs { contacts: Switches { underground_empty: true } }
  house.spend(38, :underground)
  expect house.inputs == empty
  house.spend(7, :underground)
  expect house.inputs == Inputs { ..empty, underground_line_dry: true }

  house.episodes.push(Episode { event: :delivery(3000), start: 3600, end: 3720 })
  house.spend(20, none)
  expect house.underground.water == 360_000 and house.inputs == Inputs {}
}

test "a cut and a reset reach the controller" {
  expect house_with([:power_cut]).inputs == Inputs { power_cut: true }
  expect house_with([:reset]).inputs == Inputs { reset_pressed: true }
}

test "a cut runs on through midnight" {
  cut = Episode { event: :power_cut, start: days.day_seconds - 60, end: days.day_seconds + 60 }
  var house = House { rng: random.new(1), now: cut.start - 1, episodes: [cut] }
  house.spend(2, none)
  expect house.inputs.power_cut
  house.advance(none)
  expect not house.inputs.power_cut
}

test "an airlocked line lifts nothing, while a tap drains the roof" {
  var house = house_with([:airlock(:underground), :tap(150)])
  house.spend(40, :underground)
  expect house.roof.water == 240_000
  expect house.inputs
    == Inputs { contacts: Switches { roof_low: true }, underground_line_dry: true }
}

test "a noisy switch is wrong about a quarter of the time" {
  var house = house_with([:noisy(:roof_low)]), wrong = 0
  for _ in 0..1000 {
    house.advance(none)
    if house.inputs.contacts.roof_low { wrong += 1 }
  }

  expect 200 < wrong < 300
}
