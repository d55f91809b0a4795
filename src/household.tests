fn Household.spend(edit self, seconds: Int, status: Status, events: [Event] = []) {
  var rng = random.new(1)
  for _ in 0..seconds { @spend_second(events, edit rng, _ => status) }
}

test "the roof spills before the taps draw, and the other tanks' overflow isn't counted" {
  var household = Household(House())
  household.spend(889, :running(:underground), [:delivery(10_000)])
  expect household.tally.spilled == 50

  household.spend(2, :running(:borewell), [:tap(100)])
  expect household.tally == Tally {
    at_start: 600_000,
    from_underground: 400_050,
    from_borewell: 600,
    wanted: 200,
    served: 200,
    spilled: 50 + 300 + 200,
    at_end: 999_900,
    pumped_seconds: 891,
    starts: 2,
    short_seconds: [0],
  }
}

test "a pumped second is only dry if it lifts nothing at all" {
  var household = Household(House())
  household.spend(2667, :running(:underground))  // The last of these lifts 300 ml, and not 450.
  expect household.tally.from_underground == 1_200_000 and household.tally.dry_seconds == 0

  household.spend(5, :running(:underground))
  household.spend(9, :off(:resting))
  household.spend(2, :running(:borewell), [:airlock(:borewell)])
  expect household.tally.dry_seconds == 7
}

test "two taps that are short at once count once, and midnight splits a shortage" {
  var household = Household(House())
  household.spend(day_seconds - 110, :off(:idle))
  household.spend(130, :off(:idle), [:tap(3000), :tap(3000)])
  expect household.tally.wanted == 780_000 and household.tally.served == 600_000
  expect household.tally.short_seconds == [10, 20]
}
