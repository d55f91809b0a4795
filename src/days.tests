test "no episode is empty, or begins before its day" (seed: Int, day: u8) {
  var rng = random.new(seed)
  midnight = Int(day) * day_seconds
  expect plan(edit rng, midnight).all(episode => midnight <= episode.start < episode.end)
}

test "two months bring every kind of trouble" {
  var rng = random.new(1), events = List<Event>()
  for _ in 0..60 {
    events.append(plan(edit rng, 0).map(episode => episode.event))
  }

  expect events.has(:power_cut) and events.has(:reset)
  expect Source.all.all(source => events.has(:airlock(source)))
  expect level_switches.all(switch => events.has(:stuck(switch)) and events.has(:noisy(switch)))
}

test "a cut runs on through midnight" {
  cut = Episode { event: :power_cut, start: day_seconds - 60, end: day_seconds + 60 }
  var calendar = Calendar { next_second: cut.start, episodes: [cut] }, rng = random.new(1)
  for now in cut.start..=cut.end {
    calendar.begin_second(edit rng)
    expect calendar.events.has(:power_cut) == (now < cut.end)
  }
}
