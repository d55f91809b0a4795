// What each day brings a Chennai household, whatever its pump does.
import random { Rng }
import ./history { day_seconds }
import ./inputs { Signal }
import ./timeline { Source }

const hour = 60 * minute
const minute = 60

pub const level_switches: [Signal] = [:roof_low, :roof_full, :underground_empty, :borewell_empty]

// Rates are in millilitres a second.
pub type Event =
  | tap(rate: Size)       // from the roof tank
  | delivery(rate: Size)  // to the underground tank
  | power_cut
  | stuck(Signal)
  | noisy(Signal)
  | airlock(Source)
  | reset

// Times are in seconds from the first midnight. An episode may run on into the next day.
data Episode { event: Event, start: Int, end: Int }

pub type Calendar {
  next_second: Int = 0,
  episodes: List<Episode> = [],
  pub readonly events: List<Event> = [],  // those of the episodes that are going on now
}

pub fn Calendar.new() -> Calendar { Calendar {} }

// Each day is planned in its first second.
pub fn Calendar.begin_second(edit self, edit rng: Rng) {
  now = @next_second
  @next_second += 1
  if now % day_seconds == 0 {
    @episodes.retain(episode => episode.end > now)
    @episodes.append(plan(edit rng, now))
  }

  @events.clear()
  for episode in @episodes {
    if episode.start <= now < episode.end { @events.push(episode.event) }
  }
}

fn plan(edit rng: Rng, midnight: Int) -> List<Episode> {
  var day = List<Episode>()
  plan_water(edit rng, edit day)
  plan_power(edit rng, edit day)
  plan_trouble(edit rng, edit day)
  day.map(each => Episode { ..each, start: midnight + each.start, end: midnight + each.end })
}

// Begins between those two hours, and lasts between those two lengths.
fn sometime(edit rng: Rng, event: Event, hours: (Int, Int), seconds: (Int, Int)) -> Episode {
  start = rng.between(hours.0 * hour, hours.1 * hour)
  Episode { event, start, end: start + rng.between(seconds.0, seconds.1) }
}

// The family uses about 1,700 litres a day, which is a little more than is delivered.
fn plan_water(edit rng: Rng, edit day: List<Episode>) {
  for (hours, taps) in [((5, 9), 12), ((9, 17), 6), ((17, 22), 9)] {
    for _ in 0..taps {
      day.push(sometime(edit rng, :tap(150), hours, (2 * minute, 12 * minute)))
    }
  }

  // Metro Water comes on some mornings, and a tanker lorry now and then.
  if rng.chance(0.6) {
    day.push(sometime(edit rng, :delivery(250), (5, 8), (hour, 2 * hour)))
  }

  if rng.chance(0.2) {
    day.push(sometime(edit rng, :delivery(3000), (10, 20), (10 * minute, 15 * minute)))
  }
}

// Cuts bunch at the morning and evening peaks, and the power often flickers as it comes back.
fn plan_power(edit rng: Rng, edit day: List<Episode>) {
  for hours in [(6, 9), (0, 24), (18, 22)] {
    if rng.chance(0.3) { continue }
    var cut = sometime(edit rng, :power_cut, hours, (minute, hour))
    day.push(cut)
    for _ in 0..rng.below(3) {
      cut.start = cut.end + rng.between(10, 15 * minute)
      cut.end = cut.start + rng.between(1, 20)
      day.push(cut)
    }
  }

  // A shutdown for maintenance.
  if rng.chance(0.1) {
    day.push(Episode { event: :power_cut, start: 9 * hour, end: 14 * hour })
  }
}

fn plan_trouble(edit rng: Rng, edit day: List<Episode>) {
  for switch in level_switches {
    if rng.chance(0.3) {
      day.push(sometime(edit rng, :stuck(switch), (4, 21), (10 * minute, 4 * hour)))
    }

    if rng.chance(0.3) {
      day.push(sometime(edit rng, :noisy(switch), (4, 21), (minute, 10 * minute)))
    }
  }

  // Whoever primes an airlocked line presses reset afterwards.
  for source in Source.all {
    if rng.chance(0.15) {
      airlock = sometime(edit rng, :airlock(source), (4, 19), (2 * hour, 6 * hour))
      day.push(airlock)
      day.push(Episode { event: :reset, start: airlock.end, end: airlock.end + 1 })
    }
  }

  // Someone also presses it before bed.
  day.push(sometime(edit rng, :reset, (21, 23), (1, 3)))
}
