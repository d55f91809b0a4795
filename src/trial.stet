// Gives each controller a house of its own, and both houses the same days.
import random { Rng }
import ./days { Calendar, Event }
import ./diary { Diary }
import ./history { day_seconds }
import ./house { House }
import ./household { Household, Tally }
import ./incumbent { Incumbent }
import ./replacement { Replacement }
import ./simulation { DayCount }

pub data Outcome { older: Tally, newer: Tally }

// Each roof's water adds up, over the same days and the same demand.
pub spec fn Outcome.is_fair(self) -> Bool {
  @older.adds_up()
    and @newer.adds_up()
    and @older.wanted == @newer.wanted
    and @older.short_seconds.size == @newer.short_seconds.size
}

type Trial {
  older: Household,
  newer: Household,
  incumbent: Incumbent,
  replacement: Replacement,
  newer_rng: Rng,
}
  // Both houses have had the same events in every second, whatever either pump has done.
  claim @older.events == @newer.events

  // The replacement reads its own house and runs that house's pump, by its rules.
  claim @replacement.has_kept_rules(@newer.inputs, @newer.statuses)

fn Trial.new(house: House, newer_rng: Rng) -> Trial {
  Trial {
    older: Household(house),
    newer: Household(house),
    incumbent: Incumbent(),
    replacement: Replacement(),
    newer_rng,
  }
}

fn Trial.spend_second(edit self, events: [Event], edit older_rng: Rng) {
  @older.spend_second(events, edit older_rng, inputs => @incumbent.tick(inputs))
  @newer.spend_second(events, edit @newer_rng, inputs => @replacement.tick(inputs))
}

fn Trial.outcome(self) -> Outcome { Outcome { older: @older.tally, newer: @newer.tally } }

pub fn simulated(seed: Int, day_count: DayCount) -> Outcome {
  claim result.is_fair()

  // The calendar and the old house draw on one generator, as they do in simulation.record. If the
  // new house took a number from it, the later days would no longer be that seed's.
  var calendar = Calendar(), rng = random.new(seed)
  var trial = Trial(House(), random.stream(seed, 1))
  for _ in 0..day_count * day_seconds {
    calendar.begin_second(edit rng)
    trial.spend_second(calendar.events, edit rng)
  }

  trial.outcome()
}

pub fn from_diary(diary: Diary) -> Outcome {
  claim result.is_fair()

  var unused_rng = random.new(0)  // Nothing in a diary bounces or chatters.
  var trial = Trial(diary.house, unused_rng)
  for entry in diary.entries {
    for _ in 0..entry.seconds { trial.spend_second(entry.events, edit unused_rng) }
  }

  trial.outcome()
}
