// Lets the old controller run the house, and records its inputs for the replacement to shadow.
import random
import ./days { Calendar }
import ./history { History, Span, day_seconds, length, max_days }
import ./house { House }
import ./incumbent { Incumbent }

pub type DayCount = Int where 1 <= it <= max_days

pub fn record(seed: Int, day_count: DayCount) -> History {
  claim result.seconds() == day_count * day_seconds

  var calendar = Calendar(), rng = random.new(seed)
  var house = House(), incumbent = Incumbent(), history = History()
  for now in 0..day_count * day_seconds {
    invariant length(history.spans) == now

    calendar.begin_second(edit rng)
    inputs = house.sense(calendar.events, edit rng)
    _ = house.move_water(calendar.events, incumbent.tick(inputs).source())
    history.add(Span { inputs, seconds: 1 })
  }

  history
}
