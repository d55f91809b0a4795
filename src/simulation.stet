// Lets the old controller run the house, and records its inputs for the replacement to shadow.
import random
import ./days { Calendar }
import ./firmware { Board }
import ./history { History, Span, max_days }
import ./house { House }

pub type DayCount = Int where 1 <= it <= max_days

// This only affects speed: it trades calls to C against previews that are cut short.
const preview_seconds = 300

pub fn record(seed: Int, day_count: DayCount) -> History {
  claim result.seconds() == day_count * days.day_seconds

  end = day_count * days.day_seconds
  var calendar = Calendar(), house = House(), board = Board.new(), history = History()
  var rng = random.new(seed)
  calendar.begin_second(edit rng)
  var sensed = house.sense(calendar.events, edit rng)
  while history.seconds() < end {
    // Ask what the pump would do if nothing changed, and follow that until something does.
    inputs = sensed
    seconds_ahead = min(preview_seconds, end - history.seconds())
    ahead = board.preview(Span { inputs, seconds: seconds_ahead })
    var seconds = 0
    while seconds < ahead.seconds and sensed == inputs {
      house.move_water(calendar.events, ahead.status.source())
      calendar.begin_second(edit rng)
      sensed = house.sense(calendar.events, edit rng)
      seconds += 1
    }

    span = Span { inputs, seconds }
    _ = board.play([span])
    history.add(span)
  }

  history
}
