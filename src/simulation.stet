// Lets the old controller run the house, and records its inputs for the replacement to shadow.
import ./days
import ./firmware { Board }
import ./history { History, Span, max_days }
import ./house { House }

pub type DayCount = Int where 1 <= it <= max_days

// This only affects speed: it trades calls to C against previews that are cut short.
const preview_seconds = 300

pub fn record(seed: Int, day_count: DayCount) -> History {
  claim result.seconds() == day_count * days.day_seconds

  end = day_count * days.day_seconds
  var house = House(seed), board = Board.new(), history = History()
  while history.seconds() < end {
    // Ask what the pump would do if nothing changed, and follow that until something does.
    inputs = house.inputs
    seconds_ahead = min(preview_seconds, end - history.seconds())
    ahead = board.preview(Span { inputs, seconds: seconds_ahead })
    var seconds = 0
    while seconds < ahead.seconds and house.inputs == inputs {
      house.advance(ahead.status.source())
      seconds += 1
    }

    span = Span { inputs, seconds }
    _ = board.play([span])
    history.add(span)
  }

  history
}
