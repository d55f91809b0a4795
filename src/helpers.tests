// What several test files share. Steps are written on one line, with semicolons between them.
import ./firmware { Board }
import ./history { History, Span }
import ./inputs { Inputs, Signal, Switches }
import ./notation
import ./timeline { Source, Status, Stretch }

pub const flicker = "power off; wait 1s; power on"
pub const press = "reset pressed; wait 1s; reset released"

// If the pump is drawing from the underground tank, these steps give that tank a fault.
pub const underground_fault = "underground line dry; wait 1m; underground line primed"

// Gives a history or a diary as the command reads it, with a step on each line.
pub fn as_lines(steps: Str) -> Text { steps.replace(";", "\n") }

pub fn history_of(steps: Str) -> History { notation.parse(as_lines(steps)) }

// The old controller's timeline, as replacement.play gives the new one's.
pub fn play_older(history: History) -> List<Stretch> {
  var board = Board.new()
  board.play(history.spans)
}

// Gives a timeline in a line, such as "underground 5m, roof_full 1s".
pub fn describe(stretches: [Stretch]) -> Text {
  parts = stretches.map(stretch => {
    name = match stretch.status {
      :running(source) => source.name
      :off(reason) => reason.name
    }

    "{name} {notation.format_seconds(stretch.seconds)}"
  })

  parts.join(", ")
}

pub fn each_status(stretches: [Stretch]) -> List<Status> {
  stretches.flat_map(stretch => List.filled(stretch.seconds, stretch.status))
}

// Gives the source that's pumped in each second, or none if the pump is off.
pub fn pump_by_second(stretches: [Stretch]) -> List<Source?> {
  stretches.flat_map(stretch => {
    pump: Source? = if stretch.status is :running(source) { source } else { none }
    List.filled(stretch.seconds, pump)
  })
}

// Lengths near the filter's, a fault's, a rest's and a run's, so that generated histories reach
// them.
pub table Pause | seconds: Int {
  glitch        | 1
  settling      | 4
  filtered      | 9
  dry_run       | 40
  short_rest    | 181
  long_rest     | 700
  whole_run     | 2400
}

// Few enough for a test to reduce every disagreement that they lead to.
pub type Flips = List<(Signal, Pause)> where it.size <= 12

// Each signal in turn flips, and a pause follows. The roof begins low, so that the pumps have work.
pub fn flipping(flips: [(Signal, Pause)]) -> History {
  var history = History(), current = Inputs { contacts: Switches { roof_low: true } }
  for (signal, pause) in flips {
    current.signal(signal) = not current.signal(signal)
    history.add(Span { inputs: current, seconds: pause.seconds })
  }

  history
}
