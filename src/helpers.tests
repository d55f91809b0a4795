import ./history { History, Span }
import ./inputs { Inputs, Signal, Switches }
import ./notation
import ./timeline { Source, Stretch }

pub const flicker = "power off; wait 1s; power on"
pub const press = "reset pressed; wait 1s; reset released"

// Reads steps with semicolons between them.
pub fn history_of(steps: Str) -> History { notation.parse(steps.replace(";", "\n")) }

// Gives a timeline in a line, such as "underground 5m, roof_full 1s".
pub fn describe(stretches: [Stretch]) -> Text {
  parts = stretches.map(stretch => {
    name = match stretch.status {
      :running(source) => source.name
      :off(reason) => reason.name
    }

    "{name} {notation.format_seconds(stretch.seconds)}"
  })

  parts.join(", ")
}

// Gives the source that's pumped in each second, or none if the pump is off.
pub fn pump_by_second(stretches: [Stretch]) -> List<Source?> {
  stretches.flat_map(stretch => {
    pump: Source? = if stretch.status is :running(source) { source } else { none }
    List.filled(stretch.seconds, pump)
  })
}

// Lengths near the filter's, a fault's, a rest's and a run's, so that generated histories reach
// them.
pub table Pause | seconds: Int {
  glitch        | 1
  settling      | 4
  filtered      | 9
  dry_run       | 40
  short_rest    | 181
  long_rest     | 700
  whole_run     | 2400
}

// Few enough for a test to reduce every disagreement that they lead to.
pub type Flips = List<(Signal, Pause)> where it.size <= 12

// Each signal in turn flips, and a pause follows. The roof begins low, so that the pumps have work.
pub fn flipping(flips: [(Signal, Pause)]) -> History {
  var history = History(), current = Inputs { contacts: Switches { roof_low: true } }
  for (signal, pause) in flips {
    current.signal(signal) = not current.signal(signal)
    history.add(Span { inputs: current, seconds: pause.seconds })
  }

  history
}
