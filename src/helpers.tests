import ./history { History }
import ./notation
import ./timeline { Stretch }

// Reads steps with semicolons between them.
pub fn history_of(steps: Str) -> History { notation.parse(steps.replace(";", "\n")) }

// Gives a timeline in a line, such as "underground 5m, roof_full 1s".
pub fn describe(stretches: [Stretch]) -> Text {
  parts = stretches.map(stretch => {
    name = match stretch.status {
      :running(source) => source.name
      :off(reason) => reason.name
    }

    "{name} {notation.format_seconds(stretch.seconds)}"
  })

  parts.join(", ")
}
