// Histories as text, with a step on each line, such as "roof low" or "wait 2m30s".
import ./history { History, Seconds, Step, day_seconds, max_days }
import ./inputs { Inputs, Signal }
import ./reader { BadLine, Timing }

pub const unknown_step: LogLine =
  "expected a step, such as \"roof low\", \"power off\" or \"wait 5m\""

pub fn lines(history: History) -> List<Text> { history.steps().map(step => format_step(step)) }

// Unlike time.format_duration, this leaves out the units that are zero.
pub fn format_seconds(seconds: Seconds) -> Text {
  var text = ""
  for (count, unit) in [(seconds / 3600, "h"), (seconds / 60 % 60, "m"), (seconds % 60, "s")] {
    if count > 0 { text.add("{count}{unit}") }
  }

  text
}

fn format_step(step: Step) -> Text {
  match step {
    :set(signal, true) => signal.when_set
    :set(signal, false) => signal.when_cleared
    :wait(seconds) => "wait {format_seconds(seconds)}"
  }
}

pub fn parse(text: Str) -> History {
  claim if succeeds { history.length(result.spans) <= max_days * day_seconds }

  var steps = List<Step>(), inputs = Inputs {}, timing = Timing<Signal>()
  for index, line in text.lines() {
    invariant history.waited(steps) == timing.seconds and timing.seconds <= max_days * day_seconds

    words = reader.words_of(line)
    if words.is_empty() { continue }
    number = index + 1
    step = parse_step(words, number) else fail BadLine { number, message: unknown_step }
    match step {
      :wait(seconds) => timing.wait(number, seconds)
      :set(signal, value) => {
        timing.set(number, signal, is_change: inputs.signal(signal) != value)
        inputs.signal(signal) = value
      }
    }

    steps.push(step)
  }

  timing.finish()
  History.from_steps(steps)
}

// Returns none if that line is neither a wait nor a signal's words.
pub fn parse_step(words: Str, number: Int) -> Step? {
  if reader.parse_wait(words, number) is some(seconds) { return :wait(seconds) }

  for signal in Signal.all {
    if words == signal.when_set { return :set(signal, true) }
    if words == signal.when_cleared { return :set(signal, false) }
  }

  none
}
