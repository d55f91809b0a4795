// Histories as text, with a step on each line, such as "roof low" or "wait 2m30s".
import time
import ./history { History, Seconds, Step }
import ./inputs { Inputs, Signal }

pub table Problem | message: LogLine {
  unknown_step    | "expected a step, such as \"roof low\", \"power off\" or \"wait 5m\""
  bad_wait        | "a wait is a whole number of seconds, at least one, such as 45s or 1h30m"
  too_long        | "the history is too long to count its seconds"
  no_time         | "this change would last no time, so put a wait after it"
}

pub data BadLine { number: Int, problem: Problem }

pub fn lines(history: History) -> List<Text> { history.steps().map(step => format_step(step)) }

// Unlike time.format_duration, this leaves out the units that are zero.
pub fn format_seconds(seconds: Seconds) -> Text {
  var text = ""
  for (count, unit) in [(seconds / 3600, "h"), (seconds / 60 % 60, "m"), (seconds % 60, "s")] {
    if count > 0 { text.add("{count}{unit}") }
  }

  text
}

fn format_step(step: Step) -> Text {
  match step {
    :set(signal, true) => signal.when_set
    :set(signal, false) => signal.when_cleared
    :wait(seconds) => "wait {format_seconds(seconds)}"
  }
}

// Ignores indentation, blank lines and anything after a #.
pub fn parse(text: Str) -> History {
  var steps = List<Step>(), total_seconds = 0, number = 0
  var inputs = Inputs {}, changed_on = Map<Signal, Int>()  // the line of each change since a wait
  for index, line in text.lines() {
    words = line.cut('#').0.trim()
    if words.is_empty() { continue }
    number = index + 1
    step = parse_step(words) catch problem { fail BadLine { number, problem } }
    match step {
      :wait(seconds) => {
        total_seconds = total_seconds.checked_add(seconds)
          else fail BadLine { number, problem: :too_long }
        changed_on.clear()
      }
      :set(signal, value) => if inputs.signal(signal) != value {
        if changed_on.get(signal) is some(undone) {
          fail BadLine { number: undone, problem: :no_time }
        }

        changed_on[signal] = number
        inputs.signal(signal) = value
      }
    }

    steps.push(step)
  }

  if steps.last() is some(:set(_, _)) { fail BadLine { number, problem: :no_time } }
  History.from_steps(steps)
}

fn parse_step(words: Str) -> Step {
  if words.strip_prefix("wait ") is some(length) {
    return :wait(parse_seconds(length.trim()) else fail Problem.bad_wait)
  }

  for signal in Signal.all {
    if words == signal.when_set { return :set(signal, true) }
    if words == signal.when_cleared { return :set(signal, false) }
  }

  fail Problem.unknown_step
}

fn parse_seconds(text: Str) -> Seconds? {
  duration = time.parse_duration(text) else return parse_long_seconds(text)
  if duration.round_down(1s) != duration { return none }
  Seconds.of(duration.seconds())
}

// A Duration stops at about 36,000 years, but waits that are joined can pass that. So this reads
// any length, in just the form that format_seconds writes.
fn parse_long_seconds(text: Str) -> Seconds? {
  (digits, some(rest)) = text.cut('h') else return none
  hours = try digits.to_int()
  extra = if rest.is_empty() { 0s } else { try time.parse_duration(rest) }
  seconds = try Seconds.of(try (try hours.checked_mul(3600)).checked_add(extra.seconds()))
  if format_seconds(seconds) == text { seconds } else { none }
}
