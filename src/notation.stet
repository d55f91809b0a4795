// Histories as text, with a step on each line, such as "roof low" or "wait 2m30s".
import time
import ./days { day_seconds }
import ./history { History, Seconds, Step, max_days }
import ./inputs { Inputs, Signal }

pub table Problem | message: LogLine {
  unknown_step    | "expected a step, such as \"roof low\", \"power off\" or \"wait 5m\""
  bad_wait        | "a wait is a whole number of seconds, at least one, such as 45s or 1h30m"
  too_long        | "this wait takes the history over the limit of {max_days} days"
  no_time         | "this change would last no time, so put a wait after it"
}

pub data BadLine { number: Int, problem: Problem }

pub fn lines(history: History) -> List<Text> { history.steps().map(step => format_step(step)) }

// Unlike time.format_duration, this leaves out the units that are zero.
pub fn format_seconds(seconds: Seconds) -> Text {
  var text = ""
  for (count, unit) in [(seconds / 3600, "h"), (seconds / 60 % 60, "m"), (seconds % 60, "s")] {
    if count > 0 { text.add("{count}{unit}") }
  }

  text
}

fn format_step(step: Step) -> Text {
  match step {
    :set(signal, true) => signal.when_set
    :set(signal, false) => signal.when_cleared
    :wait(seconds) => "wait {format_seconds(seconds)}"
  }
}

// Ignores indentation, blank lines and anything after a #.
pub fn parse(text: Str) -> History {
  claim if succeeds { history.length(result.spans) <= max_days * day_seconds }

  var steps = List<Step>(), total_seconds = 0, number = 0
  var inputs = Inputs {}, changed_on = Map<Signal, Int>()  // the line of each change since a wait
  for index, line in text.lines() {
    words = line.cut('#').0.trim()
    if words.is_empty() { continue }
    number = index + 1
    step = parse_step(words) catch problem { fail BadLine { number, problem } }
    match step {
      :wait(seconds) => {
        total_seconds += seconds
        if total_seconds > max_days * day_seconds { fail BadLine { number, problem: :too_long } }
        changed_on.clear()
      }
      :set(signal, value) => if inputs.signal(signal) != value {
        if changed_on.get(signal) is some(undone) {
          fail BadLine { number: undone, problem: :no_time }
        }

        changed_on[signal] = number
        inputs.signal(signal) = value
      }
    }

    steps.push(step)
  }

  if steps.last() is some(:set(_, _)) { fail BadLine { number, problem: :no_time } }
  History.from_steps(steps)
}

fn parse_step(words: Str) -> Step {
  if words.strip_prefix("wait ") is some(length) { return :wait(parse_seconds(length.trim())) }

  for signal in Signal.all {
    if words == signal.when_set { return :set(signal, true) }
    if words == signal.when_cleared { return :set(signal, false) }
  }

  fail Problem.unknown_step
}

fn parse_seconds(text: Str) -> Seconds {
  duration = time.parse_duration(text)
    else fail if has_form_of_length(text) { Problem.too_long } else { Problem.bad_wait }
  if duration.round_down(1s) != duration { fail Problem.bad_wait }
  Seconds.of(duration.seconds()) else fail Problem.bad_wait
}

// A Duration stops at about 36,000 years, and a longer one is refused like nonsense. Putting 1 for
// each number tells the two apart.
fn has_form_of_length(text: Str) -> Bool {
  var form = List<u8>()
  for part in text.bytes.chunks_by(byte => byte.is_digit()) {
    if part[0].is_digit() { form.push('1') } else { form.extend(part) }
  }

  time.parse_duration(form.utf8_lossy()) is some(duration) and duration > 0s
}
