// Histories as text, with a step on each line, such as "roof low" or "wait 2m30s".
import time
import ./history { History, Seconds, Step, day_seconds, max_days }
import ./inputs { Inputs, Signal }

// The most that a diary's taps or deliveries can be, in millilitres a second.
pub const max_rate = 10_000

pub table Problem | message: LogLine {
  unknown_step    | "expected a step, such as \"roof low\", \"power off\" or \"wait 5m\""
  bad_wait        | "a wait is a whole number of seconds, at least one, such as 45s or 1h30m"
  too_long        | "this wait takes the history over the limit of {max_days} days"
  no_time         | "this change would last no time, so put a wait after it"
  unknown_entry   | "expected a diary's line, such as \"taps 150\", \"power off\" or \"wait 5m\""
  sets_switch     | "a diary can't set a switch, since the water in each house moves its floats"
  bad_rate        | "a rate is a whole number of millilitres a second, from 0 to {max_rate}"
  bad_level       | "a tank holds a whole number of litres, from 0 to its capacity"
  late_level      | "what a tank holds can only be given before the first wait"
}

pub data BadLine { number: Int, problem: Problem }

pub fn lines(history: History) -> List<Text> { history.steps().map(step => format_step(step)) }

// Unlike time.format_duration, this leaves out the units that are zero.
pub fn format_seconds(seconds: Seconds) -> Text {
  var text = ""
  for (count, unit) in [(seconds / 3600, "h"), (seconds / 60 % 60, "m"), (seconds % 60, "s")] {
    if count > 0 { text.add("{count}{unit}") }
  }

  text
}

fn format_step(step: Step) -> Text {
  match step {
    :set(signal, true) => signal.when_set
    :set(signal, false) => signal.when_cleared
    :wait(seconds) => "wait {format_seconds(seconds)}"
  }
}

// A line without its indentation, or anything after a #.
pub fn words_of(line: Str) -> Str { line.cut('#').0.trim() }

// Follows a text's lines, and refuses a change that lasts no time, or too long a total.
pub type Timing<Setting: Key + Plain> {
  pub readonly seconds: Int = 0,
  changed_on: Map<Setting, Int> = Map(),  // the line of each change since a wait
  last_set_on: Int? = none,               // since a wait, even if it changed nothing
}

pub fn Timing.new() -> Timing<Setting> { Timing {} }

pub fn Timing.wait(edit self, number: Int, seconds: Seconds) {
  @seconds += seconds
  if @seconds > max_days * day_seconds { fail BadLine { number, problem: :too_long } }
  @changed_on.clear()
  @last_set_on = none
}

pub fn Timing.set(edit self, number: Int, setting: Setting, is_change: Bool) {
  @last_set_on = number
  if not is_change { return }
  if @changed_on.get(setting) is some(undone) { fail BadLine { number: undone, problem: :no_time } }
  @changed_on[setting] = number
}

pub fn Timing.finish(self) {
  if @last_set_on is some(number) { fail BadLine { number, problem: :no_time } }
}

pub fn parse(text: Str) -> History {
  claim if succeeds { history.length(result.spans) <= max_days * day_seconds }

  var steps = List<Step>(), inputs = Inputs {}, timing = Timing<Signal>()
  for index, line in text.lines() {
    invariant history.waited(steps) == timing.seconds and timing.seconds <= max_days * day_seconds

    words = words_of(line)
    if words.is_empty() { continue }
    number = index + 1
    step = parse_step(words) catch problem { fail BadLine { number, problem } }
    match step {
      :wait(seconds) => timing.wait(number, seconds)
      :set(signal, value) => {
        timing.set(number, signal, is_change: inputs.signal(signal) != value)
        inputs.signal(signal) = value
      }
    }

    steps.push(step)
  }

  timing.finish()
  History.from_steps(steps)
}

pub fn parse_step(words: Str) -> Step {
  if words.strip_prefix("wait ") is some(length) { return :wait(parse_seconds(length.trim())) }

  for signal in Signal.all {
    if words == signal.when_set { return :set(signal, true) }
    if words == signal.when_cleared { return :set(signal, false) }
  }

  fail Problem.unknown_step
}

fn parse_seconds(text: Str) -> Seconds {
  duration = time.parse_duration(text)
    else fail if has_form_of_length(text) { Problem.too_long } else { Problem.bad_wait }
  if duration.round_down(1s) != duration { fail Problem.bad_wait }
  Seconds.of(duration.seconds()) else fail Problem.bad_wait
}

// A Duration stops at about 36,000 years, and a longer one is refused like nonsense. Putting 1 for
// each number tells the two apart.
fn has_form_of_length(text: Str) -> Bool {
  var form = List<u8>()
  for part in text.bytes.chunks_by(byte => byte.is_digit()) {
    if part[0].is_digit() { form.push('1') } else { form.extend(part) }
  }

  time.parse_duration(form.utf8_lossy()) is some(duration) and duration > 0s
}
