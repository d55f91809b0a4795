// What the readers of histories and diaries share: comments, waits, and the rules on time.
import time
import ./history { Seconds, day_seconds, max_days }

// Either reader fails with this, for a TimeProblem or for a problem of its own.
pub data BadLine { number: Int, message: LogLine }

pub table TimeProblem | message: LogLine {
  bad_wait            | "a wait is a whole number of seconds, at least one, such as 45s or 1h30m"
  too_long            | "this wait takes the history over the limit of {max_days} days"
  no_time             | "this change would last no time, so put a wait after it"
}

pub fn TimeProblem.on_line(self, number: Int) -> BadLine { BadLine { number, message: @message } }

// A line without its indentation, or anything after a #.
pub fn words_of(line: Str) -> Str { line.cut('#').0.trim() }

// Returns none if that line isn't a wait.
pub fn parse_wait(words: Str, number: Int) -> Seconds? {
  length = try words.strip_prefix("wait ")
  parse_seconds(length.trim()) catch problem { fail problem.on_line(number) }
}

fn parse_seconds(text: Str) -> Seconds {
  duration = time.parse_duration(text)
    else fail if has_form_of_length(text) { TimeProblem.too_long } else { TimeProblem.bad_wait }
  if duration.round_down(1s) != duration { fail TimeProblem.bad_wait }
  Seconds.of(duration.seconds()) else fail TimeProblem.bad_wait
}

// A Duration stops at about 36,000 years, and a longer one is refused like nonsense. Putting 1 for
// each number tells the two apart.
fn has_form_of_length(text: Str) -> Bool {
  var form = List<u8>()
  for part in text.bytes.chunks_by(byte => byte.is_digit()) {
    if part[0].is_digit() { form.push('1') } else { form.extend(part) }
  }

  time.parse_duration(form.utf8_lossy()) is some(duration) and duration > 0s
}

// Follows a text's lines, and refuses a change that lasts no time, or too long a total.
pub type Timing<Setting: Key + Plain> {
  pub readonly seconds: Int = 0,
  changed_on: Map<Setting, Int> = Map(),  // the line of each change since a wait
  last_set_on: Int? = none,               // since a wait, even if it changed nothing
}

pub fn Timing.new() -> Timing<Setting> { Timing {} }

pub fn Timing.wait(edit self, number: Int, seconds: Seconds) {
  @seconds += seconds
  if @seconds > max_days * day_seconds { fail TimeProblem.too_long.on_line(number) }
  @changed_on.clear()
  @last_set_on = none
}

pub fn Timing.set(edit self, number: Int, setting: Setting, is_change: Bool) {
  @last_set_on = number
  if not is_change { return }
  if @changed_on.get(setting) is some(undone) { fail TimeProblem.no_time.on_line(undone) }
  @changed_on[setting] = number
}

pub fn Timing.finish(self) {
  if @last_set_on is some(number) { fail TimeProblem.no_time.on_line(number) }
}
