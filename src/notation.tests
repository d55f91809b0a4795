import ./inputs { Inputs }
import ./reader { TimeProblem }

pub fn mistake(text: Str) -> BadLine? {
  _ = parse(text) catch bad { return bad }
  none
}

expect parse("").spans.is_empty()

expect parse("  roof low  # bath time\n\nwait 2m30s\r\n").steps()
  == [:set(:roof_low, true), :wait(150)]

expect lines(parse("power off\nwait 90s\npower on\nwait 60m"))
  == ["power off", "wait 1m30s", "power on", "wait 1h"]

expect mistake("wait 1s\n\nroof damp") == BadLine { number: 3, message: unknown_step }
expect mistake("wait 1s\nroof low\n\n") == TimeProblem.no_time.on_line(2)

expect mistake("reset pressed\nroof low\nreset released\nwait 1s") == TimeProblem.no_time.on_line(1)

test "a wait is a positive, whole number of seconds" {
  length = each("0s", "-5s", "1.5s", "200ms", "5", "soon")
  expect mistake("wait {length}") == TimeProblem.bad_wait.on_line(1)
}

test "a wait over the limit is too long, however many digits it has" {
  length = each(
    "3660d1s",
    "9999999d",
    "99999999d",
    "99999999 days",
    "1000000000h1.5s",
    "2562047788015215h31m",
    "99999999999999999999h",
  )
  expect mistake("wait {length}") == TimeProblem.too_long.on_line(1)
}

test "a written wait that a Duration can't hold is refused as too long" {
  seconds = each(1_870_269_547 + 268 * 4_294_967_295, 3_600_000_000_000, Int.max_value())
  written = History.from_steps([:set(:power_cut, true), :wait(seconds)])
  expect mistake(lines(written).join("\n")) == TimeProblem.too_long.on_line(2)
}

test "a long wait has to be well formed" {
  length = each("1000000000h-5s", "1000000h1.5s", "-1000000000h", "99999999999999999999")
  expect mistake("wait {length}") == TimeProblem.bad_wait.on_line(1)
}

expect parse("wait 3660d").seconds() == 3660 * 86_400
expect mistake("wait 2562047788015215h\nwait 1h") == TimeProblem.too_long.on_line(1)

test "a history reads back as it was written" (changes: List<(Signal, Bool, u32)>) {
  var steps = List<Step>()
  for (signal, value, pause) in changes {
    steps.push(:set(signal, value))
    if pause > 0 { steps.push(:wait(pause)) }
  }

  written = History.from_steps(steps)
  if written.seconds() <= 3660 * 86_400 {
    expect parse(lines(written).join("\n")) == written
  } else {
    expect mistake(lines(written).join("\n"))?.message == TimeProblem.too_long.message
    allowed = written.between(0, 3660 * 86_400)
    expect parse(lines(allowed).join("\n")) == allowed
  }
}

// The inputs during the first wait from that step on, or none if there's no wait.
fn next_inputs(steps: [Step], at: Int) -> Inputs? {
  wait = at + try steps[at..].find_where(step => step is :wait(_))
  History.from_steps(steps[..wait + 1]).spans.last()?.inputs
}

// Whether a controller would never see what that step changes.
fn is_lost(steps: [Step], at: Int) -> Bool {
  :set(signal, value) = steps[at] else return false
  before = next_inputs(steps[..at] + [:wait(1)], at)
  before?.signal(signal) != value and next_inputs(steps, at)?.signal(signal) != value
}

test "a history is refused just when one of its changes would be lost" (
  changes: List<(Signal, Bool, Bool)>,
) {
  var steps = List<Step>()
  for (signal, value, has_wait) in changes {
    steps.push(:set(signal, value))
    if has_wait { steps.push(:wait(1)) }
  }

  steps.push(:wait(1))
  loses_change = List.filled_by(steps.size, at => is_lost(steps, at)).has(true)
  text = steps.map(step => format_step(step)).join("\n")
  if loses_change {
    expect parse(text) fails BadLine { .. }
  } else {
    expect parse(text) == History.from_steps(steps)
  }
}

// These often add up to the limit, or to a second either side of it.
table Length   | seconds: Int {
  second       | 1
  almost_third | 1220 * 86_400 - 1
  third        | 1220 * 86_400
  longest      | Int.max_value()
}

test "a history is refused at the first line that takes it over 3660 days" (lengths: List<Length>) {
  var text = "", left = 3660 * 86_400, first_over: Int? = none
  for at, length in lengths {
    text.add("# a comment\nwait {format_seconds(length.seconds)}\n")
    if first_over is none {
      left -= length.seconds
      if left < 0 { first_over = 2 * at + 2 }
    }

    if first_over is some(line) {
      expect mistake(text) == TimeProblem.too_long.on_line(line)
    } else {
      expect parse(text).seconds() == 3660 * 86_400 - left
    }
  }
}
