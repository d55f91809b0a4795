expect parse("").spans.is_empty()

expect parse("  roof low  # bath time\n\nwait 2m30s\r\n").steps()
  == [:set(:roof_low, true), :wait(150)]

expect lines(parse("power off\nwait 90s\npower on\nwait 60m"))
  == ["power off", "wait 1m30s", "power on", "wait 1h"]

expect parse("wait 1s\n\nroof damp") fails BadLine { number: 3, problem: :unknown_step }
expect parse("wait 1s\nroof low\n\n") fails BadLine { number: 2, problem: :no_last_wait }

test "a wait is a positive, whole number of seconds" {
  length = each("0s", "-5s", "1.5s", "200ms", "5", "soon", "99999999999999999999h")
  expect parse("wait {length}") fails BadLine { number: 1, problem: :bad_wait }
}

test "a history reads back as it was written" (changes: List<(Signal, Bool, u32)>) {
  var steps = List<Step>()
  for (signal, value, pause) in changes {
    steps.push(:set(signal, value))
    if pause > 0 { steps.push(:wait(pause)) }
  }

  written = History.from_steps(steps)
  expect parse(lines(written).join("\n")) == written
}
