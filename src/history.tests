test "steps that change nothing are dropped, and their waits are joined" {
  history = History.from_steps([
    :set(:roof_low, true),
    :wait(5),
    :set(:power_cut, false),
    :wait(7),
    :set(:roof_full, true),
  ])
  expect history.steps() == [:set(:roof_low, true), :wait(12)]
  expect history.seconds() == 12
}

test "each signal is an input of its own" {
  steps: List<Step> = [:set(each(Signal.all), true), :wait(1)]
  expect History.from_steps(steps).steps() == steps
}

test "a part of a history begins with the signals that were set by then" {
  whole = History.from_steps([:set(:roof_low, true), :wait(5), :set(:power_cut, true), :wait(5)])
  expect whole.between(0, 10) == whole
  expect whole.between(1, 5).steps() == [:set(:roof_low, true), :wait(4)]
  expect whole.between(3, 6).steps()
    == [:set(:roof_low, true), :wait(2), :set(:power_cut, true), :wait(1)]
  expect whole.between(5, 7).steps() == [:set(:power_cut, true), :set(:roof_low, true), :wait(2)]
}
