test "steps that change nothing are dropped, and their waits are joined" {
  history = History.from_steps([
    :set(:roof_low, true),
    :wait(5),
    :set(:power_cut, false),
    :wait(7),
    :set(:roof_full, true),
  ])
  expect history.steps() == [:set(:roof_low, true), :wait(12)]
  expect history.seconds() == 12
}

test "each signal is an input of its own" {
  steps: List<Step> = [:set(each(Signal.all), true), :wait(1)]
  expect History.from_steps(steps).steps() == steps
}
