// The rules about time, as someone would check them who had watched the pump second by second. Only
// claims use this, and it shares no counter or constant with the controller.

pub type Second = pumping | stopped | unpowered

// How long the pump has been running, which is 0 if it's off.
pub spec fn current_run(seconds: [Second]) -> Int {
  claim result >= 0

  if seconds.last() == :pumping { current_run(seconds[..seconds.size - 1]) + 1 } else { 0 }
}

// Half as long as the latest run, and at least 3 minutes.
pub spec fn required_rest(seconds: [Second]) -> Int {
  last = seconds.last() else return 0
  match last {
    :pumping => max((current_run(seconds) + 1) / 2, 180)
    :stopped | :unpowered => required_rest(seconds[..seconds.size - 1])
  }
}

// The time with power since the pump last ran.
pub spec fn rest_taken(seconds: [Second]) -> Int {
  last = seconds.last() else return 0
  match last {
    :pumping => 0
    :stopped => rest_taken(seconds[..seconds.size - 1]) + 1
    :unpowered => rest_taken(seconds[..seconds.size - 1])
  }
}

// The time until the latest cut is 2 minutes old. It's 0 or less after that, or with no cut.
pub spec fn unsteady_seconds_left(seconds: [Second]) -> Int {
  last = seconds.last() else return 0
  if last == :unpowered { 120 } else { unsteady_seconds_left(seconds[..seconds.size - 1]) - 1 }
}

pub spec fn may_start(seconds: [Second]) -> Bool {
  rest_taken(seconds) >= required_rest(seconds) and unsteady_seconds_left(seconds) <= 0
}
