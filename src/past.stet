// The rules, as someone would check them who had watched the panel and the pump second by second.
// Only claims use this, and it shares no counter or constant with the controller.
import ./controller { Panel }
import ./inputs { Switches }
import ./timeline { Reason, Source }

pub type Second = powered(Panel, pump: Source?) | unpowered

// The source that was pumped in the latest second, or none if the pump was off.
pub spec fn pump(seconds: [Second]) -> Source? {
  if seconds.last() is some(:powered(_, source)) { source } else { none }
}

// How long the pump has been running, which is 0 if it's off.
pub spec fn current_run(seconds: [Second]) -> Int {
  claim result >= 0

  if pump(seconds) is none { 0 } else { current_run(seconds[..seconds.size - 1]) + 1 }
}

// Half as long as the latest run, and at least 3 minutes.
pub spec fn required_rest(seconds: [Second]) -> Int {
  last = seconds.last() else return 0
  match last {
    :powered(_, some(_)) => max((current_run(seconds) + 1) / 2, 180)
    :powered(_, none) | :unpowered => required_rest(seconds[..seconds.size - 1])
  }
}

// The time with power since the pump last ran.
pub spec fn rest_taken(seconds: [Second]) -> Int {
  last = seconds.last() else return 0
  match last {
    :powered(_, some(_)) => 0
    :powered(_, none) => rest_taken(seconds[..seconds.size - 1]) + 1
    :unpowered => rest_taken(seconds[..seconds.size - 1])
  }
}

// The time until the latest cut is 2 minutes old. It's 0 or less after that, or with no cut.
pub spec fn unsteady_seconds_left(seconds: [Second]) -> Int {
  last = seconds.last() else return 0
  if last == :unpowered { 120 } else { unsteady_seconds_left(seconds[..seconds.size - 1]) - 1 }
}

pub spec fn may_start(seconds: [Second]) -> Bool {
  rest_taken(seconds) >= required_rest(seconds) and unsteady_seconds_left(seconds) <= 0
}

// Whether the latest second showed water moving from that source. It shows nothing unless it has
// power, and the source was pumped in the second before.
spec fn flow_seen(seconds: [Second], source: Source) -> Bool? {
  some(:powered(panel, _)) = seconds.last() else return none
  if pump(seconds[..seconds.size - 1]) == source { panel.has_flow } else { none }
}

// The dry seconds that have been seen since the source last gave water or got a fault.
pub spec fn dry_seconds(seconds: [Second], source: Source) -> Int {
  claim result >= 0

  if seconds.size == 0 or gets_fault(seconds, source) { return 0 }
  so_far = dry_seconds(seconds[..seconds.size - 1], source)
  has_flow = flow_seen(seconds, source) else return so_far
  if has_flow { 0 } else { so_far + 1 }
}

// Whether the latest second showed the source's 30th dry one.
spec fn gets_fault(seconds: [Second], source: Source) -> Bool {
  flow_seen(seconds, source) == false and dry_seconds(seconds[..seconds.size - 1], source) == 29
}

// Whether the source has been pumped dry for 30 seconds, with no new press since.
pub spec fn has_fault(seconds: [Second], source: Source) -> Bool {
  if seconds.size == 0 { return false }
  if gets_fault(seconds, source) { return true }
  not is_press(seconds) and has_fault(seconds[..seconds.size - 1], source)
}

// How long the source has been seen to run dry, since it last gave water or someone pressed reset.
// A button that stays down is nobody attending to it. This knows nothing of faults.
pub spec fn dry_unattended(seconds: [Second], source: Source) -> Int {
  if seconds.size == 0 or is_press(seconds) { return 0 }
  so_far = dry_unattended(seconds[..seconds.size - 1], source)
  has_flow = flow_seen(seconds, source) else return so_far
  if has_flow { 0 } else { so_far + 1 }
}

// What the switches read in the latest second, or none without power or a settled filter.
pub spec fn readings(seconds: [Second]) -> Switches? {
  if seconds.last() is some(:powered(panel, _)) { panel.readings } else { none }
}

pub spec fn can_use(seconds: [Second], source: Source) -> Bool {
  switches = readings(seconds) else return false
  match source {
    :underground => not switches.underground_empty and not has_fault(seconds, :underground)
    :borewell => not switches.borewell_empty and not has_fault(seconds, :borewell)
  }
}

pub spec fn has_usable_source(seconds: [Second]) -> Bool {
  can_use(seconds, :underground) or can_use(seconds, :borewell)
}

// Whether the reset button was down in the latest second that had power.
pub spec fn is_reset_down(seconds: [Second]) -> Bool {
  last = seconds.last() else return false
  match last {
    :powered(panel, _) => panel.reset_pressed
    :unpowered => is_reset_down(seconds[..seconds.size - 1])
  }
}

// Whether a press counts in the latest second.
pub spec fn is_press(seconds: [Second]) -> Bool {
  is_reset_down(seconds) and not is_reset_down(seconds[..seconds.size - 1])
}

// Whether a press calls for water in the latest second. A new one does at once, and one that's
// still owed some pumping does whenever the switches are settled.
pub spec fn press_calls(seconds: [Second]) -> Bool {
  is_press(seconds)
    or (readings(seconds) is not none and owed_to_press(seconds[..seconds.size - 1]) > 0)
}

// A fill begins when the roof reads low or a press calls, and ends when it reads full or its 40
// minutes are used. Nothing else ends it: not a cut, a fault, a press or a change of source.
pub spec fn is_filling(seconds: [Second]) -> Bool {
  if seconds.size == 0 or fill_time_used(seconds) >= 2400 { return false }
  needs_water(is_filling(seconds[..seconds.size - 1]) or press_calls(seconds), readings(seconds))
}

// How long the pump has run since the latest fill began, from both sources together. A fill that
// only finishes an earlier press counts from that press.
pub spec fn fill_time_used(seconds: [Second]) -> Int {
  claim result >= 0

  if seconds.size == 0 { return 0 }
  earlier = seconds[..seconds.size - 1]
  begins_fill = not is_filling(earlier) and needs_water(press_calls(seconds), readings(seconds))
  is_fresh = needs_water(is_press(seconds), readings(seconds))
  at_start = if is_fresh { 0 } else { 2400 - owed_to_press(earlier) }
  so_far = if begins_fill { at_start } else { fill_time_used(earlier) }
  if pump(seconds) is none { so_far } else { so_far + 1 }
}

// Whether a fill began in the latest second, for any reason. One may end in that same second.
spec fn fill_began(seconds: [Second]) -> Bool {
  seconds.size > 0
    and not is_filling(seconds[..seconds.size - 1])
    and (is_filling(seconds) or pump(seconds) is not none)
}

// How many fills have begun since the latest press, counting its own second. The only ones that are
// left out began with the roof reading low, while no press was calling for water.
pub spec fn fills_for_press(seconds: [Second]) -> Int {
  claim result >= 0

  if seconds.size == 0 { return 0 }
  so_far = if is_press(seconds) { 0 } else { fills_for_press(seconds[..seconds.size - 1]) }
  is_for_roof_alone = readings(seconds)?.roof_low == true and not press_calls(seconds)
  if fill_began(seconds) and not is_for_roof_alone { so_far + 1 } else { so_far }
}

// How long the pump has run since the last low reading or press. This knows nothing of fills.
pub spec fn pumped_since_call(seconds: [Second]) -> Int {
  if seconds.size == 0 or readings(seconds)?.roof_low == true or is_press(seconds) { return 0 }
  so_far = pumped_since_call(seconds[..seconds.size - 1])
  if pump(seconds) is none { so_far } else { so_far + 1 }
}

// How long the pump has run since the roof last read low, or the button was last up with the power
// on. This knows nothing of fills or presses.
pub spec fn pumped_while_held(seconds: [Second]) -> Int {
  last = seconds.last() else return 0
  if last is :powered(panel, _) and not panel.reset_pressed { return 0 }
  if readings(seconds)?.roof_low == true { return 0 }
  so_far = pumped_while_held(seconds[..seconds.size - 1])
  if pump(seconds) is none { so_far } else { so_far + 1 }
}

// The pumping that the latest press has yet to get: 40 minutes, unless the roof reads full first.
// This knows nothing of fills.
pub spec fn owed_to_press(seconds: [Second]) -> Int {
  claim 0 <= result <= 2400

  if seconds.size == 0 or readings(seconds)?.roof_full == true { return 0 }
  so_far = if is_press(seconds) { 2400 } else { owed_to_press(seconds[..seconds.size - 1]) }
  if pump(seconds) is none { so_far } else { max(so_far - 1, 0) }
}

// Water is asked for by a fill that's in progress, or by a press.
pub spec fn needs_water(is_asked_for: Bool, filtered: Switches?) -> Bool {
  switches = filtered else return is_asked_for
  not switches.roof_full and (is_asked_for or switches.roof_low)
}

// Whether that's a true reason for the pump to be off in the latest second. Several may be.
pub spec fn bears_out(seconds: [Second], reason: Reason) -> Bool {
  last = seconds.last() else return false
  if last == :unpowered { return reason == :no_power }
  switches = readings(seconds) else return reason == :unsettled
  earlier = seconds[..seconds.size - 1]
  match reason {
    :no_power | :unsettled => false
    :roof_full => switches.roof_full
    :idle => not is_filling(seconds)
    :no_source => not has_usable_source(seconds)
    :resting => rest_taken(earlier) < required_rest(earlier)
    :mains_wait => unsteady_seconds_left(earlier) > 0
    :source_empty => (pump(earlier) == :underground and switches.underground_empty)
      or (pump(earlier) == :borewell and switches.borewell_empty)
    :no_flow => gets_fault(seconds, :underground) or gets_fault(seconds, :borewell)
    :run_limit => pump(earlier) is not none and fill_time_used(earlier) == 2400
    :changeover => pump(earlier) == :borewell and can_use(seconds, :underground)
  }
}

// Whether every second so far has kept the pump's rules in NOTES.md. Those about cuts are in
// has_fault and rest_taken, which a cut leaves as they were.
pub spec fn keeps_rules(seconds: [Second]) -> Bool {
  if seconds.size == 0 { return true }
  earlier = seconds[..seconds.size - 1]
  is_wanted = needs_water(is_filling(earlier) or press_calls(seconds), readings(seconds))
  may_go_on = pump(earlier) == best_source(seconds) and fill_time_used(earlier) < 2400
  due = if is_wanted and (may_go_on or may_start(earlier)) { best_source(seconds) } else { none }
  pump(seconds) == due and keeps_rules(earlier)
}

spec fn best_source(seconds: [Second]) -> Source? {
  if can_use(seconds, :underground) { return :underground }
  if can_use(seconds, :borewell) { :borewell } else { none }
}
