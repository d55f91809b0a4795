// What a controller does with the pump, and why.
import ./history { Seconds }

pub type Source = underground | borewell

pub table Reason | words: Str {
  no_power       | "no power"
  unsettled      | "switches not settled"
  roof_full      | "roof full"
  idle           | "no fill in progress"
  no_source      | "no usable source"
  resting        | "resting"
  mains_wait     | "waiting for steady power"
  source_empty   | "source empty"
  no_flow        | "no flow, so a fault"
  run_limit      | "run limit"
  changeover     | "underground is usable"
}

pub type Status = running(Source) | off(Reason)

// Returns none if the pump is off.
pub fn Status.source(self) -> Source? {
  claim if result is some(source) { self == :running(source) } else { self is :off(_) }

  match self {
    :running(source) => source
    :off(_) => none
  }
}

// A timeline is a list of these, one after another, and neighbors differ in their status.
pub data Stretch { status: Status, seconds: Seconds }

pub spec fn status_by_second(stretches: [Stretch]) -> [Status] {
  stretches.flat_map(stretch => repeated(stretch.status, stretch.seconds))
}

pub spec fn repeated<T: Exact>(item: T, count: Int) -> [T] {
  claim result.size == max(count, 0) and result.all(each => each == item)

  if count <= 0 { [] } else { repeated(item, count - 1) + [item] }
}
