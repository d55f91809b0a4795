// A house that one controller runs, and the account of how that goes.
import random { Rng }
import ./days { Event }
import ./history { day_seconds }
import ./house { Flow, House }
import ./inputs { Inputs }
import ./timeline { Source, Status }

// Water is in millilitres.
pub data Tally {
  at_start: Int,
  from_underground: Int = 0,
  from_borewell: Int = 0,
  wanted: Int = 0,
  served: Int = 0,
  spilled: Int = 0,
  at_end: Int,
  pumped_seconds: Int = 0,
  dry_seconds: Int = 0,
  starts: Int = 0,
  faults: Int = 0,
  short_seconds: List<Int> = [],  // at the taps, on each day that has begun
}

// No water is lost or made up, and none of the amounts hides a debt.
pub spec fn Tally.adds_up(self) -> Bool {
  @at_start + @from_underground + @from_borewell == @served + @spilled + @at_end
    and 0 <= @served <= @wanted
    and 0 <= @spilled <= @from_underground + @from_borewell
    and @at_end >= 0
}

pub type Household {
  house: House,
  now: Int = 0,
  pump: Source? = none,  // in the last second
  pub readonly tally: Tally,

  // For each second so far: what went on, what the house presented, and what its pump did.
  pub readonly events: ProofOnly<List<List<Event>>> = proof_only([]),
  pub readonly inputs: ProofOnly<List<Inputs>> = proof_only([]),
  pub readonly statuses: ProofOnly<List<Status>> = proof_only([]),
}
  claim @now == @events.size and @tally.short_seconds.size == @now.ceil_div(86_400)
  claim @tally.wanted == @events.sum(each => house.demand(each))
  claim @tally.adds_up() and @tally.at_end == @house.water(:roof)

pub fn Household.new(house: House) -> Household {
  Household { house, tally: Tally { at_start: house.water(:roof), at_end: house.water(:roof) } }
}

// The controller is given this second's inputs, and says what the pump does.
pub fn Household.spend_second(
  edit self,
  events: [Event],
  edit rng: Rng,
  control: fn(Inputs) -> Status,
) {
  if @now % day_seconds == 0 { @tally.short_seconds.push(0) }
  inputs = @house.sense(events, edit rng)
  status = control(inputs)
  flow = @house.move_water(events, status.source())
  prove (@events + [events]).sum(each => house.demand(each)) == @tally.wanted + flow.wanted
  @tally.count_pump(status, @pump, flow.lifted)
  @tally.count_roof(flow, @house.water(:roof))
  @pump = status.source()
  @now += 1
  @events = proof_only(@events + [events])
  @inputs = proof_only(@inputs + [inputs])
  @statuses = proof_only(@statuses + [status])
}

fn Tally.count_pump(edit self, status: Status, previous: Source?, lifted: Int) {
  // Either controller gives this reason in the second that a source gets a fault, and only then.
  if status == :off(:no_flow) { @faults += 1 }

  source = status.source() else return
  @pumped_seconds += 1
  if previous != source { @starts += 1 }
  if lifted == 0 { @dry_seconds += 1 }
  match source {
    :underground => @from_underground += lifted
    :borewell => @from_borewell += lifted
  }
}

fn Tally.count_roof(edit self, flow: Flow, water_left: Int) {
  @wanted += flow.wanted
  @served += flow.served
  @spilled += flow.spilled
  @at_end = water_left
  if flow.served < flow.wanted { @short_seconds[@short_seconds.size - 1] += 1 }
}
