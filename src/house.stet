// The tanks, pipes and float switches, a second at a time. Water is in millilitres.
import random { Rng }
import ./days { Event }
import ./inputs { Inputs, Signal, Switches }
import ./timeline { Source }

const underground_pump_rate = 450
const borewell_pump_rate = 300
const borewell_recharge_rate = 50

pub type TankName = roof | underground | borewell

data Tank { capacity: Int, water: Int } where 0 <= water <= capacity

// Returns what didn't fit, and so overflowed.
fn Tank.pour(edit self, amount: Int) -> Int {
  kept = min(amount, @capacity - @water)
  @water += kept
  amount - kept
}

// Returns what there was to draw.
fn Tank.draw(edit self, wanted: Int) -> Int {
  amount = min(wanted, @water)
  @water -= amount
  amount
}

// A float lifts at one level and drops at a lower one, and its contact bounces when it does.
data Float {
  drops_at: Int,
  lifts_at: Int,
  is_up: Bool,
  bounce_seconds: Int = 6,
  bounce_left: Int = 0,
}

// Returns whether the float's wire says that it's up.
fn Float.sense(edit self, switch: Signal, tank: Tank, events: [Event], edit rng: Rng) -> Bool {
  is_pushed = if @is_up { tank.water <= @drops_at } else { tank.water >= @lifts_at }
  if is_pushed and not events.has(:stuck(switch)) {
    @is_up = not @is_up
    @bounce_left = @bounce_seconds
  }

  if @bounce_left > 0 {
    @bounce_left -= 1
    return rng.chance(0.5)
  }

  if events.has(:noisy(switch)) and rng.chance(0.25) { not @is_up } else { @is_up }
}

// Each float is named for its switch. The full switch closes when its float is up, and the other
// three when theirs are down.
pub type House {
  roof: Tank = Tank { capacity: 1_000_000, water: 600_000 },
  underground: Tank = Tank { capacity: 4_000_000, water: 1_200_000 },
  borewell: Tank = Tank { capacity: 700_000, water: 700_000 },
  roof_low: Float = Float { drops_at: 300_000, lifts_at: 350_000, is_up: true },
  roof_full: Float = Float { drops_at: 900_000, lifts_at: 950_000, is_up: false },
  underground_empty: Float = Float { drops_at: 200_000, lifts_at: 300_000, is_up: true },
  borewell_empty: Float = Float { drops_at: 100_000, lifts_at: 300_000, is_up: true },
}

pub fn House.new() -> House { House {} }

pub fn House.without_bounce() -> House {
  var house = House()
  house.roof_low.bounce_seconds = 0
  house.roof_full.bounce_seconds = 0
  house.underground_empty.bounce_seconds = 0
  house.borewell_empty.bounce_seconds = 0
  house
}

fn House.tank(self, name: TankName) -> edit Tank {
  match name {
    :roof => @roof
    :underground => @underground
    :borewell => @borewell
  }
}

pub fn House.capacity(self, name: TankName) -> Int { @tank(name).capacity }
pub fn House.water(self, name: TankName) -> Int { @tank(name).water }

pub fn House.set_water(edit self, name: TankName, water: Int) {
  require 0 <= water <= @capacity(name)

  @tank(name).water = water
}

// The water that reached and left the roof in one second, and what the taps wanted of it.
pub data Flow { lifted: Int = 0, spilled: Int = 0, wanted: Int = 0, served: Int = 0 }

pub spec fn demand(events: [Event]) -> Int {
  events.sum(event => if event is :tap(rate) { rate } else { 0 })
}

// Spends a second with the pump drawing from that source, or off.
pub fn House.move_water(edit self, events: [Event], pump: Source?) -> Flow {
  claim (old self).water(:roof) + result.lifted == result.served + result.spilled + @water(:roof)
  claim 0 <= result.served <= result.wanted and 0 <= result.spilled <= result.lifted
  claim result.wanted == demand(events)

  // The taps only go short once the roof is empty.
  claim result.served == result.wanted or @water(:roof) == 0

  var flow = Flow {}
  if pump is some(source) and not events.has(:airlock(source)) {
    flow.lifted = match source {
      :underground => @underground.draw(underground_pump_rate)
      :borewell => @borewell.draw(borewell_pump_rate)
    }

    flow.spilled = @roof.pour(flow.lifted)
  }

  _ = @borewell.pour(borewell_recharge_rate)
  for event in events {
    if event is :tap(rate) {
      flow.wanted += rate
      flow.served += @roof.draw(rate)
    }

    if event is :delivery(rate) { _ = @underground.pour(rate) }
  }

  flow
}

// Begins a second by moving the floats, and returns what a controller is given in it.
pub fn House.sense(edit self, events: [Event], edit rng: Rng) -> Inputs {
  Inputs {
    power_cut: events.has(:power_cut),
    contacts: Switches {
      roof_low: not @roof_low.sense(:roof_low, @roof, events, edit rng),
      roof_full: @roof_full.sense(:roof_full, @roof, events, edit rng),
      underground_empty: not @underground_empty.sense(
        :underground_empty,
        @underground,
        events,
        edit rng,
      ),
      borewell_empty: not @borewell_empty.sense(:borewell_empty, @borewell, events, edit rng),
    },
    underground_line_dry: @underground.water < underground_pump_rate
      or events.has(:airlock(:underground)),
    borewell_line_dry: @borewell.water < borewell_pump_rate or events.has(:airlock(:borewell)),
    reset_pressed: events.has(:reset),
  }
}
