// The replacement controller. It takes readings from the old filter, and decides once a second.
import ./inputs { Switches }
import ./past { Second }
import ./timeline { Source, Status }

const max_run_seconds = 40 * 60
const max_dry_seconds = 30
const min_rest_seconds = 3 * 60
const mains_wait_seconds = 2 * 60

// What the controller sees in a second when it has power.
pub data Panel {
  readings: Switches?,  // none until the filter has settled
  has_flow: Bool,       // whether water moved in the last second
  reset_pressed: Bool,
}

data Faults { underground: Bool = false, borewell: Bool = false }

fn Faults.of(self, source: Source) -> edit Bool {
  match source {
    :underground => @underground
    :borewell => @borewell
  }
}

// The memory that survives a power cut. A cut gives no warning, so this is current every second.
data Saved {
  faults: Faults = Faults {},
  is_filling: Bool = false,  // the roof has read low, and the pump hasn't yet filled it
  rest_owed: Int = 0,  // before the next run. It's charged as the pump runs, and not when it stops.
}

pub type Controller {
  saved: Saved = Saved {},
  pub readonly source: Source? = none,  // none while the pump is off
  run_seconds: Int = 0,
  dry_seconds: Int = 0,
  mains_wait_left: Int = 0,
  seconds: ProofOnly<List<Second>> = proof_only([]),  // every one so far, which no cut erases
}
  // The counters agree with what really happened, whatever cuts there have been.
  claim @run_seconds == past.current_run(@seconds) and (@source is none) == (@run_seconds == 0)
  claim @saved.rest_owed == max(past.required_rest(@seconds) - past.rest_taken(@seconds), 0)
  claim @mains_wait_left == max(past.unsteady_seconds_left(@seconds), 0)

  // No run lasts more than 40 minutes.
  claim past.current_run(@seconds) <= 2400

pub fn Controller.new() -> Controller { Controller {} }

// All but the saved memory is lost.
pub fn Controller.cut_power(edit self) {
  claim @seconds == old @seconds + [:unpowered]

  // A cut stops the pump. It never clears a fault or shortens a rest, and a fill isn't forgotten.
  claim @source is none and @saved == old @saved

  self = Controller {
    saved: @saved,
    mains_wait_left: mains_wait_seconds,
    seconds: proof_only(@seconds + [:unpowered]),
  }
}

spec fn Controller.can_use(self, source: Source, readings: Switches) -> Bool {
  match source {
    :underground => not readings.underground_empty and not @saved.faults.underground
    :borewell => not readings.borewell_empty and not @saved.faults.borewell
  }
}

// Returns what the pump does in this second.
pub fn Controller.tick(edit self, panel: Panel) -> Status {
  claim @seconds == old @seconds + [if result is :running(_) { :pumping } else { :stopped }]
  claim @source == result.source()

  // It never runs blind, into a full roof, or from a source that's empty or has a fault.
  claim if result is :running(source) {
    panel.readings is some(readings) and not readings.roof_full and @can_use(source, readings)
  }

  // The borewell is only used while the underground tank can't be.
  claim if result is :running(:borewell) and panel.readings is some(readings) {
    not @can_use(:underground, readings)
  }

  // It never starts before its whole rest is over, or while the power is unsteady.
  claim if result is :running(source) { old @source == source or past.may_start(old @seconds) }

  // Only the reset button clears a fault.
  claim if not panel.reset_pressed and old @saved.faults.underground { @saved.faults.underground }
  claim if not panel.reset_pressed and old @saved.faults.borewell { @saved.faults.borewell }

  // A source only gets a fault by being pumped with no flow.
  claim if @saved.faults.underground and not old @saved.faults.underground {
    old @source == :underground and not panel.has_flow
  }

  claim if @saved.faults.borewell and not old @saved.faults.borewell {
    old @source == :borewell and not panel.has_flow
  }

  // The house isn't left without water: a rested pump with a source starts if the roof is low.
  claim if panel.readings is some(readings)
      and readings.roof_low
      and not readings.roof_full
      and (@can_use(:underground, readings) or @can_use(:borewell, readings))
      and past.may_start(old @seconds) {
    result is :running(_)
  }

  // Nor does it give up early: a run goes on until the roof is full, unless a rule above stops it.
  claim if old @source is some(source)
      and panel.readings is some(readings)
      and not readings.roof_full
      and @can_use(source, readings)
      and (source == :underground or not @can_use(:underground, readings))
      and panel.has_flow
      and past.current_run(old @seconds) < 2400 {
    result == :running(source)
  }

  @observe(panel)
  status = @decide(panel.readings)
  @count_second(status.source())
  status
}

fn Controller.observe(edit self, panel: Panel) {
  if panel.reset_pressed { @saved.faults = Faults {} }
  if @source is some(source) {
    @dry_seconds = if panel.has_flow { 0 } else { @dry_seconds + 1 }
    if @dry_seconds >= max_dry_seconds { @saved.faults.of(source) = true }
  }

  readings = panel.readings else return
  if readings.roof_full {
    @saved.is_filling = false
  } else if readings.roof_low {
    @saved.is_filling = true
  }
}

fn Controller.decide(self, filtered: Switches?) -> Status {
  readings = filtered else return :off(:unsettled)
  best = choose_source(readings, @saved.faults)
  if @source is some(source) {
    if @dry_seconds >= max_dry_seconds { return :off(:no_flow) }
    if readings.roof_full { return :off(:roof_full) }
    if @run_seconds >= max_run_seconds { return :off(:run_limit) }
    if reads_empty(readings, source) { return :off(:source_empty) }
    return if best == source { :running(source) } else { :off(:changeover) }
  }

  if readings.roof_full { return :off(:roof_full) }
  if not @saved.is_filling { return :off(:idle) }
  source = best else return :off(:no_source)
  if @saved.rest_owed > 0 { return :off(:resting) }
  if @mains_wait_left > 0 { return :off(:mains_wait) }
  :running(source)
}

fn choose_source(readings: Switches, faults: Faults) -> Source? {
  for source in [Source.underground, Source.borewell] {
    if not reads_empty(readings, source) and not faults.of(source) { return source }
  }

  none
}

fn reads_empty(readings: Switches, source: Source) -> Bool {
  match source {
    :underground => readings.underground_empty
    :borewell => readings.borewell_empty
  }
}

fn Controller.count_second(edit self, source: Source?) {
  proved require source is none or @run_seconds < max_run_seconds

  @seconds = proof_only(@seconds + [if source is none { :stopped } else { :pumping }])
  if @mains_wait_left > 0 { @mains_wait_left -= 1 }
  @source = source
  if source is not none {
    @run_seconds += 1
    @saved.rest_owed = max(@run_seconds.ceil_div(2), min_rest_seconds)

    // After so long the full switch may be stuck, so don't go on unless the roof reads low again.
    if @run_seconds >= max_run_seconds { @saved.is_filling = false }
  } else {
    @run_seconds = 0
    @dry_seconds = 0
    if @saved.rest_owed > 0 { @saved.rest_owed -= 1 }
  }
}
