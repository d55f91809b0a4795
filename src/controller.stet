// The replacement controller. It takes readings from the old filter, and decides once a second.
import ./inputs { Switches }
import ./timeline { Reason, Source, Status }

const max_run_seconds = 40 * 60
const max_dry_seconds = 30
const min_rest_seconds = 3 * 60
const mains_wait_seconds = 2 * 60

// What the controller sees in a second when it has power.
pub data Panel {
  readings: Switches?,  // none until the filter has settled
  has_flow: Bool,       // whether water moved in the last second
  reset_pressed: Bool,
}

data Faults { underground: Bool = false, borewell: Bool = false }

fn Faults.of(self, source: Source) -> edit Bool {
  match source {
    :underground => @underground
    :borewell => @borewell
  }
}

// The memory that survives a power cut. A cut gives no warning, so this is current every second.
data Saved {
  faults: Faults = Faults {},
  is_filling: Bool = false,  // the roof has read low, and the pump hasn't yet filled it
  rest_owed: Int = 0,  // before the next run. It's charged as the pump runs, and not when it stops.
}

pub type Controller {
  saved: Saved = Saved {},
  pub readonly source: Source? = none,  // none while the pump is off
  run_seconds: Int = 0,
  dry_seconds: Int = 0,
  mains_wait_left: Int = 0,
}

pub fn Controller.new() -> Controller { Controller {} }

// All but the saved memory is lost.
pub fn Controller.cut_power(edit self) {
  self = Controller { saved: @saved, mains_wait_left: mains_wait_seconds }
}

// Returns what the pump does in this second.
pub fn Controller.tick(edit self, panel: Panel) -> Status {
  @observe(panel)
  status = @decide(panel.readings)
  @count_second(status.source())
  status
}

fn Controller.observe(edit self, panel: Panel) {
  if panel.reset_pressed { @saved.faults = Faults {} }
  if @source is some(source) {
    @dry_seconds = if panel.has_flow { 0 } else { @dry_seconds + 1 }
    if @dry_seconds >= max_dry_seconds { @saved.faults.of(source) = true }
  }

  readings = panel.readings else return
  if readings.roof_full {
    @saved.is_filling = false
  } else if readings.roof_low {
    @saved.is_filling = true
  }
}

fn Controller.decide(self, filtered: Switches?) -> Status {
  readings = filtered else return :off(:unsettled)
  best = choose_source(readings, @saved.faults)
  if @source is some(source) {
    if @dry_seconds >= max_dry_seconds { return :off(:no_flow) }
    if readings.roof_full { return :off(:roof_full) }
    if @run_seconds >= max_run_seconds { return :off(:run_limit) }
    if reads_empty(readings, source) { return :off(:source_empty) }
    return if best == source { :running(source) } else { :off(:changeover) }
  }

  if readings.roof_full { return :off(:roof_full) }
  if not @saved.is_filling { return :off(:idle) }
  source = best else return :off(:no_source)
  if @saved.rest_owed > 0 { return :off(:resting) }
  if @mains_wait_left > 0 { return :off(:mains_wait) }
  :running(source)
}

fn choose_source(readings: Switches, faults: Faults) -> Source? {
  for source in [Source.underground, Source.borewell] {
    if not reads_empty(readings, source) and not faults.of(source) { return source }
  }

  none
}

fn reads_empty(readings: Switches, source: Source) -> Bool {
  match source {
    :underground => readings.underground_empty
    :borewell => readings.borewell_empty
  }
}

fn Controller.count_second(edit self, source: Source?) {
  @source = source
  if source is not none {
    @run_seconds += 1
    @saved.rest_owed = max(@run_seconds.ceil_div(2), min_rest_seconds)

    // After so long the full switch may be stuck, so don't go on unless the roof reads low again.
    if @run_seconds >= max_run_seconds { @saved.is_filling = false }
  } else {
    @run_seconds = 0
    @dry_seconds = 0
    if @saved.rest_owed > 0 { @saved.rest_owed -= 1 }
    if @mains_wait_left > 0 { @mains_wait_left -= 1 }
  }
}
