// The replacement controller. It takes readings from the old filter, and decides once a second.
// A claim's comment begins with the name of its rule in NOTES.md. Controller's own claims are about
// all of its seconds so far, and those on its methods are about one more.
import ./inputs { Switches }
import ./past { Second }
import ./timeline { Source, Status }

const max_fill_seconds = 40 * 60
const max_dry_seconds = 30
const min_rest_seconds = 3 * 60
const mains_wait_seconds = 2 * 60

// What the controller sees in a second when it has power.
pub data Panel {
  readings: Switches?,  // none until the filter has settled
  has_flow: Bool,       // whether water moved in the last second
  reset_pressed: Bool,
}

data BySource<T> { underground: T, borewell: T }

fn BySource.of(self, source: Source) -> edit T {
  match source {
    :underground => @underground
    :borewell => @borewell
  }
}

const no_faults = BySource { underground: false, borewell: false }

// The memory that survives a power cut. A cut gives no warning, so this is current every second.
data Saved {
  faults: BySource<Bool> = no_faults,
  dry_seconds: BySource<Int> = BySource { underground: 0, borewell: 0 },  // since flow or a fault
  is_filling: Bool = false,  // a low roof or a press called for water, and that isn't over yet
  fill_seconds_left: Int = max_fill_seconds,  // the pumping that the latest fill still allows
  owed_to_press: Int = 0,  // the pumping that the latest press has yet to get
  rest_owed: Int = 0,  // before the next run. It's charged as the pump runs, and not when it stops.
  was_reset_down: Bool = false,  // in the last second with power, so a cut doesn't make a new press
}

// All that the controller remembers. It's apart from Controller, whose claims don't hold partway
// through a second.
data Memory {
  saved: Saved = Saved {},
  source: Source? = none,  // none while the pump is off
  run_seconds: Int = 0,
  reached_limit: Bool = false,  // this run used up its fill, so it stops even if another begins
  mains_wait_left: Int = 0,
}

pub type Controller {
  memory: Memory = Memory {},
  pub readonly seconds: ProofOnly<List<Second>> = proof_only([]),  // all so far, through every cut
}
  // The memory agrees with what really happened, whatever cuts there have been.
  claim @memory.source == past.pump(@seconds)
  claim @memory.run_seconds == past.current_run(@seconds)
  claim @memory.reached_limit
    == (past.pump(@seconds) is not none and past.fill_time_used(@seconds) == 2400)
  claim @memory.mains_wait_left == max(past.unsteady_seconds_left(@seconds), 0)
  claim @memory.saved.faults.underground == past.has_fault(@seconds, :underground)
  claim @memory.saved.faults.borewell == past.has_fault(@seconds, :borewell)
  claim @memory.saved.dry_seconds.underground == past.dry_seconds(@seconds, :underground)
  claim @memory.saved.dry_seconds.borewell == past.dry_seconds(@seconds, :borewell)
  claim @memory.saved.is_filling == past.is_filling(@seconds)
  claim @memory.saved.fill_seconds_left == 2400 - past.fill_time_used(@seconds)
  claim @memory.saved.owed_to_press == past.owed_to_press(@seconds)
  claim @memory.saved.rest_owed == max(past.required_rest(@seconds) - past.rest_taken(@seconds), 0)
  claim @memory.saved.was_reset_down == past.is_reset_down(@seconds)

  // In every second so far, the pump has done just what the rules called for.
  claim past.keeps_rules(@seconds)

  // Faults: the source that's being pumped has none.
  claim if past.pump(@seconds) is some(source) { not past.has_fault(@seconds, source) }

  // Faults: no source grinds on past its 30th dry second, even if reset is held down.
  claim every source: Source { past.dry_seconds(@seconds, source) < 30 }

  // Faults: between presses, a line is never seen to run dry for more than 30 seconds, however
  // they're split up, and even if the button is jammed down.
  claim every source: Source {
    past.dry_unattended(@seconds, source)
      <= if past.has_fault(@seconds, source) { 30 } else { past.dry_seconds(@seconds, source) }
  }

  // Fills: the pump only runs during one, which its 2,400th pumped second ends.
  claim if past.pump(@seconds) is not none and past.fill_time_used(@seconds) < 2400 {
    past.is_filling(@seconds)
  }

  // Fills: no run lasts more than 40 minutes, and nor do all of a fill's runs together.
  claim past.current_run(@seconds) <= past.fill_time_used(@seconds) <= 2400

  // Fills: so even if it never reads full, the roof gets 40 minutes of water at most after it last
  // read low or reset was last pressed.
  claim past.pumped_since_call(@seconds) <= past.fill_time_used(@seconds)

  // Presses: each begins one fill at most. For a late press, that's the fill that finishes it.
  claim past.fills_for_press(@seconds) <= 1

  // Presses: that fill has time for all that the press is owed, so it never needs another.
  claim if past.fills_for_press(@seconds) == 1 {
    past.owed_to_press(@seconds) <= 2400 - past.fill_time_used(@seconds)
  }

  // Presses: a held or jammed button gets 40 minutes at most, however many cuts there are.
  claim past.pumped_while_held(@seconds)
    <= if past.is_reset_down(@seconds) { past.fill_time_used(@seconds) } else { 0 }

  // Presses: what one is still owed can't take the pump past that limit, or the one on fills.
  claim if past.owed_to_press(@seconds) > 0 {
    max(past.pumped_since_call(@seconds), past.pumped_while_held(@seconds))
      <= 2400 - past.owed_to_press(@seconds)
  }

  // Presses: one is never forgotten, however long the pump has to wait. It only goes without a fill
  // between a run limit and the next settled switches.
  claim if past.owed_to_press(@seconds) > 0 {
    past.is_filling(@seconds)
      or (past.fill_time_used(@seconds) == 2400
        and (past.pump(@seconds) is not none or past.readings(@seconds) is none))
  }

pub fn Controller.new() -> Controller { Controller {} }

// Returns none while the pump is off.
pub fn Controller.source(self) -> Source? {
  claim result == past.pump(@seconds)

  @memory.source
}

// All but the saved memory is lost.
pub fn Controller.cut_power(edit self) {
  claim @seconds == old @seconds + [:unpowered]

  // Cuts: one stops the pump, and never clears a fault, shortens a rest or forgets a fill.
  claim @memory.source is none and @memory.saved == old @memory.saved

  // Cuts: one gives back none of a fill's pumping time, and no dry second that was counted.
  claim past.fill_time_used(@seconds) == past.fill_time_used(old @seconds)
  claim every source: Source {
    past.dry_seconds(@seconds, source) == past.dry_seconds(old @seconds, source)
  }

  // Presses: a cut takes nothing from what one is owed.
  claim past.owed_to_press(@seconds) == past.owed_to_press(old @seconds)

  @memory = Memory { saved: @memory.saved, mains_wait_left: mains_wait_seconds }
  @seconds = proof_only(@seconds + [:unpowered])
}

// Returns what the pump does in this second.
pub fn Controller.tick(edit self, panel: Panel) -> Status {
  claim @seconds == old @seconds + [:powered(panel, result.source())]

  spec is_press = panel.reset_pressed and not past.is_reset_down(old @seconds)
  spec is_owed = past.owed_to_press(old @seconds) > 0 and panel.readings is not none
  spec is_wanted =
    past.needs_water(past.is_filling(old @seconds) or is_press or is_owed, panel.readings)
  spec may_start = past.may_start(old @seconds)

  // Safety: it never runs blind, into a full roof, or from a source that's empty or has a fault.
  claim if result is :running(source) {
    panel.readings is some(readings) and not readings.roof_full and past.can_use(@seconds, source)
  }

  // Sources: the borewell is only used while the underground tank can't be.
  claim if result is :running(:borewell) { not past.can_use(@seconds, :underground) }

  // Cuts: it never starts before its whole rest is over, or while the power is unsteady.
  claim if result is :running(source) { past.pump(old @seconds) == source or may_start }

  // Faults: only a new press clears one.
  claim every source: Source {
    if past.has_fault(old @seconds, source) and not is_press { past.has_fault(@seconds, source) }
  }

  // Faults: a source only gets one, or has one after a press, by being pumped with no flow.
  claim every source: Source {
    if past.has_fault(@seconds, source) and (is_press or not past.has_fault(old @seconds, source)) {
      past.pump(old @seconds) == source and not panel.has_flow
    }
  }

  // Supply: if it can, it starts for a low roof, for a press, or for a fill that was broken off.
  claim if is_wanted and may_start and past.has_usable_source(@seconds) { result is :running(_) }

  // Supply: a run goes on until the roof is full, unless another rule stops it.
  claim if past.pump(old @seconds) is some(source)
      and panel.readings is some(readings)
      and not readings.roof_full
      and past.can_use(@seconds, source)
      and (source == :underground or not past.can_use(@seconds, :underground))
      and past.fill_time_used(old @seconds) < 2400 {
    result == :running(source)
  }

  // Fills: with none in progress, the pump stays off.
  claim if not is_wanted { result is :off(_) }

  // Fills: one that a press begins has the whole 40 minutes. A press during one gives none back.
  spec pumped_now = if result is :running(_) { 1 } else { 0 }
  claim if is_press and is_wanted {
    past.fill_time_used(@seconds) - pumped_now
      == if past.is_filling(old @seconds) { past.fill_time_used(old @seconds) } else { 0 }
  }

  // Presses: until one has had a full roof or its 40 minutes, the pump runs whenever it can.
  claim if past.owed_to_press(@seconds) > 0 and result is :off(_) {
    not (may_start and past.has_usable_source(@seconds))
  }

  // The reason that it gives for being off is true.
  claim if result is :off(reason) { past.bears_out(@seconds, reason) }

  // The button comes first, so that a press doesn't clear a fault that's raised in the same second.
  is_new_press = @memory.saved.read_button(panel.reset_pressed)
  if @memory.source is some(source) { @memory.saved.check_flow(source, panel.has_flow) }
  @memory.saved.update_fill(panel.readings, is_new_press)
  status = @memory.decide(panel.readings)
  @memory.count_second(status.source())
  @seconds = proof_only(@seconds + [:powered(panel, status.source())])
  status
}

// Returns whether there's a new press, which clears both faults and is owed 40 minutes of pumping.
fn Saved.read_button(edit self, is_down: Bool) -> Bool {
  is_press = is_down and not @was_reset_down
  @was_reset_down = is_down
  if is_press {
    @faults = no_faults
    @owed_to_press = max_fill_seconds
  }

  is_press
}

// Takes the source that was pumped in the last second, since flow is only seen a second later.
fn Saved.check_flow(edit self, source: Source, has_flow: Bool) {
  edit dry_seconds = @dry_seconds.of(source)
  dry_seconds = if has_flow { 0 } else { dry_seconds + 1 }
  if dry_seconds >= max_dry_seconds {
    dry_seconds = 0
    @faults.of(source) = true
  }
}

// Ends a fill at a full roof, or begins one if water is called for.
fn Saved.update_fill(edit self, readings: Switches?, is_press: Bool) {
  if readings?.roof_full == true {
    @is_filling = false
    @owed_to_press = 0
    return
  }

  // A fill in progress gets no more time, or presses could keep the pump running without a rest.
  if @is_filling { return }

  if is_press or readings?.roof_low == true {
    @begin_fill(max_fill_seconds)
  } else if @owed_to_press > 0 and readings is not none {
    // This finishes a late press. It waits for readings, since a low roof would get a whole fill.
    @begin_fill(@owed_to_press)
  }
}

fn Saved.begin_fill(edit self, seconds: Int) {
  @is_filling = true
  @fill_seconds_left = seconds
}

fn Memory.decide(self, filtered: Switches?) -> Status {
  readings = filtered else return :off(:unsettled)
  best = choose_source(readings, @saved.faults)
  if @source is some(source) {
    if @saved.faults.of(source) { return :off(:no_flow) }
    if readings.roof_full { return :off(:roof_full) }
    if @reached_limit { return :off(:run_limit) }
    if reads_empty(readings, source) { return :off(:source_empty) }
    return if best == source { :running(source) } else { :off(:changeover) }
  }

  if readings.roof_full { return :off(:roof_full) }
  if not @saved.is_filling { return :off(:idle) }
  source = best else return :off(:no_source)
  if @saved.rest_owed > 0 { return :off(:resting) }
  if @mains_wait_left > 0 { return :off(:mains_wait) }
  :running(source)
}

fn choose_source(readings: Switches, faults: BySource<Bool>) -> Source? {
  for source in [Source.underground, Source.borewell] {
    if not reads_empty(readings, source) and not faults.of(source) { return source }
  }

  none
}

fn reads_empty(readings: Switches, source: Source) -> Bool {
  match source {
    :underground => readings.underground_empty
    :borewell => readings.borewell_empty
  }
}

fn Memory.count_second(edit self, source: Source?) {
  if @mains_wait_left > 0 { @mains_wait_left -= 1 }
  @source = source
  if source is not none {
    @run_seconds += 1
    @saved.fill_seconds_left -= 1
    if @saved.owed_to_press > 0 { @saved.owed_to_press -= 1 }
    @saved.rest_owed = max(@run_seconds.ceil_div(2), min_rest_seconds)

    // After so long the full switch may be stuck, so don't go on without a new call for water.
    @reached_limit = @saved.fill_seconds_left <= 0
    if @reached_limit { @saved.is_filling = false }
  } else {
    @run_seconds = 0
    @reached_limit = false
    if @saved.rest_owed > 0 { @saved.rest_owed -= 1 }
  }
}
