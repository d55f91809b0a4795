// A plain house, written from README.md. It shares only the controllers with a real trial.
import ./diary
import ./firmware { Board }
import ./helpers { Pause }
import ./history { Span }
import ./household { Tally }
import ./inputs { Inputs, Switches }
import ./reader { TimeProblem }
import ./replacement { Replacement }
import ./timeline { Source, Status }
import ./trial { Outcome }

// These are at or near the floats' levels and the pumps' rates.
table Roof    | litres: Int {
  dry         | 0
  low         | 300
  above_low   | 301
  nearly_full | 949
  brim        | 1000
}

table Store | litres: Int {
  dry       | 0
  dregs     | 5
  low       | 101
  middling  | 205
  plenty    | 700
}

table Rate | millilitres: Int {
  off      | 0
  trickle  | 7
  tap      | 150
  pump     | 450
  most     | 10_000
}

table Trouble       | begins: Str                      | ends: Str {
  cut               | "power off"                      | "power on"
  reset             | "reset pressed"                  | "reset released"
  underground_air   | "underground line dry"           | "underground line primed"
  borewell_air      | "borewell line dry"              | "borewell line primed"
  low_stuck         | "roof low switch stuck"          | "roof low switch free"
  full_stuck        | "roof full switch stuck"         | "roof full switch free"
  underground_stuck | "underground empty switch stuck" | "underground empty switch free"
  borewell_stuck    | "borewell empty switch stuck"    | "borewell empty switch free"
}

// A trouble may begin or end, the rates are set, and a pause follows.
data Spell { flip: Trouble?, taps: Rate, delivery: Rate, pause: Pause }
type Spells = List<Spell> where it.size <= 10
data Days { roof: Roof, underground: Store, borewell: Store, spells: Spells }

fn flip(edit troubles: Set<Trouble>, trouble: Trouble) {
  if not troubles.add(trouble) { _ = troubles.swap_remove(trouble) }
}

fn Days.written(self) -> Text {
  var troubles = Set<Trouble>(), text = "roof holds {@roof.litres}\n"
  text.add("underground holds {@underground.litres}\nborewell holds {@borewell.litres}\n")
  for spell in @spells {
    if spell.flip is some(trouble) {
      flip(edit troubles, trouble)
      text.add(if troubles.has(trouble) { trouble.begins } else { trouble.ends })
    }

    text.add("\ntaps {spell.taps.millilitres}\ndelivery {spell.delivery.millilitres}\n")
    text.add("wait {spell.pause.seconds}s\n")
  }

  text
}

data Model { roof: Int, underground: Int, borewell: Int, closed: Switches = Switches {} }

fn Model.inputs(edit self, troubles: Set<Trouble>) -> Inputs {
  if not troubles.has(:low_stuck) {
    @closed.roof_low = @roof <= 300_000 or (@closed.roof_low and @roof < 350_000)
  }

  if not troubles.has(:full_stuck) {
    @closed.roof_full = @roof >= 950_000 or (@closed.roof_full and @roof > 900_000)
  }

  if not troubles.has(:underground_stuck) {
    @closed.underground_empty =
      @underground <= 200_000 or (@closed.underground_empty and @underground < 300_000)
  }

  if not troubles.has(:borewell_stuck) {
    @closed.borewell_empty =
      @borewell <= 100_000 or (@closed.borewell_empty and @borewell < 300_000)
  }

  Inputs {
    power_cut: troubles.has(:cut),
    contacts: @closed,
    underground_line_dry: troubles.has(:underground_air) or @underground < 450,
    borewell_line_dry: troubles.has(:borewell_air) or @borewell < 300,
    reset_pressed: troubles.has(:reset),
  }
}

fn Days.tally(self, control: fn(Inputs) -> Status) -> Tally {
  var model = Model {
    roof: @roof.litres * 1000,
    underground: @underground.litres * 1000,
    borewell: @borewell.litres * 1000,
  }

  var tally = Tally { at_start: model.roof, at_end: model.roof }
  var troubles = Set<Trouble>(), previous: Source? = none, short = 0
  for spell in @spells {
    if spell.flip is some(trouble) { flip(edit troubles, trouble) }
    for _ in 0..spell.pause.seconds {
      status = control(model.inputs(troubles))
      pump = status.source()
      var underground = 0, borewell = 0
      if pump == :underground and not troubles.has(:underground_air) {
        underground = min(450, model.underground)
      }

      if pump == :borewell and not troubles.has(:borewell_air) {
        borewell = min(300, model.borewell)
      }

      spilled = max(model.roof + underground + borewell - 1_000_000, 0)
      served = min(model.roof + underground + borewell, spell.taps.millilitres)

      model.roof += underground + borewell - spilled - served
      model.underground =
        min(model.underground - underground + spell.delivery.millilitres, 4_000_000)
      model.borewell = min(model.borewell - borewell + 50, 700_000)

      tally.from_underground += underground
      tally.from_borewell += borewell
      tally.wanted += spell.taps.millilitres
      tally.served += served
      tally.spilled += spilled
      if pump is not none { tally.pumped_seconds += 1 }
      if pump is not none and underground + borewell == 0 { tally.dry_seconds += 1 }
      if pump is not none and pump != previous { tally.starts += 1 }
      if status == :off(:no_flow) { tally.faults += 1 }
      if served < spell.taps.millilitres { short += 1 }
      previous = pump
    }
  }

  Tally { ..tally, at_end: model.roof, short_seconds: [short] }  // Ten spells fit in one day.
}

fn expect_as_modeled(days: Days) {
  var board = Board.new(), live = Replacement()
  older = days.tally(sensed => board.play([Span { inputs: sensed, seconds: 1 }])[0].status)
  newer = days.tally(sensed => live.tick(sensed))
  expect trial.from_diary(diary.parse(days.written())) == Outcome { older, newer }
}

test "a diary's trial agrees with a plain house for each controller" (days: Days) {
  set_time_limit(5m)
  if days.spells.is_empty() {
    expect diary.mistake(days.written()) == TimeProblem.no_time.on_line(3)
  } else {
    expect_as_modeled(days)
  }
}

test "a trial agrees with a plain house while every float moves, or any one thing goes wrong" {
  (trouble, taps) = (each(Trouble.all), each(Rate.off, Rate.tap))
  quiet = Spell { flip: none, taps, delivery: :trickle, pause: :whole_run }
  flipped = Spell { ..quiet, flip: trouble }
  spells: Spells = [flipped, quiet, flipped, quiet, quiet, quiet, quiet, quiet, quiet, quiet]
  expect_as_modeled(Days { roof: :low, underground: :middling, borewell: :middling, spells })
}
