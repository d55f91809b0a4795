// The household's own days, as text such as "taps 150", "wait 20m" and "power off".
import ./days { Event, level_switches }
import ./history { Seconds }
import ./house { House, TankName }
import ./inputs { Signal }
import ./notation
import ./reader { BadLine, Timing }

// The most that the taps or a delivery can be, in millilitres a second.
const max_rate = 10_000

table Problem   | message: LogLine {
  unknown_entry | "expected a diary's line, such as \"taps 150\", \"power off\" or \"wait 5m\""
  sets_switch   | "a diary can't set a switch, since the water in each house moves its floats"
  bad_rate      | "a rate is a whole number of millilitres a second, from 0 to {max_rate}"
  bad_level     | "a tank holds a whole number of litres, from 0 to its capacity"
  late_level    | "what a tank holds can only be given before the first wait"
}

fn Problem.on_line(self, number: Int) -> BadLine { BadLine { number, message: @message } }

// A time during which the same things go on.
pub data Entry { events: List<Event>, seconds: Seconds }

pub data Diary { house: House, entries: List<Entry> }

// Rates are in millilitres a second, and a tank's water is in millilitres.
type Line =
  | wait(Seconds)
  | taps(rate: Size)
  | delivery(rate: Size)
  | holds(TankName, water: Int)
  | turn(Event, is_on: Bool)

// What a line sets. Each of these may change only once between waits.
type Setting = taps | delivery | water(TankName) | event(Event)

// What the lines so far have left going on.
data Ongoing { taps: Size = 0, delivery: Size = 0, others: Set<Event> = Set() }

fn Ongoing.events(self) -> List<Event> {
  var events = List<Event>()
  if @taps > 0 { events.push(:tap(@taps)) }
  if @delivery > 0 { events.push(:delivery(@delivery)) }
  for event in @others { events.push(event) }
  events
}

pub fn parse(text: Str) -> Diary {
  var house = House.without_bounce(), ongoing = Ongoing {}, entries = List<Entry>()
  var timing = Timing<Setting>()
  for index, written in text.lines() {
    words = reader.words_of(written)
    if words.is_empty() { continue }
    number = index + 1
    line = parse_line(words, number, house) catch Problem(problem) { fail problem.on_line(number) }
    match line {
      :wait(seconds) => {
        timing.wait(number, seconds)
        entries.push(Entry { events: ongoing.events(), seconds })
      }
      :taps(rate) => {
        timing.set(number, :taps, is_change: ongoing.taps != rate)
        ongoing.taps = rate
      }
      :delivery(rate) => {
        timing.set(number, :delivery, is_change: ongoing.delivery != rate)
        ongoing.delivery = rate
      }
      :holds(tank, water) => {
        if not entries.is_empty() { fail Problem.late_level.on_line(number) }
        timing.set(number, :water(tank), is_change: house.water(tank) != water)
        house.set_water(tank, water)
      }
      :turn(event, is_on) => {
        timing.set(number, :event(event), is_change: ongoing.others.has(event) != is_on)
        if is_on { _ = ongoing.others.add(event) } else { _ = ongoing.others.swap_remove(event) }
      }
    }
  }

  timing.finish()
  Diary { house, entries }
}

fn parse_line(words: Str, number: Int, house: House) -> Line {
  if words.strip_prefix("taps ") is some(rate) { return :taps(parse_rate(rate)) }
  if words.strip_prefix("delivery ") is some(rate) { return :delivery(parse_rate(rate)) }

  if words.cut_text(" holds ") is (name, some(amount)) {
    tank = TankName.from_name(name) else fail Problem.unknown_entry
    litres =
      amount.trim().parse_digits_max(10, house.capacity(tank) / 1000) else fail Problem.bad_level
    return :holds(tank, litres * 1000)
  }

  if words.cut_text(" switch ") is (name, some(state)) and state is "stuck" | "free" {
    switch =
      level_switches.first_where(each => each.when_set == name) else fail Problem.unknown_entry
    return :turn(:stuck(switch), state == "stuck")
  }

  step = notation.parse_step(words, number) else fail Problem.unknown_entry
  match step {
    :wait(seconds) => :wait(seconds)
    :set(signal, is_on) => :turn(cause(signal) else fail Problem.sets_switch, is_on)
  }
}

fn parse_rate(text: Str) -> Size {
  text.trim().parse_digits_max(10, max_rate) else fail Problem.bad_rate
}

// What a history's line means in a diary. Only the water moves a level switch.
table cause(signal: Signal) -> Event? {
  :power_cut                            => :power_cut
  :reset_pressed                        => :reset
  :underground_line_dry                 => :airlock(:underground)
  :borewell_line_dry                    => :airlock(:borewell)
  :roof_low or :roof_full               => none
  :underground_empty or :borewell_empty => none
}
