// What the house presents to a controller during one second.

// The four level switches, either as their contacts are or as the filter reads them.
pub data Switches {
  roof_low: Bool = false,
  roof_full: Bool = false,
  underground_empty: Bool = false,
  borewell_empty: Bool = false,
}

pub data Inputs {
  power_cut: Bool = false,
  contacts: Switches = Switches {},
  // A controller only learns of a dry line by pumping from it, when its flow switch stays open.
  underground_line_dry: Bool = false,
  borewell_line_dry: Bool = false,
  reset_pressed: Bool = false,
}

// Each of the inputs, with the words for its becoming true and false.
pub table Signal       | when_set: Str          | when_cleared: Str {
  power_cut            | "power off"            | "power on"
  roof_low             | "roof low"             | "roof not low"
  roof_full            | "roof full"            | "roof not full"
  underground_empty    | "underground empty"    | "underground not empty"
  borewell_empty       | "borewell empty"       | "borewell not empty"
  underground_line_dry | "underground line dry" | "underground line primed"
  borewell_line_dry    | "borewell line dry"    | "borewell line primed"
  reset_pressed        | "reset pressed"        | "reset released"
}

pub fn Inputs.signal(self, signal: Signal) -> edit Bool {
  match signal {
    :power_cut => @power_cut
    :roof_low => @contacts.roof_low
    :roof_full => @contacts.roof_full
    :underground_empty => @contacts.underground_empty
    :borewell_empty => @contacts.borewell_empty
    :underground_line_dry => @underground_line_dry
    :borewell_line_dry => @borewell_line_dry
    :reset_pressed => @reset_pressed
  }
}
