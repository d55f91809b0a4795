// These tests call the real C code.
import ./notation

// What the roof's low switch reads in each second: 1, 0, or ? while there are no readings.
fn roof_low_readings(text: Str) -> Text {
  var marks = ""
  for span in Firmware.filter(notation.parse(text).spans) {
    mark = match span.readings?.roof_low {
      some(true) => "1"
      some(false) => "0"
      none => "?"
    }

    marks.add(mark.repeat(span.seconds))
  }

  marks
}

test "the filter settles in 4 seconds, and believes a change in 8" {
  expect roof_low_readings("wait 5s\nroof low\nwait 9s") == "???00" + "000000011"
  expect roof_low_readings("roof low\nwait 5s\nroof not low\nwait 9s") == "???11" + "111111100"
}

test "the filter ignores a glitch" {
  expect not roof_low_readings("wait 5s\nroof low\nwait 7s\nroof not low\nwait 9s").contains("1")
}

test "the filter believes a noisy switch that's mostly closed" {
  noise = "roof low\nwait 3s\nroof not low\nwait 1s\n".repeat(5)
  expect roof_low_readings("wait 4s\n{noise}") == "???0" + "00000000000001111111"
}

test "the filter starts again after a power cut" {
  expect roof_low_readings("roof low\nwait 5s\npower off\nwait 1s\npower on\nwait 5s")
    == "???11????11"
}

test "there are no readings until every switch has settled" {
  noise = "roof full\nwait 1s\nroof not full\nwait 1s\n".repeat(3)
  expect roof_low_readings("{noise}wait 5s") == "?????????00"
}

test "each switch that holds still is read as it is" (before: Switches, contacts: Switches) {
  spans = [before, contacts].map(held => Span { inputs: Inputs { contacts: held }, seconds: 8 })
  expect Firmware.filter(spans).last()?.readings == contacts
}
