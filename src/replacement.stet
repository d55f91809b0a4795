// Wires the new controller to the old filter, as firmware.c wires up the old controller.
import ./controller { Controller, Panel }
import ./firmware { FilteredSpan, Firmware }
import ./history { History }
import ./timeline { Status, Stretch }

pub fn play(history: History) -> List<Stretch> {
  var controller = Controller(), stretches = List<Stretch>()
  for span in Firmware.filter(history.spans) {
    for _ in 0..span.seconds {
      status = tick(edit controller, span)
      if stretches.last()?.status == status {
        stretches[stretches.size - 1].seconds += 1
      } else {
        stretches.push(Stretch { status, seconds: 1 })
      }
    }
  }

  stretches
}

fn tick(edit controller: Controller, span: FilteredSpan) -> Status {
  if span.inputs.power_cut {
    controller.cut_power()
    return :off(:no_power)
  }

  has_flow = match controller.source() {
    some(:underground) => not span.inputs.underground_line_dry
    some(:borewell) => not span.inputs.borewell_line_dry
    none => false
  }

  controller.tick(Panel {
    readings: span.readings,
    has_flow,
    reset_pressed: span.inputs.reset_pressed,
  })
}
