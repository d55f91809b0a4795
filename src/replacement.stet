// Wires the new controller to the old filter, as firmware.c wires up the old controller.
import ./controller { Controller, Panel }
import ./firmware { Filter, FilteredSpan, Firmware }
import ./history { History }
import ./inputs { Inputs }
import ./past { Second }
import ./timeline { Source, Status, Stretch, repeated, status_by_second }

pub fn play(history: History) -> List<Stretch> { play_filtered(Firmware.filter(history.spans)) }

fn play_filtered(spans: [FilteredSpan]) -> List<Stretch> {
  // The timeline covers every second, and keeps the rules in each.
  claim past.keeps_rules(watched(span_by_second(spans), status_by_second(result)))
  claim shows_cuts(span_by_second(spans), status_by_second(result))

  var controller = Controller(), stretches = List<Stretch>()
  for at, span in spans {
    invariant has_played(controller, span_by_second(spans[..at]), stretches)

    for second in 0..span.seconds {
      invariant has_played(
        controller,
        span_by_second(spans[..at]) + repeated(span, second),
        stretches,
      )

      add_second(edit stretches, drive(edit controller, span))
    }
  }

  stretches
}

fn add_second(edit stretches: List<Stretch>, status: Status) {
  claim status_by_second(stretches) == status_by_second(old stretches) + [status]

  if stretches.last()?.status == status {
    stretches[stretches.size - 1].seconds += 1
  } else {
    stretches.push(Stretch { status, seconds: 1 })
  }
}

// The new controller behind a filter of its own, for a house whose switches depend on its pump.
pub type Replacement {
  controller: Controller = Controller(),
  filter: Filter,
  steady: FilteredSpan? = none,  // the latest second, if it left the filter steady

  // For each second so far: what came through the filter, and what the controller answered.
  spans: ProofOnly<List<FilteredSpan>> = proof_only([]),
  statuses: ProofOnly<List<Status>> = proof_only([]),
}
  claim shows_cuts(@spans, @statuses) and @controller.seconds == watched(@spans, @statuses)

// Whether it has had just these inputs and given these statuses, which kept the rules every second.
pub spec fn Replacement.has_kept_rules(self, inputs: [Inputs], statuses: [Status]) -> Bool {
  @spans.map(span => span.inputs) == inputs
    and @statuses == statuses
    and past.keeps_rules(watched(@spans, statuses))
}

pub fn Replacement.new() -> Replacement { Replacement { filter: Filter.power_up() } }

// Returns what the pump does in this second.
pub fn Replacement.tick(edit self, inputs: Inputs) -> Status {
  claim @spans.map(each => each.inputs) == (old @spans).map(each => each.inputs) + [inputs]
  claim @statuses == old @statuses + [result]

  span = @filter_second(inputs)
  status = drive(edit @controller, span)
  @spans = proof_only(@spans + [span])
  @statuses = proof_only(@statuses + [status])
  status
}

// A call to C is slow, so it's skipped when it would change nothing.
fn Replacement.filter_second(edit self, inputs: Inputs) -> FilteredSpan {
  if @steady is some(span) and span.inputs == inputs { return span }

  sample = @filter.sample(inputs)
  span = FilteredSpan { inputs, readings: sample.readings, seconds: 1 }
  @steady = if sample.is_steady { span } else { none }
  span
}

// Gives the controller a second of this span: a cut, or else its panel. Returns what the pump does.
fn drive(edit controller: Controller, span: FilteredSpan) -> Status {
  claim controller.seconds
    == old controller.seconds + [seen(span, past.pump(old controller.seconds), result)]

  if span.inputs.power_cut {
    controller.cut_power()
    return :off(:no_power)
  }

  has_flow = match controller.source() {
    some(:underground) => not span.inputs.underground_line_dry
    some(:borewell) => not span.inputs.borewell_line_dry
    none => false
  }

  controller.tick(Panel {
    readings: span.readings,
    has_flow,
    reset_pressed: span.inputs.reset_pressed,
  })
}

spec fn has_played(controller: Controller, spans: [FilteredSpan], stretches: [Stretch]) -> Bool {
  statuses = status_by_second(stretches)
  shows_cuts(spans, statuses) and controller.seconds == watched(spans, statuses)
}

// There's a status for each second, which is "no power" during a cut and at no other time.
spec fn shows_cuts(spans: [FilteredSpan], statuses: [Status]) -> Bool {
  statuses.size == spans.size
    and every now, span in spans { span.inputs.power_cut == (statuses[now] == :off(:no_power)) }
}

// The record that someone would keep who watched the house and the pump, and not the controller.
spec fn watched(spans: [FilteredSpan], statuses: [Status]) -> [Second] {
  span = spans.last() else return []
  status = statuses.last() else return []
  earlier = watched(spans[..spans.size - 1], statuses[..statuses.size - 1])
  earlier + [seen(span, past.pump(earlier), status)]
}

spec fn seen(span: FilteredSpan, previous: Source?, status: Status) -> Second {
  inputs = span.inputs
  if inputs.power_cut { return :unpowered }
  has_flow = (previous == :underground and not inputs.underground_line_dry)
    or (previous == :borewell and not inputs.borewell_line_dry)
  panel = Panel { readings: span.readings, has_flow, reset_pressed: inputs.reset_pressed }
  :powered(panel, status.source())
}

spec fn span_by_second(spans: [FilteredSpan]) -> [FilteredSpan] {
  spans.flat_map(span => repeated(span, span.seconds))
}
