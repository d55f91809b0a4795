// Calls the older controller's C code in firmware/. firmware.c stands in for its circuit board.
// Most calls cover whole spans, since one for each second would cost far more than the C code does.
import ./history { Seconds, Span }
import ./inputs { Inputs, Switches }
import ./timeline { Stretch }

// A part of a span, with what the filter reads all through it. There are no readings without power,
// or until every switch has settled.
pub data FilteredSpan { inputs: Inputs, readings: Switches?, seconds: Seconds }

// What the filter reads in one second. Once it's steady, more of the same inputs won't change it.
pub data Sample { readings: Switches?, is_steady: Bool }

// The switch filter by itself.
pub foreign type Filter

// The whole older controller, with its filter and its memory.
pub foreign type Board

pub port Firmware {
  // Runs only the switch filter, from power-up.
  filter(spans: [Span]) readonly -> List<FilteredSpan>

  // A filter that has just been switched on.
  Filter.power_up() -> Filter

  // Runs on for one second, for a caller whose next inputs depend on the answer.
  Filter.sample(edit self, inputs: Inputs) -> Sample

  // A controller with nothing in its memory, which has just been switched on.
  Board.new() -> Board

  // Runs on through these spans, and returns the timeline for them.
  Board.play(edit self, spans: [Span]) -> List<Stretch>

  // Returns the first stretch that playing this span would give, and leaves the board as it is.
  Board.preview(self, span: Span) readonly -> Stretch
    guarded claim result.seconds <= span.seconds
}
