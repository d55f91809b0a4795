// The old controller, a second at a time. A call to C for each second would be slow, so this asks
// what the pump would do if nothing changed, and follows that until something does.
import ./firmware { Board }
import ./history { Span }
import ./inputs { Inputs }
import ./timeline { Status, Stretch }

// This only affects speed: it trades calls to C against previews that are cut short.
const preview_seconds = 300

// The board hasn't yet played the seconds that have been used.
data Preview { inputs: Inputs, ahead: Stretch, seconds_used: Int }

pub type Incumbent { board: Board, preview: Preview? = none }

pub fn Incumbent.new() -> Incumbent { Incumbent { board: Board.new() } }

// Returns what the pump does in this second.
pub fn Incumbent.tick(edit self, inputs: Inputs) -> Status {
  if edit @preview is some(preview) {
    if preview.inputs == inputs and preview.seconds_used < preview.ahead.seconds {
      preview.seconds_used += 1
      return preview.ahead.status
    }

    _ = @board.play([Span { inputs: preview.inputs, seconds: preview.seconds_used }])
  }

  ahead = @board.preview(Span { inputs, seconds: preview_seconds })
  @preview = Preview { inputs, ahead, seconds_used: 1 }
  ahead.status
}
