// A day at a glance. A column is marked if the thing happened at any time in its 20 minutes.
import ./history { History, day_seconds }
import ./shadow { Phase }
import ./timeline { Source }

const column_seconds = 20 * 60

type Row { midnight: Int, marks: List<u8> = List.filled(day_seconds / column_seconds, '.') }

// Marks whatever part of that time is in this row's day.
fn Row.mark(edit self, start: Int, seconds: Int, mark: u8) {
  from = max(start - @midnight, 0)
  until = min(start + seconds - @midnight, day_seconds)
  if from >= until { return }
  for column in from / column_seconds..until.ceil_div(column_seconds) { @marks[column] = mark }
}

table letter(source: Source) -> u8 {
  :underground => 'U'
  :borewell    => 'B'
}

pub fn draw(history: History, phases: [Phase], midnight: Int) -> Text {
  blank = Row { midnight }
  var cuts = copy blank, now = midnight
  for span in history.between(midnight, midnight + day_seconds).spans {
    if span.inputs.power_cut { cuts.mark(now, span.seconds, 'x') }
    now += span.seconds
  }

  var older = copy blank, newer = copy blank, differ = copy blank
  for phase in phases {
    if phase.actions.older.status is :running(source) {
      older.mark(phase.start, phase.seconds, letter(source))
    }

    if phase.actions.newer.status is :running(source) {
      newer.mark(phase.start, phase.seconds, letter(source))
    }

    if phase.is_disagreement() { differ.mark(phase.start, phase.seconds, '!') }
  }

  var text = "            00       03       06       09       12       15       18       21\n"
  for (label, row) in [
    ("no power", cuts),
    ("old pump", older),
    ("new pump", newer),
    ("disagree", differ),
  ] {
    text.add("  {label}  {row.marks.utf8_lossy()}\n")
  }

  text
}
