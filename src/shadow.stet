// Gives both controllers the same history, and lines up what they do.
import ./firmware { Board }
import ./history { History, Seconds }
import ./replacement
import ./timeline { Source, Status, Stretch }

// What a controller does in one second, given the source that it pumped from in the one before.
pub data Action { previous: Source?, status: Status }

// Two disagreements are of the same kind if these are equal.
pub data Actions { older: Action, newer: Action }

// A phase begins when either pump starts or stops, and lasts until one next does.
pub data Phase { start: Int, seconds: Seconds, actions: Actions }

pub fn Phase.is_disagreement(self) -> Bool {
  claim result == match (@actions.older.status, @actions.newer.status) {
    (:running(older), :running(newer)) => older != newer
    (:running(_), :off(_)) | (:off(_), :running(_)) => true
    (:off(_), :off(_)) => false
  }

  @actions.older.status.source() != @actions.newer.status.source()
}

pub fn compare(history: History) -> List<Phase> {
  var board = Board.new()
  older = board.play(history.spans)
  newer = replacement.play(history)
  if length(older) != history.seconds() or length(newer) != history.seconds() {
    panic("the C code didn't answer for each second of the history")
  }

  line_up(older, newer)
}

fn length(stretches: [Stretch]) -> Int { stretches.sum(stretch => stretch.seconds) }

// A position in a timeline.
type Cursor { stretches: [Stretch], seconds_used: Int = 0, previous: Source? = none }

fn Cursor.action(self) -> Action { Action { previous: @previous, status: @stretches[0].status } }
fn Cursor.seconds_left(self) -> Int { @stretches[0].seconds - @seconds_used }

fn Cursor.advance(edit self, seconds: Seconds) {
  @previous = @stretches[0].status.source()
  @seconds_used += seconds
  if @seconds_left() == 0 {
    @stretches = @stretches[1..]
    @seconds_used = 0
  }
}

fn Action.is_change(self) -> Bool { @status.source() != @previous }

fn line_up(older_timeline: [Stretch], newer_timeline: [Stretch]) -> List<Phase> {
  var older = Cursor { stretches: older_timeline }, newer = Cursor { stretches: newer_timeline }
  var phases = List<Phase>(), now = 0
  while not older.stretches.is_empty() {
    actions = Actions { older: older.action(), newer: newer.action() }
    seconds = min(older.seconds_left(), newer.seconds_left())
    if phases.is_empty() or actions.older.is_change() or actions.newer.is_change() {
      phases.push(Phase { start: now, seconds, actions })
    } else {
      phases[phases.size - 1].seconds += seconds
    }

    older.advance(seconds)
    newer.advance(seconds)
    now += seconds
  }

  phases
}
