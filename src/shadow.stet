// Gives both controllers the same history, and lines up what they do.
import ./firmware { Board }
import ./history { History, Seconds }
import ./replacement
import ./timeline { Source, Status, Stretch, repeated }

// What a controller does in one second, given the source that it pumped from in the one before.
pub data Action { previous: Source?, status: Status }

// Two disagreements are of the same kind if these are equal.
pub data Actions { older: Action, newer: Action }

// A phase begins when either pump starts or stops, and lasts until one next does.
pub data Phase { start: Int, seconds: Seconds, actions: Actions }

pub fn Phase.is_disagreement(self) -> Bool {
  claim result == match (@actions.older.status, @actions.newer.status) {
    (:running(older), :running(newer)) => older != newer
    (:running(_), :off(_)) | (:off(_), :running(_)) => true
    (:off(_), :off(_)) => false
  }

  @actions.older.status.source() != @actions.newer.status.source()
}

pub fn compare(history: History) -> List<Phase> {
  var board = Board.new()
  older = board.play(history.spans)
  newer = replacement.play(history)
  if length(older) != history.seconds() or length(newer) != history.seconds() {
    panic("the C code didn't answer for each second of the history")
  }

  line_up(older, newer)
}

// Plays the history, and returns the start of each phase that has these actions.
pub fn occurrences(history: History, actions: Actions) -> List<Int> {
  compare(history).filter(phase => phase.actions == actions).map(phase => phase.start)
}

fn length(stretches: [Stretch]) -> Int {
  claim result == pump_by_second(stretches).size

  stretches.sum(stretch => stretch.seconds)
}

// A position in a timeline.
type Cursor { stretches: [Stretch], seconds_used: Int = 0, previous: Source? = none }
  claim 0 <= @seconds_used < (@stretches.first()?.seconds else 1)

spec fn Cursor.pump_ahead(self) -> [Source?] {
  first = @stretches.first() else return []
  repeated(first.status.source(), first.seconds - @seconds_used) + pump_by_second(@stretches[1..])
}

fn Cursor.action(self) -> Action { Action { previous: @previous, status: @stretches[0].status } }
fn Cursor.seconds_left(self) -> Int { @stretches[0].seconds - @seconds_used }

fn Cursor.advance(edit self, seconds: Seconds) {
  proved require not @stretches.is_empty() and seconds <= @seconds_left()
  claim @previous == (old self).action().status.source()
  claim (old self).pump_ahead() == repeated(@previous, seconds) + @pump_ahead()

  @previous = @stretches[0].status.source()
  if seconds < @seconds_left() {
    @seconds_used += seconds
  } else {
    @stretches = @stretches[1..]
    @seconds_used = 0
  }
}

fn Action.is_change(self) -> Bool { @status.source() != @previous }

fn line_up(older_timeline: [Stretch], newer_timeline: [Stretch]) -> List<Phase> {
  proved require pump_by_second(older_timeline).size == pump_by_second(newer_timeline).size

  // The phases give both pumps in every second, so no difference is lost, moved or made up.
  claim older_pump(result) == pump_by_second(older_timeline)
  claim newer_pump(result) == pump_by_second(newer_timeline)
  claim are_consecutive(result)

  var older = Cursor { stretches: older_timeline }, newer = Cursor { stretches: newer_timeline }
  var phases = List<Phase>(), now = 0
  while not older.stretches.is_empty() {
    invariant older_pump(phases) + older.pump_ahead() == pump_by_second(older_timeline)
    invariant newer_pump(phases) + newer.pump_ahead() == pump_by_second(newer_timeline)
    invariant older.pump_ahead().size == newer.pump_ahead().size
    invariant are_consecutive(phases) and now == end_of(phases)
    invariant if phases.last() is some(last) {
      last.actions.older.status.source() == older.previous
        and last.actions.newer.status.source() == newer.previous
    }

    actions = Actions { older: older.action(), newer: newer.action() }
    seconds = min(older.seconds_left(), newer.seconds_left())
    if phases.is_empty() or actions.older.is_change() or actions.newer.is_change() {
      phases.push(Phase { start: now, seconds, actions })
    } else {
      phases[phases.size - 1].seconds += seconds
    }

    older.advance(seconds)
    newer.advance(seconds)
    now += seconds
  }

  phases
}

spec fn pump_by_second(stretches: [Stretch]) -> [Source?] {
  stretches.flat_map(stretch => repeated(stretch.status.source(), stretch.seconds))
}

spec fn older_pump(phases: [Phase]) -> [Source?] {
  phases.flat_map(phase => repeated(phase.actions.older.status.source(), phase.seconds))
}

spec fn newer_pump(phases: [Phase]) -> [Source?] {
  phases.flat_map(phase => repeated(phase.actions.newer.status.source(), phase.seconds))
}

spec fn end_of(phases: [Phase]) -> Int {
  last = phases.last() else return 0
  last.start + last.seconds
}

spec fn are_consecutive(phases: [Phase]) -> Bool {
  every at, phase in phases { phase.start == end_of(phases[..at]) }
}
