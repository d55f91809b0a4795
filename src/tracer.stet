// Traces one disagreement back to its own cause, by replaying less and less of its history.
import ./history { History }
import ./shadow { Actions }
import ./shrinker

// Work is counted in seconds played, and not by the clock, so a history always gets the same
// report. A span takes about as long as 20 of those, and a call to the C code as long as 1,000.
fn work_to_play(history: History) -> Int { history.seconds() + 20 * history.spans.size + 1000 }

pub type Tracer { goal: Actions, work_limit: Int, pub readonly work_done: Int = 0 }

type OutOfWork {}

pub fn Tracer.new(goal: Actions, work_limit: Int) -> Tracer { Tracer { goal, work_limit } }

// Returns a reduced history for the disagreement that begins at `start`. Returns none if going back
// to `since` doesn't find its cause, or if the work runs out.
pub fn Tracer.trace_back(edit self, history: History, start: Int, since: Int) -> History? {
  {
    lead_up = try @lead_up(history, start, since)

    // A long history that's cut carelessly often has the same kind of disagreement, with some other
    // cause. So the disagreement has to stay in the last second until too little is left for that.
    short = shrinker.shrink(lead_up, candidate => @at_end(candidate))
    shrinker.shrink(short, candidate => @occurrences(candidate).first())
  } catch OutOfWork(_) {
    none
  }
}

// Looks back only as far as it must, so that a late disagreement costs no more than an early one.
// Returns none if going back to `since` isn't enough.
fn Tracer.lead_up(edit self, history: History, start: Int, since: Int) -> History? {
  end = start + 1
  var seconds = 1
  loop {
    part = history.between(end - seconds, end)
    times = @occurrences(part)
    if times.last() == seconds - 1 { return part }
    if seconds == end {
      panic("a disagreement didn't happen again when its history was replayed")
    }

    // With a switch that's stuck for weeks, the pumps cycle and the same disagreement keeps coming
    // round. Those inputs alone explain it, so there's no need to go back to where they began.
    if part.spans.size == 1 and times.size > 1 { return part.between(0, times[0] + 1) }
    if end - seconds <= since { return none }
    seconds = min(seconds * 2, end)
  }
}

// Returns the history's last second, if the disagreement begins in it.
fn Tracer.at_end(edit self, history: History) -> Int? {
  @occurrences(history).first_where(start => start == history.seconds() - 1)
}

// A tracer only plays a history here, so it can't get past its limit.
fn Tracer.occurrences(edit self, history: History) -> List<Int> {
  work = @work_done + work_to_play(history)
  if work > @work_limit { fail OutOfWork {} }
  @work_done = work
  shadow.occurrences(history, @goal)
}
