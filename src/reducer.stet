// Cuts a history down to what a disagreement needs, by replaying smaller ones on new controllers.
import ./history { History, Seconds, Span, Step }
import ./inputs { Inputs }
import ./shadow { Actions, Phase }

// A cause this recent is cheap to trace, so it's always looked for.
const recent_seconds = 6 * 3600

// Two disagreements are alike if these are equal. `before` is the start or stop that came last.
data Occasion { before: Actions?, actions: Actions, inputs: Inputs }

data Traced { start: Int, reduced: History }

// Returns a history for each disagreement among these phases, in order. In its last second both
// controllers act as they did when the disagreement began, and for the same reasons. Without any
// one step, or any one second, they never would.
pub fn reduce(history: History, phases: [Phase]) -> List<History> {
  var histories = List<History>(), latest = Map<Occasion, Traced>()
  for at, phase in phases {
    if not phase.is_disagreement() { continue }
    inputs = history.between(phase.start, phase.start + 1).spans[0].inputs
    occasion = Occasion { before: phases.get(at - 1)?.actions, actions: phase.actions, inputs }
    reduced = trace_back(history, phase, latest.get(occasion))
    histories.push(copy reduced)
    latest[occasion] = Traced { start: phase.start, reduced }
  }

  histories
}

// A cause that lasts, such as a fault that nobody resets, brings the same disagreement round again
// and again. So one whose cause is older than the last one like it shares that one's history.
fn trace_back(history: History, disagreement: Phase, last_alike: Traced?) -> History {
  since = min(last_alike?.start else 0, disagreement.start - recent_seconds)
  part = lead_up(history, disagreement, since) else {
    return last_alike?.reduced
      else panic("a disagreement didn't happen again when its history was replayed")
  }

  var search = Search { goal: disagreement.actions, best: part }

  // A long history that's cut carelessly often has a like disagreement with some other cause. So
  // the disagreement has to stay in the last second until too little is left for that.
  search.shrink()
  search.may_end_early = true
  search.shrink()
  search.best
}

// Looks back only as far as it must, so that a late disagreement costs no more than an early one.
// Returns none if going back to `since` isn't enough.
fn lead_up(history: History, disagreement: Phase, since: Int) -> History? {
  end = disagreement.start + 1
  var seconds = 1
  loop {
    part = history.between(end - seconds, end)
    times = occurrences(part, disagreement.actions)
    if times.last() == seconds - 1 { return part }

    // With a switch that's stuck for weeks, the pumps cycle and the same disagreement keeps coming
    // round. Those inputs alone explain it, so there's no need to go back to where they began.
    if part.spans.size == 1 and times.size > 1 { return part.between(0, times[0] + 1) }
    if end - seconds <= max(since, 0) { return none }
    seconds = min(seconds * 2, end)
  }
}

fn occurrences(history: History, goal: Actions) -> List<Int> {
  shadow.compare(history).filter(phase => phase.actions == goal).map(phase => phase.start)
}

type Search { goal: Actions, best: History, may_end_early: Bool = false }

fn Search.shrink(edit self) {
  loop {
    before = copy @best
    @drop_steps()
    @shorten_waits()
    if @best == before { return }
    @repeat_cuts(before)
  }
}

// Keeps the candidate, up to the disagreement, if it has one of the right kind.
fn Search.attempt(edit self, candidate: History) -> Bool {
  from = if @may_end_early { 0 } else { candidate.seconds() - 1 }
  time = occurrences(candidate, @goal).first_where(start => start >= from) else return false
  @best = candidate.between(0, time + 1)
  true
}

// Tries without each half of the steps, then each quarter, and so on down to single steps.
fn Search.drop_steps(edit self) {
  var steps = @best.steps()
  var count = steps.size
  while count > 1 {
    count = count.ceil_div(2)
    var at = 0
    while at < steps.size {
      if @drop_batch(steps, at, min(at + count, steps.size)) {
        steps = @best.steps()
      } else {
        at += count
      }
    }
  }
}

// If the time that those steps take is needed, this tries without just their changes.
fn Search.drop_batch(edit self, steps: [Step], from: Int, until: Int) -> Bool {
  if @attempt(History.from_steps(steps[..from] + steps[until..])) { return true }
  waits = steps[from..until].filter(step => step is :wait(_))
  0 < waits.size < until - from
    and @attempt(History.from_steps(steps[..from] + waits + steps[until..]))
}

// Tries to take half off each wait, then a quarter, and so on down to a second.
fn Search.shorten_waits(edit self) {
  var index = 0
  while index < @best.spans.size {
    var cut = @best.spans[index].seconds / 2
    while cut > 0 and index < @best.spans.size {
      if cut >= @best.spans[index].seconds or not @attempt(shortened(@best, index, cut)) {
        cut /= 2
      }
    }

    index += 1
  }
}

fn shortened(history: History, index: Int, cut: Int) -> History {
  var spans = copy history.spans
  spans[index].seconds -= cut
  History.from_spans(spans)
}

// A run and its rest can only shrink in step, a few seconds in each round. This takes all that has
// come off the waits since `before` off them again, so the cuts double for as long as that works.
fn Search.repeat_cuts(edit self, before: History) {
  while cut_again(before, @best) is some(candidate) {
    if not @attempt(candidate) { return }
  }
}

// Returns none unless the two have the same inputs, and no wait would be used up.
fn cut_again(before: History, after: History) -> History? {
  if before.spans.map(span => span.inputs) != after.spans.map(span => span.inputs) { return none }
  var shorter = History()
  for index, span in after.spans {
    cut = before.spans[index].seconds - span.seconds
    shorter.add(Span { inputs: span.inputs, seconds: try Seconds.of(span.seconds - cut) })
  }

  shorter
}
