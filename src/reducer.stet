// Cuts a history down to what a disagreement needs, by replaying smaller ones on new controllers.
import ./history { History, Seconds, Span, Step, day_seconds }
import ./inputs { Inputs }
import ./lookalike
import ./shadow { Actions, Phase }

// A cause this recent is cheap to trace, so it's worth looking for again.
const recent_seconds = 6 * 3600

// Work is counted in seconds played, and not by the clock, so a history always gets the same
// report. A span takes about as long as 20 of those, and a call to the C code as long as 1,000.
fn work_to_play(history: History) -> Int { history.seconds() + 20 * history.spans.size + 1000 }

// The work that tracing may do in all. It has a head start, and earns more as the history goes on.
pub data Budget {
  head_start: Int = 600 * day_seconds,
  per_second: Int = 15,
  per_trace: Int = 50 * day_seconds,  // several times what a simulated day's disagreement takes
}

// The work that may go into tracing a disagreement in that second. The first of its kind has no
// history to share, so it always gets a try. A repeat loses least by sharing, so it leaves half of
// the head start for the others.
fn Budget.limit(self, now: Int, work_done: Int, is_new_kind: Bool, is_repeat: Bool) -> Int {
  spare = @head_start + @per_second * now - work_done
  if is_new_kind { return max(spare, @per_trace) }
  reserve = if is_repeat { @head_start / 2 } else { 0 }
  if spare > reserve { @per_trace } else { 0 }
}

// Two disagreements are alike if these are equal. `before` is the start or stop that came last.
data Occasion { before: Actions?, actions: Actions, inputs: Inputs }

data Traced { start: Int, reduced: History }

// Returns a history for each disagreement among these phases, in order. In its last second both
// controllers act as they did when the disagreement began, and for the same reasons. Without any
// one step, or any one second, they never would. That holds whatever the budget, which only decides
// how many are traced to their own causes.
pub fn reduce(history: History, phases: [Phase], budget: Budget = Budget {}) -> List<History> {
  var histories = List<History>(), work_done = 0
  var latest = Map<Occasion, Traced>(), latest_of_kind = Map<Actions, History>()
  for at, phase in phases {
    if not phase.is_disagreement() { continue }
    inputs = history.between(phase.start, phase.start + 1).spans[0].inputs
    occasion = Occasion { before: phases.get(at - 1)?.actions, actions: phase.actions, inputs }
    last_alike = copy latest.get(occasion)
    stand_in = last_alike?.reduced else latest_of_kind.get(phase.actions)
    limit = budget.limit(
      phase.start,
      work_done,
      is_new_kind: stand_in is none,
      is_repeat: last_alike is not none,
    )
    var search = Search { goal: phase.actions, work_limit: limit }
    reduced = search.trace_back(history, phase, last_alike) catch OutOfWork(_) {
      stand_in else reduce_lookalike(history, phase)
    }

    work_done += search.work_done
    histories.push(copy reduced)
    latest_of_kind[phase.actions] = copy reduced
    latest[occasion] = Traced { start: phase.start, reduced }
  }

  histories
}

// Some disagreements need every one of thousands of changes, as when the pumps drift a second a day
// until they start together. Dropping steps gets nowhere then, so this cuts down a made-up history.
fn reduce_lookalike(history: History, disagreement: Phase) -> History {
  goal = disagreement.actions
  real = history.between(0, disagreement.start + 1)
  var search = Search { goal, best: lookalike.find(goal, real) else real, may_end_early: true }
  search.shrink() catch OutOfWork(_) { panic("a search with no limit ran out of work") }
  search.best
}

type Search {
  goal: Actions,
  best: History = History(),
  may_end_early: Bool = false,
  work_limit: Int? = none,
  work_done: Int = 0,
}

type OutOfWork {}

// A cause that lasts, such as a fault that nobody resets, brings the same disagreement round again
// and again. So one whose cause is older than the last one like it shares that one's history.
fn Search.trace_back(
  edit self,
  history: History,
  disagreement: Phase,
  last_alike: Traced?,
) -> History {
  since = min(last_alike?.start else 0, disagreement.start - recent_seconds)
  @best = @lead_up(history, disagreement, since) else {
    return last_alike?.reduced
      else panic("a disagreement didn't happen again when its history was replayed")
  }

  // A long history that's cut carelessly often has a like disagreement with some other cause. So
  // the disagreement has to stay in the last second until too little is left for that.
  @shrink()
  @may_end_early = true
  @shrink()
  @best
}

// Looks back only as far as it must, so that a late disagreement costs no more than an early one.
// Returns none if going back to `since` isn't enough.
fn Search.lead_up(edit self, history: History, disagreement: Phase, since: Int) -> History? {
  end = disagreement.start + 1
  var seconds = 1
  loop {
    part = history.between(end - seconds, end)
    times = @occurrences(part)
    if times.last() == seconds - 1 { return part }

    // With a switch that's stuck for weeks, the pumps cycle and the same disagreement keeps coming
    // round. Those inputs alone explain it, so there's no need to go back to where they began.
    if part.spans.size == 1 and times.size > 1 { return part.between(0, times[0] + 1) }
    if end - seconds <= max(since, 0) { return none }
    seconds = min(seconds * 2, end)
  }
}

// A search only plays a history here, so it can't get past its limit.
fn Search.occurrences(edit self, history: History) -> List<Int> {
  work = @work_done + work_to_play(history)
  if @work_limit is some(limit) and work > limit { fail OutOfWork {} }
  @work_done = work
  shadow.compare(history).filter(phase => phase.actions == @goal).map(phase => phase.start)
}

fn Search.shrink(edit self) {
  loop {
    before = copy @best
    @drop_steps()
    @shorten_waits()
    if @best == before { return }
    @repeat_cuts(before)
  }
}

// Keeps the candidate, up to the disagreement, if it has one of the right kind.
fn Search.attempt(edit self, candidate: History) -> Bool {
  from = if @may_end_early { 0 } else { candidate.seconds() - 1 }
  time = @occurrences(candidate).first_where(start => start >= from) else return false
  @best = candidate.between(0, time + 1)
  true
}

// Tries without each half of the steps, then each quarter, and so on down to single steps.
fn Search.drop_steps(edit self) {
  var steps = @best.steps()
  var count = steps.size
  while count > 1 {
    count = count.ceil_div(2)
    var at = 0
    while at < steps.size {
      if @drop_batch(steps, at, min(at + count, steps.size)) {
        steps = @best.steps()
      } else {
        at += count
      }
    }
  }
}

// If the time that those steps take is needed, this tries without just their changes.
fn Search.drop_batch(edit self, steps: [Step], from: Int, until: Int) -> Bool {
  if @attempt(History.from_steps(steps[..from] + steps[until..])) { return true }
  waits = steps[from..until].filter(step => step is :wait(_))
  0 < waits.size < until - from
    and @attempt(History.from_steps(steps[..from] + waits + steps[until..]))
}

// Tries to take half off each wait, then a quarter, and so on down to a second.
fn Search.shorten_waits(edit self) {
  var index = 0
  while index < @best.spans.size {
    var cut = @best.spans[index].seconds / 2
    while cut > 0 and index < @best.spans.size {
      if cut >= @best.spans[index].seconds or not @attempt(shortened(@best, index, cut)) {
        cut /= 2
      }
    }

    index += 1
  }
}

fn shortened(history: History, index: Int, cut: Int) -> History {
  var spans = copy history.spans
  spans[index].seconds -= cut
  History.from_spans(spans)
}

// A run and its rest can only shrink in step, a few seconds in each round. This takes all that has
// come off the waits since `before` off them again, so the cuts double for as long as that works.
fn Search.repeat_cuts(edit self, before: History) {
  while cut_again(before, @best) is some(candidate) {
    if not @attempt(candidate) { return }
  }
}

// Returns none unless the two have the same inputs, and no wait would be used up.
fn cut_again(before: History, after: History) -> History? {
  if before.spans.map(span => span.inputs) != after.spans.map(span => span.inputs) { return none }
  var shorter = History()
  for index, span in after.spans {
    cut = before.spans[index].seconds - span.seconds
    shorter.add(Span { inputs: span.inputs, seconds: try Seconds.of(span.seconds - cut) })
  }

  shorter
}
