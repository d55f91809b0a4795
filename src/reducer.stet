// Chooses a short history for each disagreement: its own, an earlier one's, or a made-up one.
import ./history { History, day_seconds }
import ./inputs { Inputs }
import ./made_up
import ./shadow { Actions, Phase }
import ./shrinker
import ./tracer { Tracer }

// Returns a history for each disagreement among these phases, in order. In its last second both
// controllers act as they did when the disagreement began, and for the same reasons. Without any
// one step, or any one second, they never would. That holds whatever the budget, which only decides
// how many are traced to their own causes.
pub fn reduce(history: History, phases: [Phase], budget: Budget = Budget {}) -> List<History> {
  var histories = List<History>(), precedents = Precedents {}, ledger = Ledger { budget }
  for at, phase in phases {
    if not phase.is_disagreement() { continue }
    circumstances = circumstances_of(history, phases, at)
    reduced = choose_history(history, phase, precedents.closest(circumstances), edit ledger)
    precedents.add(circumstances, phase.start, reduced)
    histories.push(reduced)
  }

  histories
}

// The first choice is to trace the disagreement to its own cause. The second is to share an earlier
// disagreement's history, and the last is to make one up.
fn choose_history(
  history: History,
  disagreement: Phase,
  precedent: Precedent,
  edit ledger: Ledger,
) -> History {
  now = disagreement.start
  var tracer = Tracer(disagreement.actions, ledger.work_limit(now, precedent))
  traced = tracer.trace_back(history, now, since: precedent.earliest_cause(now))
  ledger.work_done += tracer.work_done
  traced else precedent.history() else make_up(history, disagreement)
}

// Some disagreements need every one of thousands of changes, as when the pumps drift a second a day
// until they start together. Dropping steps gets nowhere then, so this cuts down a made-up history.
fn make_up(history: History, disagreement: Phase) -> History {
  goal = disagreement.actions
  real = history.between(0, disagreement.start + 1)
  found = made_up.find(goal, real) else real
  shrinker.shrink(found, candidate => shadow.occurrences(candidate, goal).first())
}

// ---- Earlier disagreements

// A disagreement's kind is just its actions. Its circumstances also have the inputs in its first
// second, and the actions at the start or stop before it.
data Circumstances { actions: Actions, inputs: Inputs, before: Actions? }

fn circumstances_of(history: History, phases: [Phase], at: Int) -> Circumstances {
  phase = phases[at]
  inputs = history.between(phase.start, phase.start + 1).spans[0].inputs
  Circumstances { actions: phase.actions, inputs, before: phases.get(at - 1)?.actions }
}

// The latest of the earlier disagreements that have most in common with one, and its history.
type Precedent = same_circumstances(start: Int, History) | same_kind(History) | first_of_kind

fn Precedent.history(self) -> History? {
  match self {
    :same_circumstances(_, history) | :same_kind(history) => history
    :first_of_kind => none
  }
}

// A cause this recent is cheap to trace, so it's worth looking for again.
const recent_seconds = 6 * 3600

// How far back to look. A cause that lasts, such as a fault that nobody resets, brings the same
// circumstances round again and again, and it only needs to be traced the first time.
fn Precedent.earliest_cause(self, now: Int) -> Int {
  if self is :same_circumstances(start, _) { min(start, now - recent_seconds) } else { 0 }
}

type Precedents {
  by_circumstances: Map<Circumstances, (Int, History)> = Map(),
  by_kind: Map<Actions, History> = Map(),
}

fn Precedents.closest(self, circumstances: Circumstances) -> Precedent {
  if @by_circumstances.get(circumstances) is some((start, history)) {
    return :same_circumstances(start, history)
  }

  if @by_kind.get(circumstances.actions) is some(history) { return :same_kind(history) }
  :first_of_kind
}

fn Precedents.add(edit self, circumstances: Circumstances, start: Int, history: History) {
  @by_circumstances[circumstances] = (start, history)
  @by_kind[circumstances.actions] = history
}

// ---- The budget

// The work that tracing may do in all. It has a head start, and earns more as the history goes on.
pub data Budget {
  head_start: Int = 600 * day_seconds,
  per_second: Int = 15,
  per_trace: Int = 50 * day_seconds,  // several times what a simulated day's disagreement takes
}

data Ledger { budget: Budget, work_done: Int = 0 }

// The work that may go into tracing a disagreement in that second.
fn Ledger.work_limit(self, now: Int, precedent: Precedent) -> Int {
  Budget { head_start, per_second, per_trace } = @budget
  spare = head_start + per_second * now - @work_done
  match precedent {
    // This loses least by sharing, so it leaves half of the head start for the others.
    :same_circumstances(_, _) => if spare > head_start / 2 { per_trace } else { 0 }
    :same_kind(_) => if spare > 0 { per_trace } else { 0 }
    // This has no history to share, so it always gets a try.
    :first_of_kind => max(spare, per_trace)
  }
}
