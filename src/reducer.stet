// Cuts a history down to what a disagreement needs, by replaying smaller ones on new controllers.
import ./history { History, day_seconds }
import ./inputs { Inputs }
import ./lookalike
import ./shadow { Actions, Phase }
import ./shrinker
import ./tracer { Tracer }

// A cause this recent is cheap to trace, so it's worth looking for again.
const recent_seconds = 6 * 3600

// The work that tracing may do in all. It has a head start, and earns more as the history goes on.
pub data Budget {
  head_start: Int = 600 * day_seconds,
  per_second: Int = 15,
  per_trace: Int = 50 * day_seconds,  // several times what a simulated day's disagreement takes
}

// The work that may go into tracing a disagreement in that second. The first of its kind has no
// history to share, so it always gets a try. A repeat loses least by sharing, so it leaves half of
// the head start for the others.
fn Budget.limit(self, now: Int, work_done: Int, is_new_kind: Bool, is_repeat: Bool) -> Int {
  spare = @head_start + @per_second * now - work_done
  if is_new_kind { return max(spare, @per_trace) }
  reserve = if is_repeat { @head_start / 2 } else { 0 }
  if spare > reserve { @per_trace } else { 0 }
}

// Two disagreements are alike if these are equal. `before` is the start or stop that came last.
data Occasion { before: Actions?, actions: Actions, inputs: Inputs }

data Traced { start: Int, reduced: History }

// Returns a history for each disagreement among these phases, in order. In its last second both
// controllers act as they did when the disagreement began, and for the same reasons. Without any
// one step, or any one second, they never would. That holds whatever the budget, which only decides
// how many are traced to their own causes.
pub fn reduce(history: History, phases: [Phase], budget: Budget = Budget {}) -> List<History> {
  var histories = List<History>(), work_done = 0
  var latest = Map<Occasion, Traced>(), latest_of_kind = Map<Actions, History>()
  for at, phase in phases {
    if not phase.is_disagreement() { continue }
    inputs = history.between(phase.start, phase.start + 1).spans[0].inputs
    occasion = Occasion { before: phases.get(at - 1)?.actions, actions: phase.actions, inputs }
    last_alike = copy latest.get(occasion)
    stand_in = last_alike?.reduced else latest_of_kind.get(phase.actions)
    limit = budget.limit(
      phase.start,
      work_done,
      is_new_kind: stand_in is none,
      is_repeat: last_alike is not none,
    )

    // A cause that lasts, such as a fault that nobody resets, brings the same disagreement round
    // again and again. So one whose cause is older than the last one like it shares its history.
    since = min(last_alike?.start else 0, phase.start - recent_seconds)
    var tracer = Tracer(phase.actions, limit)
    traced = tracer.trace_back(history, phase.start, since)
    reduced = traced else stand_in else reduce_lookalike(history, phase)
    work_done += tracer.work_done
    histories.push(copy reduced)
    latest_of_kind[phase.actions] = copy reduced
    latest[occasion] = Traced { start: phase.start, reduced }
  }

  histories
}

// Some disagreements need every one of thousands of changes, as when the pumps drift a second a day
// until they start together. Dropping steps gets nowhere then, so this cuts down a made-up history.
fn reduce_lookalike(history: History, disagreement: Phase) -> History {
  goal = disagreement.actions
  real = history.between(0, disagreement.start + 1)
  found = lookalike.find(goal, real) else real
  shrinker.shrink(found, candidate => shadow.occurrences(candidate, goal).first())
}
