// Makes up a short history for a kind of disagreement, for when the real one is too tangled to cut
// down. The guesses are random, but the same on every run.
import random { Rng }
import ./history { History, Seconds, Span }
import ./inputs { Inputs, Signal, Switches }
import ./shadow { Actions, Phase }

// A guess begins with these inputs, and flips a few of these signals.
data Recipe { inputs: Inputs, signals: List<Signal>, max_seconds: Int = Int.max_value() }

// Returns a history of a few steps that ends in the goal, as `real` does. If it can, it finds one
// that's no longer than `real`, and only changes what changes there.
pub fn find(goal: Actions, real: History) -> History? {
  inputs = real.spans[real.spans.size - 1].inputs
  signals = Signal.all.filter(signal => {
    real.spans.any(span => span.inputs.signal(signal) != inputs.signal(signal))
  })

  Recipe { inputs, signals, max_seconds: real.seconds() }.search(goal, 500)
    else from_any_signals(goal)
}

// This depends on nothing but the goal, so a test can try it on every kind that there is.
fn from_any_signals(goal: Actions) -> History? {
  inputs = Inputs { contacts: Switches { roof_low: true } }
  Recipe { inputs, signals: Signal.all }.search(goal, 10_000)
}

fn Recipe.search(self, goal: Actions, guesses: Int) -> History? {
  var rng = random.new(0)
  for _ in 0..guesses {
    spans = @guess(edit rng)
    guess = History.from_spans(spans)
    gap = nearest_miss(shadow.compare(guess), goal) else continue
    candidates: List<History> = if gap == 0 { [guess] } else { retimed(spans, gap) }
    for candidate in candidates {
      phase = shadow.compare(candidate).first_where(each => each.actions == goal) else continue
      if phase.start < @max_seconds { return candidate.between(0, phase.start + 1) }
    }
  }

  none
}

// About as long as the filter, a dry run, a rest and a fill take.
const wait_scales = [10, 60, 600, 3600]

fn Recipe.guess(self, edit rng: Rng) -> List<Span> {
  // With only a few signals to choose from, it's likely to flip one back, as a press or a cut does.
  signal_count = rng.between(2, 4)
  signals = rng.sample(@signals, signal_count)
  var inputs = @inputs, spans = List<Span>()
  for _ in 0..rng.between(1, 8) {
    signal = rng.choice(signals) else break
    scale = wait_scales[rng.below(wait_scales.size)]
    spans.push(Span { inputs, seconds: rng.between(1, scale) })
    inputs.signal(signal) = not inputs.signal(signal)
  }

  spans + [Span { inputs, seconds: 2 * 3600 }]  // Both pumps get time to run, rest and run again.
}

// How close the two controllers come to playing their parts in the same second. Returns none if one
// of them never does.
fn nearest_miss(phases: [Phase], goal: Actions) -> Int? {
  older = phases.filter(phase => phase.actions.older == goal.older)
  newer = phases.filter(phase => phase.actions.newer == goal.newer)
  older.flat_map(one => newer.map(other => (one.start - other.start).abs())).min()
}

// Chance alone would seldom make both pumps start or stop in the same second, so this changes each
// wait by enough to close the gap. A rest only moves by half as much as its run.
fn retimed(spans: [Span], gap: Int) -> List<History> {
  var histories = List<History>()
  for index in 0..spans.size - 1 {
    for change in [gap, -gap, 2 * gap, -2 * gap] {
      var changed = copy spans
      changed[index].seconds = Seconds.of(spans[index].seconds + change) else continue
      histories.push(History.from_spans(changed))
    }
  }

  histories
}
