// Takes steps and seconds out of a history, for as long as it still shows what it has to.
// The caller's `find` judges each candidate: it returns the second that shows it, or none.
import ./history { History, Seconds, Span, Step }

// Returns a history that ends in such a second, and from which no one step or second can be taken.
pub fn shrink<E>(history: History, find: fn(History) -> Int? fails E) -> History {
  var best = copy history
  loop {
    before = copy best
    drop_steps(edit best, find)
    shorten_waits(edit best, find)
    if best == before { return best }
    double_trims(edit best, before, find)
  }
}

// Keeps the candidate up to the second that's found, if there is one.
fn attempt<E>(edit best: History, candidate: History, find: fn(History) -> Int? fails E) -> Bool {
  time = find(candidate) else return false
  best = candidate.between(0, time + 1)
  true
}

// Tries without each half of the steps, then each quarter, and so on down to single steps.
fn drop_steps<E>(edit best: History, find: fn(History) -> Int? fails E) {
  var steps = best.steps()
  var count = steps.size
  while count > 1 {
    count = count.ceil_div(2)
    var at = 0
    while at < steps.size {
      if drop_batch(edit best, steps, at, min(at + count, steps.size), find) {
        steps = best.steps()
      } else {
        at += count
      }
    }
  }
}

// If the time that those steps take is needed, this tries without just their changes.
fn drop_batch<E>(
  edit best: History,
  steps: [Step],
  from: Int,
  until: Int,
  find: fn(History) -> Int? fails E,
) -> Bool {
  if attempt(edit best, History.from_steps(steps[..from] + steps[until..]), find) { return true }
  waits = steps[from..until].filter(step => step is :wait(_))
  0 < waits.size < until - from
    and attempt(edit best, History.from_steps(steps[..from] + waits + steps[until..]), find)
}

// Tries to trim half off each wait, then a quarter, and so on down to a second.
fn shorten_waits<E>(edit best: History, find: fn(History) -> Int? fails E) {
  var index = 0
  while index < best.spans.size {
    var trim = best.spans[index].seconds / 2
    while trim > 0 and index < best.spans.size {
      if trim >= best.spans[index].seconds
          or not attempt(edit best, trimmed(best, index, trim), find) {
        trim /= 2
      }
    }

    index += 1
  }
}

fn trimmed(history: History, index: Int, trim: Int) -> History {
  var spans = copy history.spans
  spans[index].seconds -= trim
  History.from_spans(spans)
}

// A run and its rest can only shrink in step, a few seconds in each round. This takes all that has
// come off the waits since `before` off them again, so the trims double for as long as that works.
fn double_trims<E>(edit best: History, before: History, find: fn(History) -> Int? fails E) {
  while trimmed_again(before, best) is some(candidate) {
    if not attempt(edit best, candidate, find) { return }
  }
}

// Returns none unless the two have the same inputs, and no wait would be used up.
fn trimmed_again(before: History, after: History) -> History? {
  if before.spans.map(span => span.inputs) != after.spans.map(span => span.inputs) { return none }
  var shorter = History()
  for index, span in after.spans {
    trim = before.spans[index].seconds - span.seconds
    shorter.add(Span { inputs: span.inputs, seconds: try Seconds.of(span.seconds - trim) })
  }

  shorter
}
