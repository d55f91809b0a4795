// A history is all that happens to a controller, from the moment that it's first switched on.
import ./inputs { Inputs, Signal }

pub const day_seconds = 24 * 60 * 60

// The longest history that the command accepts, whether it's read or simulated.
pub const max_days = 3660

pub type Seconds = Int where it >= 1

// A time during which no input changes.
pub data Span { inputs: Inputs, seconds: Seconds }

// Controllers take a history as spans. People read it, and the reducer cuts it, as steps.
pub type Step = set(Signal, Bool) | wait(Seconds)

pub type History {
  pub readonly spans: List<Span> = [],
  starts: List<Int> = [],  // the second in which each span begins
}
  claim @starts.size == @spans.size
  claim every at, start in @starts { start == length(@spans[..at]) }

pub spec fn length(spans: [Span]) -> Int { spans.sum(span => span.seconds) }

pub fn History.new() -> History { History {} }

pub fn History.add(edit self, span: Span) {
  claim length(@spans) == length(old @spans) + span.seconds

  if @spans.last()?.inputs == span.inputs {
    @spans[@spans.size - 1].seconds += span.seconds
  } else {
    @starts.push(@seconds())
    @spans.push(span)
  }
}

pub fn History.from_spans(spans: [Span]) -> History {
  var history = History()
  for span in spans { history.add(span) }
  history
}

// Every signal starts out false. A change that no wait follows lasts no time, so it's left out.
pub fn History.from_steps(steps: [Step]) -> History {
  claim length(result.spans) == waited(steps)

  var history = History(), current = Inputs {}
  for step in steps {
    match step {
      :set(signal, value) => current.signal(signal) = value
      :wait(seconds) => history.add(Span { inputs: current, seconds })
    }
  }

  history
}

pub spec fn waited(steps: [Step]) -> Int {
  steps.sum(step => if step is :wait(seconds) { seconds } else { 0 })
}

// Returns the fewest steps that give this history.
pub fn History.steps(self) -> List<Step> {
  var steps = List<Step>(), previous = Inputs {}
  for span in @spans {
    for signal in Signal.all {
      value = span.inputs.signal(signal)
      if value != previous.signal(signal) { steps.push(:set(signal, value)) }
    }

    steps.push(:wait(span.seconds))
    previous = span.inputs
  }

  steps
}

pub fn History.seconds(self) -> Int {
  claim result == length(@spans)

  last = @spans.last() else return 0
  @starts[@spans.size - 1] + last.seconds
}

// Returns the seconds in from..until, as a history of their own.
pub fn History.between(self, from: Int, until: Int) -> History {
  require 0 <= from < until <= @seconds()

  var part = History()
  first = @starts.partition_point(start => start <= from) - 1
  for index in first..@starts.partition_point(start => start < until) {
    span = @spans[index]
    seconds = min(@starts[index] + span.seconds, until) - max(@starts[index], from)
    part.add(Span { inputs: span.inputs, seconds })
  }

  part
}
