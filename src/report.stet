// What the command prints: both timelines, day by day, and then the reduced histories.
import ./chart
import ./history { History, day_seconds }
import ./notation
import ./reducer
import ./shadow { Action, Actions, Phase }

pub fn write(history: History) -> Text {
  // Every second is played, so no command may bring more than 3660 days.
  proved require history.seconds() <= 3660 * 86_400

  phases = shadow.compare(history)
  timelines(history, phases) + disagreements(history, phases)
}

fn day_number(second: Int) -> Int { second / day_seconds + 1 }

fn time_of_day(second: Int) -> Text {
  [second / 3600 % 24, second / 60 % 60, second % 60].map(part => part.zero_pad(2)).join(":")
}

fn describe(action: Action) -> Text {
  match action.status {
    :running(source) if action.previous == source => "runs on: {source.name}"
    :running(source) => "starts: {source.name}"
    :off(reason) if action.previous is none => "off: {reason.words}"
    :off(reason) => "stops: {reason.words}"
  }
}

fn row(time: Str, older: Str, newer: Str, note: Str) -> Text {
  "  {time.pad_end(10)}{older.pad_end(28)}{newer.pad_end(32)}{note}".trim_end() + "\n"
}

// A whole day gets a chart, and any day gets a line for each start or stop.
fn timelines(history: History, phases: [Phase]) -> Text {
  var text = "", disagreement_count = 0
  for midnight in 0..history.seconds() by day_seconds {
    end = midnight + day_seconds
    first = phases.partition_point(phase => phase.start + phase.seconds <= midnight)
    today = phases[first..phases.partition_point(phase => phase.start < end)]
    text.add("Day {day_number(midnight)}\n")
    if end <= history.seconds() { text.add("{chart.draw(history, today, midnight)}\n") }
    text.add(changes(today.filter(phase => phase.start >= midnight), edit disagreement_count))
  }

  text
}

fn changes(phases: [Phase], edit disagreement_count: Int) -> Text {
  if phases.is_empty() { return "  Neither pump starts or stops.\n\n" }

  var text = row("", "old", "new", "")
  for phase in phases {
    var note = ""
    if phase.is_disagreement() {
      disagreement_count += 1
      note = "#{disagreement_count}"
    }

    Actions { older, newer } = phase.actions
    text.add(row(time_of_day(phase.start), describe(older), describe(newer), note))
  }

  text + "\n"
}

// Disagreements that reduce to the same history are listed together, above one copy of it.
fn disagreements(history: History, phases: [Phase]) -> Text {
  found = phases.filter(phase => phase.is_disagreement())
  if found.is_empty() { return "The controllers never disagree.\n" }

  var indexes_by_history = Map<List<Text>, List<Int>>()
  for index, reduced in reducer.reduce(history, phases) {
    indexes_by_history.get_or_insert(notation.lines(reduced), []).push(index)
  }

  count = found.size.with_noun("disagreement", "disagreements")
  var text = "{count}, reduced to {indexes_by_history.size.with_noun("history", "histories")}.\n"
  for steps, indexes in indexes_by_history {
    text.add("\n{headline(found[indexes[0]].actions)}\n")
    for index in indexes { text.add("  #{index + 1} {time_and_length(found[index])}\n") }
    for step in steps { text.add("      {step}\n") }
  }

  text
}

fn headline(actions: Actions) -> Text {
  "Old {describe(actions.older)}. New {describe(actions.newer)}."
}

fn time_and_length(phase: Phase) -> Text {
  length = notation.format_seconds(phase.seconds)
  "on day {day_number(phase.start)} at {time_of_day(phase.start)}, for {length}"
}
