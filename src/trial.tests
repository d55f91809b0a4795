import ./firmware { Board, Firmware }
import ./history { Span }

fn spans_played_since(call: Int) -> List<Span> {
  Firmware.play.calls[call..].flat_map(each => copy each.args.spans)
}

test "the old pump gets the inputs that it gets in a simulation, and does the same" {
  seed = each(1, 5)
  recorded = simulation.record(seed, 6)
  (in_simulation, calls) = (spans_played_since(0), Firmware.play.calls.size)
  Outcome { older, newer } = simulated(seed, 6)
  expect spans_played_since(calls) == in_simulation

  var board = Board.new()
  stretches = board.play(recorded.spans)
  runs = stretches.filter(stretch => stretch.status is :running(_))
  expect older.starts == runs.size and older.pumped_seconds == runs.sum(run => run.seconds)
  expect older.faults == stretches.count(stretch => stretch.status == :off(:no_flow))

  // The new pump goes its own way, through the same days.
  expect newer.pumped_seconds != older.pumped_seconds and newer.wanted == older.wanted
}

test "the same seed gives the same trial, and another doesn't" {
  expect simulated(7, 2) == simulated(7, 2)
  expect simulated(8, 2) != simulated(7, 2)
}
