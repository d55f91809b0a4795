import ./firmware { Board }
import ./helpers { Flips }
import ./replacement

fn report_of(steps: Str) -> Text { write(helpers.history_of(steps)) }

test "pumps that run from different sources get a disagreement of their own" {
  expected = """
    Day 1
                old                         new
      00:00:00  off: switches not settled   off: switches not settled
      00:00:03  starts: borewell            starts: borewell
      00:01:07  runs on: borewell           stops: underground is usable    #1
      00:04:07  runs on: borewell           starts: underground             #2

    2 disagreements, reduced to 2 histories.

    Old runs on: borewell. New stops: underground is usable.
      #1 on day 1 at 00:01:07, for 3m
          roof low
          underground empty
          wait 4s
          underground not empty
          wait 8s

    Old runs on: borewell. New starts: underground.
      #2 on day 1 at 00:04:07, for 6m53s
          roof low
          underground empty
          wait 4s
          underground not empty
          wait 3m8s

    """
  expect report_of("roof low; underground empty; wait 1m; underground not empty; wait 10m")
    == expected
}

data Difference { start: Int, seconds: Int }

// Compares the two pumps second by second. It uses nothing from shadow.stet, so that it can't
// share a mistake with the report.
fn differences(history: History) -> List<Difference> {
  var board = Board.new(), found = List<Difference>()
  older = helpers.pump_by_second(board.play(history.spans))
  newer = helpers.pump_by_second(replacement.play(history))
  for now in 0..history.seconds() {
    if older[now] == newer[now] { continue }
    if now > 0 and older[now] == older[now - 1] and newer[now] == newer[now - 1] {
      found[found.size - 1].seconds += 1
    } else {
      found.push(Difference { start: now, seconds: 1 })
    }
  }

  found
}

fn expect_every_difference(history: History) {
  lines = write(history).lines().map(line => "{line}")
  marked = lines.filter(line => line.contains(" #") and not line.starts_with("  #"))
  listed = lines.filter(line => line.starts_with("  #"))
  expected = differences(history)
  expect marked.size == expected.size and listed.size == expected.size

  for index, difference in expected {
    Difference { start, seconds } = difference
    number = "#{index + 1}"
    time = time_of_day(start)
    length = notation.format_seconds(seconds)
    expect marked[index].starts_with("  {time}") and marked[index].ends_with(number)
    expect listed.has("  {number} on day {start / 86_400 + 1} at {time}, for {length}")
  }
}

test "each time that the pumps differ is marked and listed, and no other" (flips: Flips) {
  set_time_limit(5m)
  expect_every_difference(helpers.flipping(flips))
}
