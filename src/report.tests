import ./helpers { Flips, flicker }
import ./replacement
import ./simulation

fn report_of(steps: Str) -> Text { write(helpers.history_of(steps)) }

test "pumps that run from different sources get a disagreement of their own" {
  expected = """
    Day 1
                old                         new
      00:00:00  off: switches not settled   off: switches not settled
      00:00:03  starts: borewell            starts: borewell
      00:01:07  runs on: borewell           stops: underground is usable    #1
      00:04:07  runs on: borewell           starts: underground             #2

    2 disagreements, reduced to 2 histories.

    Old runs on: borewell. New stops: underground is usable.
      #1 on day 1 at 00:01:07, for 3m
          roof low
          underground empty
          wait 4s
          underground not empty
          wait 8s

    Old runs on: borewell. New starts: underground.
      #2 on day 1 at 00:04:07, for 6m53s
          roof low
          underground empty
          wait 4s
          underground not empty
          wait 3m8s

    """
  expect report_of("roof low; underground empty; wait 1m; underground not empty; wait 10m")
    == expected
}

test "each day has its own changes, and a chart if it's whole" {
  // One run crosses the first midnight, and another starts on the stroke of the third.
  first = "wait 23h50m; roof low; wait 20m; roof full"
  report = report_of("{first}; wait 47h49m53s; roof not full; wait 1m")
  hours = "            00       03       06       09       12       15       18       21"
  dots = ".".repeat(70)
  expected = """
    Day 1
    {hours}
      no power  .{dots}.
      old pump  .{dots}U
      new pump  .{dots}U
      disagree  .{dots}.

                old                         new
      00:00:00  off: switches not settled   off: switches not settled
      23:50:07  starts: underground         starts: underground

    Day 2
    {hours}
      no power  .{dots}.
      old pump  U{dots}.
      new pump  U{dots}.
      disagree  .{dots}.

                old                         new
      00:10:07  stops: roof full            stops: roof full

    Day 3
    {hours}
      no power  .{dots}.
      old pump  .{dots}.
      new pump  .{dots}.
      disagree  .{dots}.

      Neither pump starts or stops.

    Day 4
                old                         new
      00:00:00  starts: underground         starts: underground

    The controllers never disagree.

    """
  expect report == expected
}

test "disagreements with the same history are listed together, each with its own time" {
  fill = "roof low; roof not full; wait 1m; {flicker}"
  report = report_of("wait 23h58m; {fill}; wait 5m; roof full; wait 6h; {fill}; wait 1m")
  expected = """
    2 disagreements, reduced to 1 history.

    Old starts: underground. New off: resting.
      #1 on day 1 at 23:59:04, for 2m57s
      #2 on day 2 at 06:05:05, for 57s
          roof low
          wait 4s
          power off
          wait 1s
          power on
          wait 4s

    """
  expect report.ends_with(expected)

  // The first lasts through midnight, and is still only marked once.
  expect report.count("#1") == 2
}

data Difference { start: Int, seconds: Int }

// Compares the two pumps second by second. It uses nothing from shadow.stet, so that it can't
// share a mistake with the report.
fn differences(history: History) -> List<Difference> {
  var found = List<Difference>()
  older = helpers.pump_by_second(helpers.play_older(history))
  newer = helpers.pump_by_second(replacement.play(history))
  for now in 0..history.seconds() {
    if older[now] == newer[now] { continue }
    if now > 0 and older[now] == older[now - 1] and newer[now] == newer[now - 1] {
      found[found.size - 1].seconds += 1
    } else {
      found.push(Difference { start: now, seconds: 1 })
    }
  }

  found
}

fn expect_every_difference(history: History) {
  lines = write(history).lines().map(line => "{line}")
  marked = lines.filter(line => line.contains(" #") and not line.starts_with("  #"))
  listed = lines.filter(line => line.starts_with("  #"))
  expected = differences(history)
  expect marked.size == expected.size and listed.size == expected.size

  for index, difference in expected {
    Difference { start, seconds } = difference
    number = "#{index + 1}"
    time = time_of_day(start)
    length = notation.format_seconds(seconds)
    expect marked[index].starts_with("  {time}") and marked[index].ends_with(number)
    expect listed.has("  {number} on day {start / 86_400 + 1} at {time}, for {length}")
  }
}

test "each time that the pumps differ is marked and listed, and no other" (flips: Flips) {
  set_time_limit(5m)
  expect_every_difference(helpers.flipping(flips))
}

test "each difference in three simulated days is marked and listed" {
  set_time_limit(5m)
  expect_every_difference(simulation.record(5, 3))
}
