import ./helpers { Pause }
import ./inputs { Signal }

test "a second at a time, the old controller does what it does with a whole history" (
  flips: List<(Signal, Pause)>,
) {
  whole = helpers.flipping(flips)
  var incumbent = Incumbent()
  expect whole.spans.flat_map(
    span => List.filled_by(span.seconds, _ => incumbent.tick(span.inputs))
  ) == helpers.each_status(helpers.play_older(whole))
}
