import ./helpers
import ./shadow

test "a run and its rest shrink together by doubling trims" {
  // The old controller's 10 minutes of rest are over, and the new one's rest ends in the last
  // second.
  before = helpers.history_of("roof low; wait 2296s; underground empty; wait 1158s")
  ending = shadow.compare(before).last() else panic("the history isn't empty")
  var best = helpers.history_of("roof low; wait 2294s; underground empty; wait 1157s")
  double_trims(edit best, before, candidate => {
    shadow.occurrences(candidate, ending.actions).first_where(at => at == candidate.seconds() - 1)
  })

  expect best.spans.map(span => span.seconds) == [2296 - 1024, 1158 - 512]
}
