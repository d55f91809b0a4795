import ./helpers

test "a disagreement that keeps coming round is traced back one cycle, and not for weeks" {
  whole = helpers.history_of("roof low; wait 30d")
  latest =
    shadow.compare(whole).last_where(phase => phase.is_disagreement()) else panic("they agree")

  // Cycles of 50 and 60 minutes line up every 5 hours.
  var tracer = Tracer(latest.actions, Int.max_value())
  expect tracer.lead_up(whole, latest.start, 0) is some(part) and part.seconds() <= 5 * 3600
}
