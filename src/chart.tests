import ./helpers

test "a flicker shows, and a run through midnight is drawn on both days" {
  night = "wait 23h50m; roof low; underground empty; wait 20m; roof not low; wait 1m"
  whole = helpers.history_of("{night}; power off; wait 1s; power on; wait 15m; roof full; wait 24h")
  phases = shadow.compare(whole)
  expect draw(whole, phases, 0).lines()[1..].map(line => line.last_bytes(3))
    == ["...", "..B", "..B", "..."]
  expect draw(whole, phases, day_seconds).lines()[1..].map(line => line.trim_chars("."))
    == ["  no power  x", "  old pump  B", "  new pump  BB", "  disagree  .!"]
}
