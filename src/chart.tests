import ./helpers { flicker }

test "a flicker shows, and a run through midnight is drawn on both days" {
  night = "wait 23h50m; roof low; underground empty; wait 20m; roof not low; wait 1m"
  whole = helpers.history_of("{night}; {flicker}; wait 15m; roof full; wait 24h")
  phases = shadow.compare(whole)
  expect draw(whole, phases, 0).lines()[1..].map(line => line.last_bytes(3))
    == ["...", "..B", "..B", "..."]
  expect draw(whole, phases, day_seconds).lines()[1..].map(line => line.trim_chars("."))
    == ["  no power  x", "  old pump  B", "  new pump  BB", "  disagree  .!"]
}

// The first two hours of each row, on a day that begins with these steps.
fn early_marks(steps: Str) -> List<Text> {
  whole = helpers.history_of("{steps}; wait 24h")
  draw(whole, shadow.compare(whole), 0).lines()[1..].map(line => "{line[12..18]}")
}

test "a cut marks a column from its first second to its last" {
  expect early_marks("wait 20m; power off; wait 20m; power on")[0] == ".x...."
  expect early_marks("wait 19m59s; power off; wait 20m2s; power on")[0] == "xxx..."
}

test "a column shows its last source, and different sources are marked as a disagreement" {
  tanker = "roof low; underground empty; wait 1m; underground not empty"
  expect early_marks("{tanker}; wait 30m; roof full") == ["......", "BB....", "UU....", "!!...."]
}
