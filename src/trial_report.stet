// What a trial prints: the two houses' tallies, side by side.
import ./notation
import ./trial { Outcome }

pub fn write(outcome: Outcome) -> Text {
  proved require outcome.is_fair()

  Outcome { older, newer } = outcome
  var text = [
    row("", "old", "new"),
    row("litres at start", litres(older.at_start), litres(newer.at_start)),
    row("litres underground", litres(older.from_underground), litres(newer.from_underground)),
    row("litres borewell", litres(older.from_borewell), litres(newer.from_borewell)),
    row("litres wanted", litres(older.wanted), litres(newer.wanted)),
    row("litres served", litres(older.served), litres(newer.served)),
    row("litres spilled", litres(older.spilled), litres(newer.spilled)),
    row("litres at end", litres(older.at_end), litres(newer.at_end)),
    row("pumping", time(older.pumped_seconds), time(newer.pumped_seconds)),
    row("pumping dry", time(older.dry_seconds), time(newer.dry_seconds)),
    row("starts", "{older.starts}", "{newer.starts}"),
    row("faults", "{older.faults}", "{newer.faults}"),
    row("taps short", time(older.short_seconds.sum()), time(newer.short_seconds.sum())),
  ].join("")

  for day, older_short in older.short_seconds {
    newer_short = newer.short_seconds[day]
    if older_short > 0 or newer_short > 0 {
      text.add(row("  day {day + 1}", time(older_short), time(newer_short)))
    }
  }

  text
}

fn row(label: Str, older: Str, newer: Str) -> Text {
  "{label.pad_end(20)} {older.pad_start(14)} {newer.pad_start(14)}\n"
}

fn litres(millilitres: Int) -> Text { "{millilitres / 1000}.{(millilitres % 1000).zero_pad(3)}" }

fn time(seconds: Int) -> Text {
  if seconds == 0 { "0s" } else { notation.format_seconds(seconds) }
}
