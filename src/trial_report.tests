import ./household { Tally }

test litres {
  0                      => "0.000"
  1050                   => "1.050"
  3660 * 86_400 * 10_000 => "3162240000.000"
}

test "a day gets a row if either house was short on it" {
  older = Tally { at_start: 0, at_end: 0, short_seconds: [86_400, 0, 0, 3601] }
  newer = Tally { ..older, short_seconds: [0, 0, 1, 60] }
  expect write(Outcome { older, newer }).lines()[12..] == [
    "taps short                    25h1s           1m1s",
    "  day 1                         24h             0s",
    "  day 3                          0s             1s",
    "  day 4                        1h1s             1m",
  ]
}
