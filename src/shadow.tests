import ./helpers { flicker }

fn disagreements(steps: Str) -> List<Phase> {
  compare(helpers.history_of(steps)).filter(phase => phase.is_disagreement())
}

test "an empty history has no phases" { expect compare(History()).is_empty() }

test "the controllers agree on an ordinary fill" {
  expect disagreements("roof low; wait 5m; roof not low; wait 20m; roof full; wait 1h").is_empty()
}

test "they disagree on when to start after a flicker" {
  actions = Actions {
    older: Action { previous: none, status: :running(:underground) },
    newer: Action { previous: none, status: :off(:resting) },
  }

  expect disagreements("roof low; wait 1m; {flicker}; wait 10m")
    == [Phase { start: 64, seconds: 177, actions }]
}

test "running from different sources is a disagreement" {
  actions = Actions {
    older: Action { previous: :borewell, status: :running(:borewell) },
    newer: Action { previous: none, status: :running(:underground) },
  }

  found = disagreements("roof low; underground empty; wait 1m; underground not empty; wait 10m")
  expect found.size == 2 and found[1] == Phase { start: 247, seconds: 413, actions }
}

type FewSeconds = Int where 1 <= it <= 3

fn join(statuses: [Status]) -> List<Stretch> {
  statuses.chunks_by(status => status).map(same => Stretch { status: same[0], seconds: same.size })
}

test "the phases give both pumps in each second, and begin only at a change" (
  pairs: List<(Status, Status, FewSeconds)>,
) {
  older = pairs.flat_map(pair => List.filled(pair.2, pair.0))
  newer = pairs.flat_map(pair => List.filled(pair.2, pair.1))
  var now = 0
  for phase in line_up(join(older), join(newer)) {
    expect phase.start == now
    expect phase.actions.older.status == older[now] and phase.actions.newer.status == newer[now]
    pumps = (older[now].source(), newer[now].source())
    expect phase.is_disagreement() == (pumps.0 != pumps.1)
    if now > 0 {
      before = (older[now - 1].source(), newer[now - 1].source())
      expect before != pumps
      expect before == (phase.actions.older.previous, phase.actions.newer.previous)
    }

    for _ in 0..phase.seconds {
      expect (older[now].source(), newer[now].source()) == pumps
      now += 1
    }
  }

  expect now == older.size
}
