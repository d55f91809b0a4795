import ./firmware { Board }

test "previews give the same history as asking the controller every second" {
  seed = each(1, 2)
  var calendar = Calendar(), house = House(), board = Board.new(), expected = History()
  var rng = random.new(seed)
  for _ in 0..day_seconds {
    calendar.begin_second(edit rng)
    span = Span { inputs: house.sense(calendar.events, edit rng), seconds: 1 }
    expected.add(span)
    _ = house.move_water(calendar.events, board.play([span])[0].status.source())
  }

  expect record(seed, 1) == expected
}

test "more days begin with the same first day, and another seed doesn't" {
  expect record(7, 2).between(0, day_seconds) == record(7, 1)
  expect record(8, 1) != record(7, 1)
}

// One random number more or less would change every later day.
test "a seed goes on giving the days that it always has" {
  (seed, checksum) = each((1, 5_242_537_504), (5, 5_219_985_002))
  expect record(seed, 4).spans.sum(span => span.seconds * span.seconds) == checksum
}
