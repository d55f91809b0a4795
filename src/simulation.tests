test "previews give the same history as asking the controller every second" {
  seed = each(1, 2)
  var house = House(seed), board = Board.new(), expected = History()
  for _ in 0..days.day_seconds {
    span = Span { inputs: house.inputs, seconds: 1 }
    expected.add(span)
    house.advance(board.play([span])[0].status.source())
  }

  expect record(seed, 1) == expected
}

test "more days begin with the same first day, and another seed doesn't" {
  expect record(7, 2).between(0, days.day_seconds) == record(7, 1)
  expect record(8, 1) != record(7, 1)
}
