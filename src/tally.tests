import ./blocks { block }

fn two_producers() -> Tally { Tally(7, Frozen.of(Accepted { numbers: [0, 1] })) }

test "there's no total until every producer is counted" {
  var tally = two_producers()
  expect tally.offer(block(1, 1, reader: 7, minutes: 30))
  expect tally.total() is none
  expect tally.offer(block(0, 0, reader: 7, minutes: 12))
  expect tally.total() == 42
}

test "a repeat, a superseded attempt, an unknown producer and another reader's block are refused" {
  var tally = two_producers()
  expect tally.offer(block(0, 0, reader: 7, minutes: 12))
  expect not tally.offer(block(0, 0, reader: 7, minutes: 12))
  expect not tally.offer(block(1, 0, reader: 7, minutes: 29))
  expect not tally.offer(block(1, 2, reader: 7, minutes: 31))
  expect not tally.offer(block(2, 0, reader: 7, minutes: 5))
  expect not tally.offer(block(1, 1, reader: 8, minutes: 99))
  expect tally.offer(block(1, 1, reader: 7, minutes: 30))
  expect tally.total() == 42
}
