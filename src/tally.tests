import ./blocks { Attempt }

fn block(producer: ProducerId, number: Size, minutes: Size, reader: ReaderId = 7) -> Block {
  Block { attempt: Attempt { producer, number }, reader, minutes }
}

fn two_producers() -> Tally { Tally(7, Frozen.of(Accepted { numbers: [0, 1] })) }

test "there's no total until every producer is counted" {
  var tally = two_producers()
  expect tally.offer(block(1, 1, 30))
  expect tally.total() is none
  expect tally.offer(block(0, 0, 12))
  expect tally.total() == 42
}

test "a repeat, a superseded attempt, an unknown producer and another reader's block are refused" {
  var tally = two_producers()
  expect tally.offer(block(0, 0, 12))
  expect not tally.offer(block(0, 0, 12))
  expect not tally.offer(block(1, 0, 29))
  expect not tally.offer(block(1, 2, 31))
  expect not tally.offer(block(2, 0, 5))
  expect not tally.offer(block(1, 1, 99, reader: 8))
  expect tally.offer(block(1, 1, 30))
  expect tally.total() == 42
}
