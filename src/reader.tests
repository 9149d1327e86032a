import ./blocks { Attempt, attempt, block }
import ./protocol { messages_in }

const small_job = Job {
  producers: 8,
  readers: 1,
  workers: 2,
  mergers: 1,
  chunk_size: 2,
  seal_wait: 1s,
}

fn Reader.sends(edit self, message: ToReader) -> List<Message> {
  var outbox: Outbox = []
  @receive(message, edit outbox)
  messages_in(outbox)
}

fn start(take numbers: List<Size>, take chunks: List<List<Attempt>>) -> ToReader {
  :start(Frozen.of(Accepted { numbers }), Frozen.of(Manifest { chunks }))
}

fn ask_merger(index: Size) -> Message { :to_merger(0, :fetch_chunk(0, index)) }

fn ask_worker(worker: Size, wanted: Attempt) -> Message {
  :to_worker(worker, :fetch_original(wanted, 0))
}

fn total(minutes: Size) -> Message { :to_coordinator(:total(0, minutes)) }

test "clean chunks and leftovers are combined, and a chunk with a superseded attempt is bypassed" {
  var reader = Reader(0, small_job)
  begin = start([0, 0, 1, 0, 0], [[attempt(0), attempt(1)], [attempt(2), attempt(3)]])
  expect reader.sends(begin) == [
    ask_merger(0),
    ask_worker(1, attempt(2, 1)),
    ask_worker(1, attempt(3)),
    ask_worker(0, attempt(4)),
  ]
  expect reader.sends(begin) == []
  for _ in 0..2 {
    expect reader.sends(:chunk(0, [block(0), block(1)])) == []
    expect reader.sends(:original(block(2, 1))) == []
    expect reader.sends(:original(block(3))) == []
  }

  expect reader.sends(:original(block(4))) == [total(11111)]
  expect reader.sends(:original(block(4))) == []
  expect reader.sends(begin) == [total(11111)]
  expect reader.counts() == PickupCounts {
    chunks_planned: 1,
    chunks_bypassed: 1,
    blocks_from_chunks: 2,
    blocks_from_originals: 3,
  }
}

test "a fetch is repeated until it's answered, and a worker is never given up on" {
  var reader = Reader(0, small_job)
  _ = reader.sends(start([0, 0], []))
  expect reader.sends(:fetch_overdue(:original(0), 99)) == [ask_worker(0, attempt(0))]
  _ = reader.sends(:original(block(0)))
  expect reader.sends(:fetch_overdue(:original(0), 100)) == []
}

test "a silent merger is replaced by originals, and its late chunks don't count twice" {
  var reader = Reader(0, small_job)
  chunks: List<List<Attempt>> = List.filled_by(3, i => [attempt(2 * i), attempt(2 * i + 1)])
  _ = reader.sends(start(List.filled(7, 0), chunks))
  expect reader.sends(:fetch_overdue(:chunk(0), 4)) == [ask_merger(0)]

  // Producer 6 is a leftover, which was already requested.
  expect reader.sends(:fetch_overdue(:chunk(0), 5))
    == [ask_worker(0, attempt(0)), ask_worker(1, attempt(1)), ask_worker(0, attempt(2))]
  expect reader.sends(:fetch_overdue(:chunk(1), 5)) == []
  expect reader.sends(:original(block(2))) == [ask_worker(1, attempt(3))]
  expect reader.sends(:chunk(1, [block(2), block(3)])) == []
  expect reader.sends(:chunk(2, [block(4), block(5)])) == []
  for producer in [3, 0, 1] { expect reader.sends(:original(block(producer))) == [] }
  expect reader.sends(:original(block(6))) == [total(1111111)]
  expect reader.counts().gave_up_on_merger
}

test "a chunk is requested five times, a second apart, and then its original is" {
  var reader = Reader(0, small_job), outbox: Outbox = []
  reader.receive(start([0], [[attempt(0)]]), edit outbox)
  for tries in 1..=5 {
    overdue: ToReader = :fetch_overdue(:chunk(0), tries)
    expect outbox == [:send(ask_merger(0)), :set_timer(1s, :to_reader(0, overdue))]
    outbox.clear()
    reader.receive(overdue, edit outbox)
  }

  expect outbox.first() == :send(ask_worker(0, attempt(0)))
}

test "a missing file was given up on, unless there are no mergers, and an empty one wasn't" {
  (mergers, has_file, gave_up) = each((1, false, true), (0, false, false), (1, true, false))
  var reader = Reader(0, Job { ..small_job, mergers })
  begin: ToReader = if has_file {
    start([0], [])
  } else {
    :start(Frozen.of(Accepted { numbers: [0] }), none)
  }

  expect reader.sends(begin) == [ask_worker(0, attempt(0))]
  expect reader.counts().gave_up_on_merger == gave_up
}

test "giving up on a merger also drops the chunks that weren't requested yet" {
  var reader = Reader(0, small_job)
  chunks: List<List<Attempt>> = List.filled_by(6, producer => [attempt(producer)])
  expect reader.sends(start(List.filled(6, 0), chunks)) == List.filled_by(4, i => ask_merger(i))
  expect reader.sends(:fetch_overdue(:chunk(0), 5))
    == List.filled_by(4, producer => ask_worker(producer % 2, attempt(producer)))
}
