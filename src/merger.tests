import ./blocks { Attempt, Manifest, ProducerId }

const small_job = Job {
  producers: 3,
  readers: 2,
  workers: 1,
  mergers: 1,
  chunk_size: 2,
  seal_wait: 1s,
}

fn Merger.answer(edit self, message: ToMerger) -> Outbox {
  var outbox: Outbox = []
  @receive(message, edit outbox)
  outbox
}

fn attempt(producer: ProducerId) -> Attempt { Attempt { producer, number: 0 } }

fn block(producer: ProducerId, reader: ReaderId = 0) -> Block {
  Block { attempt: attempt(producer), reader, minutes: 5 }
}

fn announcement(take chunks: List<List<Attempt>>) -> Outbox {
  [:send(:to_coordinator(:sealed(0, Frozen.of(Manifest { chunks }))))]
}

test "a full chunk is written, and a complete file is sealed without being asked" {
  var merger = Merger(0, small_job)
  expect merger.answer(:push(block(2))) == []
  expect merger.answer(:push(block(1, reader: 1))) == []
  expect merger.answer(:push(block(0))) == [:write(2, :to_merger(0, :chunk_stored(0, 2)))]
  expect merger.answer(:push(block(1))) == [:write(1, :to_merger(0, :seal_stored(0)))]
  expect merger.answer(:seal_stored(0)) == announcement([[attempt(2), attempt(0)], [attempt(1)]])
  expect merger.answer(:fetch_chunk(0, 1)) == [
    :read(Read { reader: 0, fetch: :chunk(1), blocks: 1 }, :to_reader(0, :chunk(1, [block(1)]))),
  ]
}

test "a seal is announced only once it's stored, and is the same after a late push and a crash" {
  var merger = Merger(0, small_job)
  _ = merger.answer(:push(block(2)))
  _ = merger.answer(:push(block(2)))
  expect merger.answer(:seal(0)) == [:write(1, :to_merger(0, :seal_stored(0)))]
  expect merger.answer(:seal(0)) == []
  expect merger.answer(:seal_stored(0)) == announcement([[attempt(2)]])
  merger.crash()
  expect merger.answer(:push(block(1))) == []
  expect merger.answer(:seal(0)) == announcement([[attempt(2)]])
  expect merger.pushes == PushCounts { merged: 1, repeated: 1, too_late: 1 }
}

test "after a crash during a seal, the file lists only what reached the disk" {
  var merger = Merger(0, small_job)
  for producer in 0..3 { _ = merger.answer(:push(block(producer))) }
  _ = merger.answer(:chunk_stored(0, 2))
  merger.crash()
  expect merger.answer(:seal(0)) == [:write(0, :to_merger(0, :seal_stored(0)))]
  expect merger.answer(:seal_stored(0)) == announcement([[attempt(0), attempt(1)]])
  expect merger.pushes == PushCounts { merged: 2, lost_in_crash: 1 }
}

test "a file that no push reached is sealed empty" {
  var merger = Merger(0, small_job)
  _ = merger.answer(:seal(0))
  expect merger.answer(:seal_stored(0)) == announcement([])
}

test "a file counts as sealed once its seal is on disk" {
  var merger = Merger(0, small_job)
  for reader in [0, 1] { _ = merger.answer(:push(block(0, reader))) }
  _ = merger.answer(:seal(0))
  expect merger.sealed_files() == 0
  _ = merger.answer(:seal_stored(0))
  expect merger.sealed_files() == 1
}

test "each push is counted once, by what became of it, across files and crashes" {
  var merger = Merger(0, small_job)
  for reader in [0, 1, 0, 1] { _ = merger.answer(:push(block(0, reader))) }
  merger.crash()
  for producer in [0, 1] { _ = merger.answer(:push(block(producer))) }
  _ = merger.answer(:chunk_stored(0, 2))
  _ = merger.answer(:push(block(2)))
  for _ in 0..4 { _ = merger.answer(:push(block(1))) }
  merger.crash()
  for _ in 0..3 { _ = merger.answer(:push(block(1))) }
  expect merger.pushes == PushCounts { merged: 2, repeated: 5, too_late: 4, lost_in_crash: 3 }
}
