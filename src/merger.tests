import ./blocks { Attempt, Manifest, ProducerId, attempt, block }

const small_job = Job {
  producers: 3,
  readers: 2,
  workers: 1,
  mergers: 1,
  chunk_size: 2,
  seal_wait: 1s,
}

fn Merger.answer(edit self, message: ToMerger) -> Outbox {
  var outbox: Outbox = []
  @receive(message, edit outbox)
  outbox
}

fn announcement(take chunks: List<List<Attempt>>) -> Outbox {
  [:send(:to_coordinator(:sealed(0, Frozen.of(Manifest { chunks }))))]
}

test "a full chunk is written, and a complete file is sealed without being asked" {
  var merger = Merger(0, small_job)
  expect merger.answer(:push(block(2))) == []
  expect merger.answer(:push(block(1, reader: 1))) == []
  expect merger.answer(:push(block(0))) == [:write(2, :to_merger(0, :chunk_stored(0, 2)))]
  expect merger.answer(:push(block(1))) == [:write(1, :to_merger(0, :seal_stored(0)))]
  expect merger.answer(:seal_stored(0)) == announcement([[attempt(2), attempt(0)], [attempt(1)]])
  expect merger.answer(:fetch_chunk(0, 1)) == [
    :read(Read { reader: 0, fetch: :chunk(1), blocks: 1 }, :to_reader(0, :chunk(1, [block(1)]))),
  ]
}

test "a seal is announced only once it's stored, and is the same after a late push and a crash" {
  var merger = Merger(0, small_job)
  _ = merger.answer(:push(block(2)))
  _ = merger.answer(:push(block(2)))
  expect merger.answer(:seal(0, none)) == [:write(1, :to_merger(0, :seal_stored(0)))]
  expect merger.answer(:seal(0, none)) == []
  expect merger.answer(:seal_stored(0)) == announcement([[attempt(2)]])
  merger.crash()
  expect merger.answer(:push(block(1))) == []
  expect merger.answer(:seal(0, none)) == announcement([[attempt(2)]])
  expect merger.pushes == PushCounts { merged: 1, repeated: 1, too_late: 1 }
}

test "after a crash during a seal, the file lists only what reached the disk" {
  var merger = Merger(0, small_job)
  for producer in 0..3 { _ = merger.answer(:push(block(producer))) }
  _ = merger.answer(:chunk_stored(0, 2))
  merger.crash()
  expect merger.answer(:seal(0, none)) == [:write(0, :to_merger(0, :seal_stored(0)))]
  expect merger.answer(:seal_stored(0)) == announcement([[attempt(0), attempt(1)]])
  expect merger.pushes == PushCounts { merged: 2, lost_in_crash: 1 }
}

test "a file that no push reached is sealed empty" {
  var merger = Merger(0, small_job)
  _ = merger.answer(:seal(0, none))
  expect merger.answer(:seal_stored(0)) == announcement([])
}

test "a file counts as sealed once its seal is on disk" {
  var merger = Merger(0, small_job)
  for reader in [0, 1] { _ = merger.answer(:push(block(0, reader: reader))) }
  _ = merger.answer(:seal(0, none))
  expect merger.sealed_files() == 0
  _ = merger.answer(:seal_stored(0))
  expect merger.sealed_files() == 1
}

test "each push is counted once, by what became of it, across files and crashes" {
  var merger = Merger(0, small_job)
  for reader in [0, 1, 0, 1] { _ = merger.answer(:push(block(0, reader: reader))) }
  merger.crash()
  for producer in [0, 1] { _ = merger.answer(:push(block(producer))) }
  _ = merger.answer(:chunk_stored(0, 2))
  _ = merger.answer(:push(block(2)))
  for _ in 0..4 { _ = merger.answer(:push(block(1))) }
  merger.crash()
  for _ in 0..3 { _ = merger.answer(:push(block(1))) }
  expect merger.pushes == PushCounts { merged: 2, repeated: 5, too_late: 4, lost_in_crash: 3 }
}

// Producer 1's first attempt is superseded.
fn accepted() -> Frozen<Accepted> { Frozen.of(Accepted { numbers: [0, 1, 0, 0] }) }

// It has room for a fourth producer, so that three pushes don't fill a file.
fn merger_with(producers: [ProducerId]) -> Merger {
  var merger = Merger(0, Job { ..small_job, producers: 4, sweep: true })
  for producer in producers { _ = merger.answer(:push(block(producer))) }
  merger
}

fn swept_announcement(take chunks: List<List<Attempt>>) -> Outbox {
  [:send(:to_coordinator(:sealed(0, Frozen.of(Manifest { chunks, swept_out: [attempt(1)] }))))]
}

test "a sweep adds no write, and a swept block still counts as merged" {
  var merger = merger_with([0, 1, 2])
  expect merger.answer(:seal(0, accepted())) == [:write(1, :to_merger(0, :seal_stored(0)))]
  expect merger.answer(:seal_stored(0)) == swept_announcement([[attempt(0), attempt(2)]])
  merger.crash()
  expect merger.answer(:fetch_chunk(0, 0)) == [
    :read(Read { reader: 0, fetch: :chunk(0), blocks: 2 }, :to_reader(0, :chunk(0, [
      block(0),
      block(2),
    ]))),
  ]
  expect merger.pushes == PushCounts { merged: 3 }
}

test "a file that a crash reopens still has its superseded block, until the next seal" {
  var merger = merger_with([0, 1, 2])
  _ = merger.answer(:chunk_stored(0, 2))
  _ = merger.answer(:seal(0, accepted()))
  merger.crash()
  _ = merger.answer(:push(block(1, 1)))
  _ = merger.answer(:seal(0, accepted()))
  expect merger.answer(:seal_stored(0)) == swept_announcement([[attempt(0)]])
  expect merger.pushes == PushCounts { merged: 2, repeated: 1, lost_in_crash: 1 }
}

test "a file that's already sealed isn't swept" {
  var merger = merger_with([0, 1, 2, 3])
  whole = announcement([[attempt(0), attempt(1)], [attempt(2), attempt(3)]])
  expect merger.answer(:seal_stored(0)) == whole
  expect merger.answer(:seal(0, accepted())) == whole
}

test "a merger asks for the accepted attempts when a file fills, unless it still knows them" {
  var merger = merger_with([0, 1, 2])
  _ = merger.answer(:chunk_stored(0, 2))
  expect merger.answer(:keep_only(accepted())) == []
  has_crashed = each(false, true)
  if has_crashed { merger.crash() }
  _ = merger.answer(:push(block(2)))
  expect merger.answer(:push(block(3))).has(:send(:to_coordinator(:ask_accepted(0)))) == has_crashed
  if has_crashed { _ = merger.answer(:keep_only(accepted())) }
  expect merger.answer(:seal_stored(0))
    == swept_announcement([[attempt(0), attempt(2)], [attempt(3)]])
}
