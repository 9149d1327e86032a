const small_job = Job {
  producers: 4,
  readers: 3,
  workers: 2,
  mergers: 2,
  chunk_size: 2,
  seal_wait: 1s,
}

const first = Attempt { producer: 0, number: 0 }

fn healthy() -> Workload { Workload { seed: 1 } }

fn Worker.answer(edit self, message: ToWorker) -> Outbox {
  var outbox: Outbox = []
  @receive(message, edit outbox)
  outbox
}

fn block_for(reader: ReaderId) -> Block {
  Block { attempt: first, reader, minutes: healthy().minutes(first, reader) }
}

test "an attempt runs once, however often it's requested" {
  var worker = Worker(0, small_job, healthy())
  expect worker.answer(:run(first)) is [:set_timer(_, :to_worker(0, :computed(_)))]
  expect worker.answer(:run(first)) == []
}

test "a straggler takes its whole time" {
  slow = Workload { seed: 1, stragglers: 100.0 }
  var worker = Worker(0, small_job, slow)
  expect worker.answer(:run(first)) is [:set_timer(duration, _)]
    and duration == healthy().fate(first, 3).duration * 5
}

test "each block is pushed to its reader's merger, and kept for fetching" {
  var worker = Worker(0, small_job, healthy())
  expect worker.answer(:computed(first)) == [
    :send(:to_merger(0, :push(block_for(0)))),
    :send(:to_merger(1, :push(block_for(1)))),
    :send(:to_merger(0, :push(block_for(2)))),
    :write(3, :to_worker(0, :output_stored(first))),
  ]
  expect worker.answer(:fetch_original(first, 2)) == [
    :read(
      Read { reader: 2, fetch: :original(0), blocks: 1 },
      :to_reader(2, :original(block_for(2))),
    ),
  ]
}

test "nothing is pushed if there are no mergers" {
  var worker = Worker(0, Job { ..small_job, mergers: 0 }, healthy())
  expect worker.answer(:computed(first)) is [:write(3, _)]
}

test "a stored attempt is reported until the coordinator acknowledges it" {
  var worker = Worker(0, small_job, healthy())
  report: Outbox = [
    :send(:to_coordinator(:finished(first))),
    :set_timer(1s, :to_worker(0, :report_due(first))),
  ]
  expect worker.answer(:output_stored(first)) == report
  expect worker.answer(:report_due(first)) == report
  expect worker.answer(:acknowledged(first)) == []
  expect worker.answer(:report_due(first)) == []
}

test "an attempt that dies pushes some blocks, and stores nothing" {
  doomed = Workload { seed: each(0..8), task_failures: 99.999 }
  var worker = Worker(0, small_job, doomed)
  actions = worker.answer(:computed(first))
  expect doomed.fate(first, 3).dies_after == actions.size
  expect actions.all(action => action is :send(:to_merger(_, :push(_))))
}
