import ./blocks { Accepted, attempt }
import ./protocol { Message, messages_in }

const small_job = Job {
  producers: 2,
  readers: 2,
  workers: 1,
  mergers: 1,
  chunk_size: 2,
  seal_wait: 3s,
}

fn Coordinator.answer(edit self, message: ToCoordinator) -> Outbox {
  var outbox: Outbox = []
  @receive(message, edit outbox)
  outbox
}

fn Coordinator.sends(edit self, message: ToCoordinator) -> List<Message> {
  messages_in(@answer(message))
}

fn listing(take chunks: List<List<Attempt>>) -> Frozen<Manifest> { Frozen.of(Manifest { chunks }) }

fn start(reader: ReaderId, take chunks: List<List<Attempt>>) -> Message {
  :to_reader(reader, :start(Frozen.of(Accepted { numbers: [0, 0] }), listing(chunks)))
}

fn start_without_file(reader: ReaderId) -> Message {
  :to_reader(reader, :start(Frozen.of(Accepted { numbers: [0, 0] }), none))
}

fn with_producers_done(job: Job) -> Coordinator {
  var coordinator = Coordinator(job)
  for producer in 0..job.producers { _ = coordinator.answer(:finished(attempt(producer))) }
  coordinator
}

test "a worker runs four producers at once, and the next starts when one is accepted" {
  var coordinator = Coordinator(Job { ..small_job, producers: 6 })
  expect coordinator.sends(:begin) == List.filled_by(4, i => Message.to_worker(0, :run(attempt(i))))
  acknowledgment: Message = :to_worker(0, :acknowledged(attempt(1)))
  expect coordinator.sends(:finished(attempt(1)))
    == [acknowledgment, :to_worker(0, :run(attempt(5)))]
  expect coordinator.sends(:finished(attempt(1))) == [acknowledgment]
}

test "an overdue attempt gets a rival on another worker, and the first to finish wins" {
  var coordinator = Coordinator(Job { ..small_job, workers: 2 })
  expect coordinator.sends(:attempt_overdue(attempt(0))) == [:to_worker(1, :run(attempt(0, 1)))]
  winner = each(0, 1)
  _ = coordinator.answer(:finished(attempt(0, winner)))
  _ = coordinator.answer(:finished(attempt(0, 1 - winner)))
  expect coordinator.acceptance.numbers[0] == winner
  expect coordinator.answer(:attempt_overdue(attempt(0, 1))) == []
}

test "each further attempt runs on the next worker, and gets 5s longer" {
  var coordinator = Coordinator(Job { ..small_job, workers: 3 })
  (number, worker, timeout) = each((1, 2, 10s), (2, 0, 15s), (3, 1, 20s))
  expect coordinator.answer(:attempt_overdue(attempt(1, number - 1))) == [
    :send(:to_worker(worker, :run(attempt(1, number)))),
    :set_timer(timeout, :to_coordinator(:attempt_overdue(attempt(1, number)))),
  ]
}

test "after the last producer, a full file's reader starts, and other files wait to be sealed" {
  var coordinator = Coordinator(small_job)
  _ = coordinator.answer(:finished(attempt(0)))
  expect coordinator.answer(:sealed(0, listing([[attempt(0), attempt(1)]]))) == []

  actions = coordinator.answer(:finished(attempt(1)))
  expect actions.has(:send(start(0, [[attempt(0), attempt(1)]])))
  expect actions.has(:set_timer(3s, :to_coordinator(:seal_due(1, 0))))
  expect coordinator.sends(:seal_due(1, 0)) == [:to_merger(0, :seal(1, none))]
  expect coordinator.sends(:sealed(1, listing([[attempt(1)]]))) == [start(1, [[attempt(1)]])]
  expect coordinator.answer(:sealed(1, listing([[attempt(1)]]))) == []
  expect coordinator.answer(:seal_due(1, 1)) == []
}

test "a reader whose merger never answers starts without a merged file" {
  var coordinator = with_producers_done(small_job)
  expect coordinator.sends(:seal_due(0, 4)) == [:to_merger(0, :seal(0, none))]
  expect coordinator.sends(:seal_due(0, 5)) == [start_without_file(0)]
}

test "a seal is requested five times, a second apart" {
  var coordinator = with_producers_done(small_job)
  tries = each(0..5)
  expect coordinator.answer(:seal_due(1, tries)) == [
    :send(:to_merger(0, :seal(1, none))),
    :set_timer(1s, :to_coordinator(:seal_due(1, tries + 1))),
  ]
}

test "four readers run for each worker, and the rest take turns, with any list that has arrived" {
  var coordinator = with_producers_done(Job { ..small_job, readers: 10, workers: 2 })
  for reader in 0..8 {
    expect coordinator.sends(:seal_due(reader, 5)) == [start_without_file(reader)]
  }

  for reader in [9, 8] { expect coordinator.sends(:seal_due(reader, 5)) == [] }
  expect coordinator.sends(:sealed(8, listing([[attempt(1)]]))) == []
  expect coordinator.sends(:total(3, 30)) == [start_without_file(9)]
  expect coordinator.sends(:total(3, 30)) == []
  expect coordinator.sends(:total(0, 12)) == [start(8, [[attempt(1)]])]
}

test "a reader is asked until it reports, and a repeated report doesn't end the job" {
  var coordinator = with_producers_done(Job { ..small_job, mergers: 0 })
  expect coordinator.sends(:total_overdue(1)) == [start_without_file(1)]
  for _ in 0..2 { _ = coordinator.answer(:total(1, 30)) }
  expect coordinator.answer(:total_overdue(1)) == []
  expect coordinator.totals() is none
  _ = coordinator.answer(:total(0, 12))
  expect coordinator.totals() == [12, 30]
}

test "if the job sweeps, each request for a seal has the accepted attempts" {
  var coordinator = with_producers_done(Job { ..small_job, sweep: true })
  expect coordinator.sends(:seal_due(1, each(0..5)))
    == [:to_merger(0, :seal(1, Frozen.of(Accepted { numbers: [0, 0] })))]
}

test "if the job sweeps, each merger is told the accepted attempts at last, and again if it asks" {
  var coordinator = Coordinator(Job { ..small_job, mergers: 2, sweep: true })
  expect coordinator.sends(:finished(attempt(0, 1))) is [:to_worker(_, _)]
  expect coordinator.answer(:ask_accepted(1)) == []

  accepted = Frozen.of(Accepted { numbers: [1, 0] })
  expect coordinator.sends(:finished(attempt(1)))[1..]
    == [:to_merger(0, :keep_only(accepted)), :to_merger(1, :keep_only(accepted))]
  expect coordinator.answer(:ask_accepted(1)) == [:send(:to_merger(1, :keep_only(accepted)))]
}
