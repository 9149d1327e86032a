// The coordinator runs the producers, then has each merged file sealed, and starts its reader.
import ./acceptance { Acceptance }
import ./blocks { Accepted, Attempt, Manifest, ReaderId }
import ./job { Job }
import ./protocol { Action, Outbox, ToCoordinator, added, merger_tries, retry_interval }

// At most this many producers, and later readers, run at once for each worker.
const tasks_per_worker = 4

// A first attempt gets this long before another is started beside it, a second twice that, and so
// on.
const attempt_timeout = 5s

type ReaderState = awaiting_seal | queued | running | done(minutes: Size)

spec fn total_of(state: ReaderState) -> Size? {
  if state is :done(minutes) { minutes } else { none }
}

spec fn have_same_totals(one: [ReaderState], other: [ReaderState]) -> Bool {
  one.size == other.size
    and every reader, state in one { total_of(state) == total_of(other[reader]) }
}

pub type Coordinator {
  job: Job,
  pub readonly acceptance: Acceptance,
  pub readonly attempts_started: Int = 0,
  manifests: Map<ReaderId, Frozen<Manifest>> = Map(),
  readers: List<ReaderState>,
  queued_readers: Deque<ReaderId> = Deque(),
  running_readers: Int = 0,
  finished_readers: Int = 0,
}
  claim @readers.size == @job.readers
  claim @finished_readers == @readers.count(state => state is :done(_))
  claim @running_readers == @readers.count(state => state is :running)
  claim every reader, state in @readers {
    @queued_readers.items().count_of(reader) == if state is :queued { 1 } else { 0 }
  }

  // An accepted attempt is never replaced.
  claim every method {
    @acceptance.numbers.size == (old @acceptance).numbers.size
      and every producer, number in (old @acceptance).numbers {
        number is none or @acceptance.numbers[producer] == number
      }
  }

  // So every reader is told the same attempts, whenever it starts.
  claim every method {
    if (old @acceptance).complete is some(accepted) { @acceptance.complete == accepted }
  }

pub fn Coordinator.new(job: Job) -> Coordinator {
  claim result.acceptance.numbers.size == job.producers
  claim result.acceptance.numbers.all(number => number is none)
  claim result.manifests.is_empty() and result.readers.all(state => state is :awaiting_seal)

  Coordinator {
    job,
    acceptance: Acceptance(job.producers),
    readers: List.filled(job.readers, ReaderState.awaiting_seal),
  }
}

// Each reader's minutes, or none until all of them have reported.
pub fn Coordinator.totals(self) -> List<Size>? {
  claim (result is not none) == @readers.all(state => state is :done(_))
  claim if result is some(totals) {
    totals.size == @job.readers
      and every reader, minutes in totals { @readers[reader] == :done(minutes) }
  }

  if @finished_readers < @job.readers { return none }
  @readers.filter_map(state => if state is :done(minutes) { minutes } else { none })
}

// A reader is started with the accepted attempts, and with its own file's list of contents if that
// has arrived. A merger is told those same attempts, and only if the job sweeps.
spec fn Coordinator.may_take(self, action: Action) -> Bool {
  match action {
    :send(:to_reader(reader, :start(accepted, manifest))) =>
      @acceptance.complete == accepted and manifest == @manifests.get(reader)
    :send(:to_worker(worker, :run(attempt) | :acknowledged(attempt))) =>
      worker == @job.worker_of(attempt)
    :send(:to_merger(merger, :seal(reader, to_keep))) => @job.merger_of(reader) == merger
      and to_keep == if @job.sweep { @acceptance.complete } else { none }
    :send(:to_merger(_, :keep_only(accepted))) => @job.sweep and @acceptance.complete == accepted
    :set_timer(_, :to_coordinator(:attempt_overdue(_) | :seal_due(_, _) | :total_overdue(_))) =>
      true
    else => false
  }
}

spec fn Coordinator.may_add(self, before: [Action], after: [Action]) -> Bool {
  before.is_prefix_of(after) and every action in added(before, after) { @may_take(action) }
}

spec fn starts(actions: [Action], reader: Int) -> Bool {
  actions.any(action => action is :send(:to_reader(started, :start(_, _))) and started == reader)
}

pub fn Coordinator.receive(edit self, message: ToCoordinator, edit outbox: Outbox) {
  claim @may_add(old outbox, outbox)

  // A reader is sent its start when its turn comes, and again whenever its total is overdue.
  claim every reader, state in @readers {
    if state is :running
        and ((old @readers)[reader] is not :running or message == :total_overdue(reader)) {
      starts(added(old outbox, outbox), reader)
    }
  }

  // A list of contents is kept under the reader that it was announced for.
  claim every reader: ReaderId {
    @manifests.get(reader)
      == if message is :sealed(announced, manifest) and announced == reader {
        some(manifest)
      } else {
        (old @manifests).get(reader)
      }
  }

  // A reader's total is the first that it reports once it's running.
  claim every reader in 0..@job.readers {
    total_of(@readers[reader])
      == if message is :total(sender, minutes)
          and sender == reader
          and (old @readers)[reader] is :running {
            some(minutes)
          } else {
            total_of((old @readers)[reader])
          }
  }

  // A producer's accepted attempt is the first that's reported.
  claim @acceptance.numbers
    == if message is :finished(attempt) and (old @acceptance).numbers[attempt.producer] is none {
      (old @acceptance).numbers.with_item_at(attempt.producer, attempt.number)
    } else {
      (old @acceptance).numbers
    }

  match message {
    :begin => for producer in 0..min(@job.producers, @task_slots()) {
      invariant @may_add(old outbox, outbox)

      @start_attempt(Attempt { producer, number: 0 }, edit outbox)
    }
    :attempt_overdue(attempt) => if @acceptance.numbers[attempt.producer] is none {
      @start_attempt(Attempt { ..attempt, number: attempt.number + 1 }, edit outbox)
    }
    :finished(attempt) => @consider(attempt, edit outbox)
    :seal_due(reader, tries) => @request_seal(reader, tries, edit outbox)
    :sealed(reader, manifest) => {
      @manifests[reader] = manifest
      if @acceptance.complete is not none { @queue_reader(reader) }
    }
    :ask_accepted(merger) => @send_sweep(merger, edit outbox)
    :total_overdue(reader) => if @readers[reader] is :running { @send_start(reader, edit outbox) }
    :total(reader, minutes) => if @readers[reader] is :running {
      @readers[reader] = :done(minutes)
      @running_readers -= 1
      @finished_readers += 1
    }
  }

  @start_readers(edit outbox)
}

fn Coordinator.task_slots(self) -> Int { @job.workers * tasks_per_worker }

// Returns none unless the job sweeps, and every producer has an accepted attempt.
fn Coordinator.attempts_to_keep(self) -> Frozen<Accepted>? {
  if @job.sweep { @acceptance.complete } else { none }
}

fn Coordinator.start_attempt(edit self, attempt: Attempt, edit outbox: Outbox) {
  @attempts_started += 1
  timeout = attempt_timeout * (attempt.number + 1)
  outbox.push(:send(:to_worker(@job.worker_of(attempt), :run(attempt))))
  outbox.push(:set_timer(timeout, :to_coordinator(:attempt_overdue(attempt))))
}

fn Coordinator.consider(edit self, attempt: Attempt, edit outbox: Outbox) {
  outbox.push(:send(:to_worker(@job.worker_of(attempt), :acknowledged(attempt))))
  if not @acceptance.offer(attempt) { return }

  successor = attempt.producer + @task_slots()
  if successor < @job.producers {
    @start_attempt(Attempt { producer: successor, number: 0 }, edit outbox)
  }

  if @acceptance.complete is none { return }

  @send_sweeps(edit outbox)
  @schedule_seals(edit outbox)
}

// A file may fill up and seal itself before any request for a seal.
fn Coordinator.send_sweeps(self, edit outbox: Outbox) {
  claim @may_add(old outbox, outbox)

  for merger in 0..@job.mergers {
    invariant @may_add(old outbox, outbox)

    @send_sweep(merger, edit outbox)
  }
}

fn Coordinator.send_sweep(self, merger: Size, edit outbox: Outbox) {
  accepted = @attempts_to_keep() else return
  outbox.push(:send(:to_merger(merger, :keep_only(accepted))))
}

// A file that filled up has sealed itself. The others wait a little for pushes that are on their
// way.
fn Coordinator.schedule_seals(edit self, edit outbox: Outbox) {
  claim @may_add(old outbox, outbox)
  claim have_same_totals(old @readers, @readers)
  claim every reader, state in @readers { state == (old @readers)[reader] or state is :queued }

  for reader in 0..@job.readers {
    invariant @may_add(old outbox, outbox)

    if @manifests.has(reader) or @job.merger_of(reader) is none {
      @queue_reader(reader)
    } else {
      outbox.push(:set_timer(@job.seal_wait, :to_coordinator(:seal_due(reader, 0))))
    }
  }
}

fn Coordinator.request_seal(edit self, reader: ReaderId, tries: Int, edit outbox: Outbox) {
  if @readers[reader] is not :awaiting_seal { return }

  if tries < merger_tries and @job.merger_of(reader) is some(merger) {
    outbox.push(:send(:to_merger(merger, :seal(reader, @attempts_to_keep()))))
    outbox.push(:set_timer(retry_interval, :to_coordinator(:seal_due(reader, tries + 1))))
  } else {
    @queue_reader(reader)
  }
}

fn Coordinator.queue_reader(edit self, reader: ReaderId) {
  if @readers[reader] is not :awaiting_seal { return }

  @readers[reader] = :queued
  @queued_readers.push_back(reader)
}

fn Coordinator.start_readers(edit self, edit outbox: Outbox) {
  claim @may_add(old outbox, outbox)
  claim have_same_totals(old @readers, @readers)
  claim every reader, state in @readers {
    state == (old @readers)[reader] or starts(added(old outbox, outbox), reader)
  }

  while @running_readers < @task_slots() {
    invariant every reader, state in @readers {
      state == (old @readers)[reader] or starts(added(old outbox, outbox), reader)
    }

    invariant @may_add(old outbox, outbox)
    invariant have_same_totals(old @readers, @readers)

    reader = @queued_readers.pop_front() else return
    @readers[reader] = :running
    @running_readers += 1
    @send_start(reader, edit outbox)
  }
}

fn Coordinator.send_start(self, reader: ReaderId, edit outbox: Outbox) {
  accepted =
    @acceptance.complete else panic("readers are queued after the last attempt is accepted")
  outbox.push(:send(:to_reader(reader, :start(accepted, @manifests.get(reader)))))
  outbox.push(:set_timer(retry_interval, :to_coordinator(:total_overdue(reader))))
}
