// A worker runs producers' attempts, pushes their blocks to the mergers, and keeps the originals
// for readers to fetch.
import ./blocks { Attempt, Block, ReaderId }
import ./job { Job }
import ./protocol { Action, Message, Outbox, Read, ToWorker, added, retry_interval }
import ./workload { Workload }

pub type Worker {
  id: Size,
  job: Job,
  workload: Workload,
  started: Set<Attempt> = Set(),
  outputs: Map<Attempt, List<Size>> = Map(),  // each reader's minutes
  unacknowledged: Set<Attempt> = Set(),
}
  claim every attempt, output in @outputs {
    every reader, minutes in output { is_from_log(Block { attempt, reader, minutes }, @workload) }
  }

  claim every method { identical(@workload, old @workload) }

  // Originals are never discarded, since a reader may fall back on them at any time.
  claim every method {
    every attempt, _ in old @outputs { @outputs.has(attempt) }
  }

  claim every _, output in @outputs { output.size == @job.readers }

pub fn Worker.new(id: Size, job: Job, workload: Workload) -> Worker {
  claim identical(result.workload, workload)

  Worker { id, job, workload }
}

pub fn Worker.receive(edit self, message: ToWorker, edit outbox: Outbox) {
  claim @may_add(old outbox, outbox)

  // A request for an original is answered, with that very block.
  claim if message is :fetch_original(attempt, reader) {
    added(old outbox, outbox) is [:read(_, :to_reader(_, :original(block)))]
      and block.attempt == attempt
      and block.reader == reader
  }

  match message {
    :run(attempt) => @start(attempt, edit outbox)
    :computed(attempt) => @publish(attempt, edit outbox)
    :output_stored(attempt) => {
      @unacknowledged.add(attempt)
      @report(attempt, edit outbox)
    }
    :report_due(attempt) => @report(attempt, edit outbox)
    :acknowledged(attempt) => _ = @unacknowledged.swap_remove(attempt)
    :fetch_original(attempt, reader) => @serve(attempt, reader, edit outbox)
  }
}

fn Worker.start(edit self, attempt: Attempt, edit outbox: Outbox) {
  if @started.has(attempt) { return }

  @started.add(attempt)
  duration = @workload.fate(attempt, @job.readers).duration
  outbox.push(:set_timer(duration, @to_self(:computed(attempt))))
}

// Pushes go out before the attempt is accepted, and are never retried, since a reader can always
// fetch the original. An attempt that dies partway leaves its pushes behind, and nothing else.
fn Worker.publish(edit self, attempt: Attempt, edit outbox: Outbox) {
  claim @may_add(old outbox, outbox)

  output = List.filled_by(@job.readers, reader => @workload.minutes(attempt, reader))
  dies_after = @workload.fate(attempt, @job.readers).dies_after
  for reader, minutes in output.first_items(dies_after else output.size) {
    invariant @may_add(old outbox, outbox)

    if @job.merger_of(reader) is some(merger) {
      outbox.push(:send(:to_merger(merger, :push(Block { attempt, reader, minutes }))))
    }
  }

  if dies_after is none {
    outbox.push(:write(output.size, @to_self(:output_stored(attempt))))
    @outputs[attempt] = output
  }
}

fn Worker.report(self, attempt: Attempt, edit outbox: Outbox) {
  if not @unacknowledged.has(attempt) { return }

  outbox.push(:send(:to_coordinator(:finished(attempt))))
  outbox.push(:set_timer(retry_interval, @to_self(:report_due(attempt))))
}

fn Worker.serve(self, attempt: Attempt, reader: ReaderId, edit outbox: Outbox) {
  output = @outputs.get(attempt) else panic("readers only fetch attempts that were reported")
  reply: Message = :to_reader(reader, :original(Block { attempt, reader, minutes: output[reader] }))
  outbox.push(:read(Read { reader, fetch: :original(attempt.producer), blocks: 1 }, reply))
}

fn Worker.to_self(self, message: ToWorker) -> Message { :to_worker(@id, message) }

// The rest of this file defines the terms that the claims use.

spec fn is_from_log(block: Block, workload: Workload) -> Bool {
  block.minutes == workload.minutes(block.attempt, block.reader)
}

// A block has the same minutes whether it's pushed or fetched, and goes toward its own reader.
spec fn Worker.may_take(self, action: Action) -> Bool {
  match action {
    :send(:to_merger(merger, :push(block))) =>
      is_from_log(block, @workload) and @job.merger_of(block.reader) == merger
    :read(_, :to_reader(reader, :original(block))) =>
      is_from_log(block, @workload) and block.reader == reader
    :send(:to_coordinator(:finished(attempt))) => @unacknowledged.has(attempt)
    :set_timer(_, :to_worker(id, :computed(_) | :report_due(_))) => id == @id
    :write(_, :to_worker(id, :output_stored(attempt))) => id == @id and @outputs.has(attempt)
    else => false
  }
}

spec fn Worker.may_add(self, before: [Action], after: [Action]) -> Bool {
  before.is_prefix_of(after) and every action in added(before, after) { @may_take(action) }
}
