// A worker runs producers' attempts, pushes their blocks to the mergers, and keeps the originals
// for readers to fetch.
import ./blocks { Attempt, Block, ReaderId }
import ./job { Job }
import ./protocol { Message, Outbox, Read, ToWorker, retry_interval }
import ./workload { Workload }

pub type Worker {
  id: Size,
  job: Job,
  workload: Workload,
  started: Set<Attempt> = Set(),
  outputs: Map<Attempt, List<Size>> = Map(),  // each reader's minutes
  unacknowledged: Set<Attempt> = Set(),
}

pub fn Worker.new(id: Size, job: Job, workload: Workload) -> Worker { Worker { id, job, workload } }

pub fn Worker.receive(edit self, message: ToWorker, edit outbox: Outbox) {
  match message {
    :run(attempt) => @start(attempt, edit outbox)
    :computed(attempt) => @publish(attempt, edit outbox)
    :output_stored(attempt) => {
      @unacknowledged.add(attempt)
      @report(attempt, edit outbox)
    }
    :report_due(attempt) => @report(attempt, edit outbox)
    :acknowledged(attempt) => _ = @unacknowledged.swap_remove(attempt)
    :fetch_original(attempt, reader) => @serve(attempt, reader, edit outbox)
  }
}

fn Worker.start(edit self, attempt: Attempt, edit outbox: Outbox) {
  if @started.has(attempt) { return }

  @started.add(attempt)
  duration = @workload.fate(attempt, @job.readers).duration
  outbox.push(:set_timer(duration, @to_self(:computed(attempt))))
}

// Pushes go out before the attempt is accepted, and are never retried, since a reader can always
// fetch the original. An attempt that dies partway leaves its pushes behind, and nothing else.
fn Worker.publish(edit self, attempt: Attempt, edit outbox: Outbox) {
  output = List.filled_by(@job.readers, reader => @workload.minutes(attempt, reader))
  dies_after = @workload.fate(attempt, @job.readers).dies_after
  for reader, minutes in output.first_items(dies_after else output.size) {
    if @job.merger_of(reader) is some(merger) {
      outbox.push(:send(:to_merger(merger, :push(Block { attempt, reader, minutes }))))
    }
  }

  if dies_after is none {
    outbox.push(:write(output.size, @to_self(:output_stored(attempt))))
    @outputs[attempt] = output
  }
}

fn Worker.report(self, attempt: Attempt, edit outbox: Outbox) {
  if not @unacknowledged.has(attempt) { return }

  outbox.push(:send(:to_coordinator(:finished(attempt))))
  outbox.push(:set_timer(retry_interval, @to_self(:report_due(attempt))))
}

fn Worker.serve(self, attempt: Attempt, reader: ReaderId, edit outbox: Outbox) {
  output = @outputs.get(attempt) else panic("readers only fetch attempts that were reported")
  reply: Message = :to_reader(reader, :original(Block { attempt, reader, minutes: output[reader] }))
  outbox.push(:read(Read { reader, fetch: :original(attempt.producer), blocks: 1 }, reply))
}

fn Worker.to_self(self, message: ToWorker) -> Message { :to_worker(@id, message) }
