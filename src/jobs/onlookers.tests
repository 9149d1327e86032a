// These checkers watch a whole job from outside. They see its events and its outcome, and never a
// node's state.
import ../blocks { Attempt, Manifest, ReaderId }
import ../job { Job }
import ../protocol { Message }
import ../reader { PickupCounts }
import ../simulation { Event, Outcome, Scenario, run }

// What an onlooker has seen, in messages that arrived or were lost.
pub data Witness {
  // by producer, the attempt that the coordinator heard first
  first_finished: Map<Size, Size> = Map(),
  manifests: Map<ReaderId, Manifest> = Map(),
  // those whose seal, or one of whose chunks, took five requests
  out_of_tries: Set<ReaderId> = Set(),
}

pub fn Witness.see(edit self, event: Event) {
  if event is :arrival(_, :to_coordinator(:finished(attempt))) {
    _ = @first_finished.get_or_insert(attempt.producer, attempt.number)
  }

  if event is :timer(
    :to_coordinator(:seal_due(reader, 5)) | :to_reader(reader, :fetch_overdue(:chunk(_), 5))
  ) {
    @out_of_tries.add(reader)
  }

  if event is :arrival(_, message) | :loss(_, message) | :miss(_, message) { @check(message) }
}

pub fn Witness.is_accepted(self, attempt: Attempt) -> Bool {
  @first_finished.get(attempt.producer) == attempt.number
}

fn Witness.check(edit self, message: Message) {
  match message {
    // A sealed file never changes.
    :to_coordinator(:sealed(reader, manifest)) => {
      listed = Manifest { chunks: manifest.chunks, swept_out: manifest.swept_out }
      expect @manifests.get_or_insert(reader, listed) == listed
    }

    // Its list of contents is exact.
    :to_reader(reader, :chunk(index, blocks)) => {
      expect blocks.map(block => block.attempt) == @manifests[reader].chunks[index]
      expect blocks.all(block => block.reader == reader)
    }

    // A reader is given the accepted attempts, and its own list of contents or none.
    :to_reader(reader, :start(accepted, manifest)) => {
      expect accepted.numbers.size == @first_finished.size
      for producer, number in accepted.numbers { expect @first_finished[producer] == number }
      if manifest is some(listed) { expect listed.chunks == @manifests[reader].chunks }
    }

    // Nothing from a superseded attempt is ever fetched.
    :to_merger(_, :fetch_chunk(reader, index)) => {
      expect @manifests[reader].chunks[index].all(attempt => @is_accepted(attempt))
    }
    :to_worker(_, :fetch_original(attempt, _)) => expect @is_accepted(attempt)
    else => {}
  }
}

// A reader uses all that's usable in its file, unless the report says that the file was given up
// on.
fn Witness.check_pickup(self, job: Job, reader: ReaderId, pickup: PickupCounts) {
  if pickup.gave_up_on_merger {
    expect @out_of_tries.has(reader)
  } else if job.mergers > 0 {
    expect @manifests.has(reader)
    chunks = @manifests[reader].chunks
    usable = chunks.filter(chunk => chunk.all(attempt => @is_accepted(attempt)))
    expect pickup.chunks_planned == usable.size
    expect pickup.chunks_bypassed == chunks.size - usable.size
    expect pickup.blocks_from_chunks == usable.sum(chunk => chunk.size)
  }
}

// What an onlooker has seen of the mergers' crashes.
type Downtimes { scenario: Scenario, down_since: Map<Size, Duration> = Map(), count: Int = 0 }

fn Downtimes.restart_time(self, merger: Size, crashed: Duration) -> Duration {
  scripted =
    @scenario.workload.script.outages.get(merger) else return crashed + @scenario.crashes.downtime
  scripted.get(crashed) else panic("a merger has only its scripted crashes")
}

fn Downtimes.see(edit self, now: Duration, event: Event) {
  for merger, since in @down_since { expect since <= now <= @restart_time(merger, since) }
  match event {
    :crash(merger) => {
      expect not @down_since.has(merger)
      @down_since[merger] = now
      @count += 1
    }
    :restart(merger) =>
      expect @down_since.swap_remove(merger) is some(since) and now == @restart_time(merger, since)
    :arrival(_, :to_merger(merger, _)) => expect not @down_since.has(merger)
    :miss(_, message) => expect message is :to_merger(merger, _) and @down_since.has(merger)
    else => {}
  }
}

// An onlooker's own count of what the report counts.
type Census { losses: Int = 0, pushes_received: Int = 0, announced: Set<ReaderId> = Set() }

fn Census.see(edit self, event: Event) {
  if event is :loss(_, _) | :miss(_, _) { @losses += 1 }
  if event is :arrival(_, :to_merger(_, :push(_))) { @pushes_received += 1 }
  if event is :arrival(_, message) | :loss(_, message)
      and message is :to_coordinator(:sealed(reader, _)) {
    @announced.add(reader)
  }
}

fn Census.check(self, outcome: Outcome) {
  expect outcome.traffic.lost == @losses
  expect outcome.pushes.sum(
    pushes => pushes.merged + pushes.repeated + pushes.too_late + pushes.lost_in_crash
  ) == @pushes_received

  // An announcement may still be on its way when the job ends.
  expect @announced.size <= outcome.sealed_files <= outcome.totals.size
}

// Runs the job, and checks its rules along the way and at the end.
pub fn run_checked(scenario: Scenario) -> Outcome {
  var witness = Witness {}, downtimes = Downtimes { scenario }
  var census = Census {}
  outcome = run(scenario, (now, sight) => {
    :event(event) = sight else return
    witness.see(event)
    downtimes.see(now, event)
    census.see(event)
  })

  census.check(outcome)
  expect outcome.merger_crashes == downtimes.count

  var totals = List.filled(scenario.job.readers, 0)
  expect witness.first_finished.size == scenario.job.producers
  for producer, number in witness.first_finished {
    for reader, edit total in totals {
      total += scenario.workload.minutes(Attempt { producer, number }, reader)
    }
  }

  expect outcome.totals.map(total => Int(total)) == totals
  for reader, pickup in outcome.pickups {
    witness.check_pickup(scenario.job, reader, pickup)
    expect pickup.blocks_from_chunks + pickup.blocks_from_originals == scenario.job.producers
  }

  outcome
}
