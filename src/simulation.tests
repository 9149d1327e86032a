// These tests watch a whole job's messages from outside, and check each rule in NOTES.md.
import ./blocks { Attempt, Manifest, ReaderId }

const small_job = Job {
  producers: 20,
  readers: 3,
  workers: 2,
  mergers: 2,
  chunk_size: 4,
  seal_wait: 1s,
}

// What an onlooker has seen, in messages that arrived or were lost.
type Witness {
  // by producer, the attempt that the coordinator heard first
  first_finished: Map<Size, Size> = Map(),
  manifests: Map<ReaderId, Manifest> = Map(),
}

fn Witness.see(edit self, event: Event) {
  if event is :arrival(_, :to_coordinator(:finished(attempt))) {
    _ = @first_finished.get_or_insert(attempt.producer, attempt.number)
  }

  if event is :arrival(_, message) | :loss(_, message) { @check(message) }
}

fn Witness.is_accepted(self, attempt: Attempt) -> Bool {
  @first_finished.get(attempt.producer) == attempt.number
}

fn Witness.check(edit self, message: Message) {
  match message {
    // A sealed file never changes.
    :to_coordinator(:sealed(reader, manifest)) => {
      listed = Manifest { chunks: manifest.chunks }
      expect @manifests.get_or_insert(reader, listed) == listed
    }

    // Its list of contents is exact.
    :to_reader(reader, :chunk(index, blocks)) => {
      expect blocks.map(block => block.attempt) == @manifests[reader].chunks[index]
      expect blocks.all(block => block.reader == reader)
    }

    // Nothing from a superseded attempt is ever fetched.
    :to_merger(_, :fetch_chunk(reader, index)) => {
      expect @manifests[reader].chunks[index].all(attempt => @is_accepted(attempt))
    }
    :to_worker(_, :fetch_original(attempt, _)) => expect @is_accepted(attempt)
    else => {}
  }
}

fn run_checked(scenario: Scenario) -> Outcome {
  var witness = Witness {}
  outcome = run(scenario, (_, event) => witness.see(event))

  var totals = List.filled(scenario.job.readers, 0)
  expect witness.first_finished.size == scenario.job.producers
  for producer, number in witness.first_finished {
    for reader, edit total in totals {
      total += scenario.workload.minutes(Attempt { producer, number }, reader)
    }
  }

  expect outcome.totals.map(total => Int(total)) == totals
  for pickup in outcome.pickups {
    expect pickup.blocks_from_chunks + pickup.blocks_from_originals == scenario.job.producers
  }

  outcome
}

test "with no faults, each chunk takes one read, and no original is fetched" (seed: Int) {
  outcome = run_checked(Scenario { job: small_job, workload: Workload { seed } })
  expect outcome.attempts == 20 and outcome.sealed_files == 3
  expect outcome.disks.reads == 3 * 5
  expect outcome.disks.writes == 20 + 3 * (5 + 1)
  expect outcome.pickups.all(pickup => pickup.blocks_from_originals == 0)
}

test "with no mergers, each block takes one read" (seed: Int) {
  outcome =
    run_checked(Scenario { job: Job { ..small_job, mergers: 0 }, workload: Workload { seed } })
  expect outcome.disks.reads == 20 * 3 and outcome.disks.writes == 20
}

test "attempts that die leave chunks that are bypassed" {
  outcome =
    run_checked(Scenario { job: small_job, workload: Workload { seed: 1, task_failures: 20.0 } })
  expect outcome.attempts > 20
  expect outcome.pickups.sum(pickup => pickup.chunks_bypassed) > 0
  expect outcome.pickups.sum(pickup => pickup.blocks_from_chunks) > 0
}

type Few = Int where 1 <= it <= 4
type FewOrNone = Int where 0 <= it <= 3
type Producers = Int where 1 <= it <= 30

table Often  | percent: F64 {
  not_at_all | 0.0
  seldom     | 5.0
  usually    | 60.0
}

data Shape {
  producers: Producers,
  readers: Few,
  workers: Few,
  mergers: FewOrNone,
  chunk_size: Few,
  seal_wait_seconds: FewOrNone,
}

data Trouble {
  stragglers: Often,
  task_failures: Often,
  loss: Often,
  duplicates: Often,
  late: Often,
}

fn scenario_of(seed: Int, shape: Shape, trouble: Trouble) -> Scenario {
  Scenario {
    job: Job {
      producers: shape.producers,
      readers: shape.readers,
      workers: shape.workers,
      mergers: shape.mergers,
      chunk_size: shape.chunk_size,
      seal_wait: 1s * shape.seal_wait_seconds,
    },
    workload: Workload {
      seed,
      stragglers: trouble.stragglers.percent,
      task_failures: trouble.task_failures.percent,
    },
    faults: NetworkFaults {
      loss: trouble.loss.percent,
      duplicates: trouble.duplicates.percent,
      late: trouble.late.percent,
    },
  }
}

test "every rule holds under any mix of faults, and a seed repeats its run" (
  seed: Int,
  shape: Shape,
  trouble: Trouble,
) {
  scenario = scenario_of(seed, shape, trouble)
  expect run_checked(scenario) == run(scenario, (_, _) => {})
}
