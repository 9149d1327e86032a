// Runs a job with --sweep and without, and checks that the sweep doesn't disturb the merging. It
// looks inside the mergers to see whether each push is taken.
import ../blocks { ReaderId }
import ../crashes { Crashes }
import ../job { Job }
import ../network { NetworkFaults }
import ../simulation { Event, Outcome, Scenario, run_and_inspect }
import ../workload { Workload }
import ./scenarios { DrawnJob, small_job, with_sweep }

type Deed =
  // One copy of a push arrives or is lost. `is_taken` is none once its merger has crashed after the
  // first reader started.
  | push(Event, is_taken: Bool?)
  | disk_or_crash(Event)
  | seal_begun(ReaderId)

data Entry { at: Duration, deed: Deed, is_after_start: Bool }

// Every push of a run, and until its first reader starts, every write, seal and crash too.
data MergingLog { entries: List<Entry>, outcome: Outcome }

fn log_merging(scenario: Scenario) -> MergingLog {
  var entries = List<Entry>(), is_after_start = false, excused = Set<Size>(), taken_before = 0
  outcome = run_and_inspect(scenario, (step, mergers, _) => {
    event = step.event
    if event is :arrival(_, :to_reader(_, _)) { is_after_start = true }
    if event is :crash(merger) and is_after_start { excused.add(merger) }

    var deeds = List<Deed>()
    taken = mergers.sum(merger => merger.pushes.merged)
    if event is :arrival(_, message) | :loss(_, message) | :miss(_, message)
        and message is :to_merger(merger, :push(_)) {
      deeds.push(:push(event, if excused.has(merger) { none } else { taken > taken_before }))
    }

    if not is_after_start {
      if event is :disk_done(_, _) | :crash(_) { deeds.push(:disk_or_crash(event)) }
      for action in step.actions {
        if action.seal_begun() is some(reader) { deeds.push(:seal_begun(reader)) }
      }
    }

    for deed in deeds { entries.push(Entry { at: step.at, deed, is_after_start }) }
    taken_before = taken
  })

  MergingLog { entries, outcome }
}

// Returns the pushes that were compared after the first reader started.
fn check_twins(scenario: Scenario) -> List<Entry> {
  plain = log_merging(with_sweep(scenario, false))
  swept = log_merging(with_sweep(scenario, true))
  expect swept.outcome.accepted == plain.outcome.accepted
  expect swept.outcome.totals == plain.outcome.totals

  end = min(plain.outcome.elapsed, swept.outcome.elapsed)
  compared = plain.entries_before(end)
  expect swept.entries_before(end) == compared
  compared.filter(entry => entry.is_after_start)
}

fn MergingLog.entries_before(self, end: Duration) -> List<Entry> {
  @entries.filter(entry => entry.at < end or not entry.is_after_start)
}

test "a sweep changes no push, no total, and no write or crash before the readers start" (
  drawn: DrawnJob,
) {
  _ = check_twins(drawn.scenario())
}

// Generated scenarios seldom have a push that races a repeated request for a seal, while other
// files are being read. These have many, and some crashes of the other files' mergers.
test "a sweep changes no push's time or fate on busy jobs, where readers start before it arrives" {
  per_hour = each(0.0, 600.0)
  var compared = List<Entry>()
  for seed in 0..30 {
    compared.append(check_twins(Scenario {
      job: Job { ..small_job, producers: 8, readers: 48, mergers: 3, chunk_size: 2, seal_wait: 0s },
      workload: Workload { seed, stragglers: 30.0, task_failures: 20.0 },
      faults: NetworkFaults { loss: 20.0, duplicates: 20.0, late: 40.0 },
      crashes: Crashes { per_hour, downtime: 10ms },
    }))
  }

  for is_taken in [false, true] {
    expect compared.count(entry => entry.deed is :push(_, taken) and taken == is_taken) > 50
  }
}
