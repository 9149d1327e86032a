// A job has the same answer with its mergers as without them.
import ../blocks { Accepted, Attempt }
import ../job { Job }
import ../script { Script }
import ../simulation { Scenario, run }
import ../workload { Workload }
import ./scenarios { DrawnJob, small_job }

// The scenario's job with no mergers, and with nothing else that concerns only them.
fn Scenario.without_merging(self) -> Scenario {
  var script = Script()
  for attempt, minutes in @workload.script.minutes { script.add(:minutes(attempt, minutes)) }
  for attempt, duration in @workload.script.durations { script.add(:takes(attempt, duration)) }
  for attempt, after in @workload.script.deaths { script.add(:dies(attempt, after)) }
  Scenario {
    job: Job { ..@job, mergers: 0, chunk_size: 1, seal_wait: 0s, sweep: false },
    workload: Workload { ..@workload, script: Frozen.of(script) },
    faults: @faults,
  }
}

// Returns the attempts that both runs accept.
fn check_one_answer(scenario: Scenario) -> Accepted {
  merged = run(scenario, (_, _) => {})
  unmerged = run(scenario.without_merging(), (_, _) => {})
  expect merged.accepted == unmerged.accepted and merged.totals == unmerged.totals
  expect merged.attempts == unmerged.attempts
  merged.accepted
}

test "merging changes no accepted attempt and no total, under any script and any faults" (
  drawn: DrawnJob,
) {
  _ = check_one_answer(drawn.scenario())
}

test "merging changes no accepted attempt when each producer has two that finish together" {
  job = Job { ..small_job, producers: 100, workers: 100, sweep: each(false, true) }
  var script = Script()
  for producer in 0..job.producers {
    script.add(:takes(Attempt { producer, number: 0 }, 6s))
    script.add(:takes(Attempt { producer, number: 1 }, 1s))
  }

  workload = Workload { seed: each(0..10), script: Frozen.of(script) }
  accepted = check_one_answer(Scenario { job, workload })
  expect accepted.numbers.has(0) and accepted.numbers.has(1)
}
