// The cluster's clock, agenda and crashes. The tests of whole jobs' rules are in jobs/.
import ./blocks { Attempt, ReaderId }
import ./jobs/onlookers { run_checked }
import ./jobs/scenarios { small_job }
import ./merged_file { Phase }

// An event, and what its node did in answer.
pub data Step { at: Duration, event: Event, actions: Outbox }

fn Cluster.step(edit self) -> Step {
  event = @advance()
  actions = @handle(event)
  Step { at: @now, event, actions }
}

// Like `run`, for a test that also looks inside the mergers and the readers after each step.
pub fn run_and_inspect(scenario: Scenario, inspect: fn(Step, [Merger], [Reader])) -> Outcome {
  var cluster = Cluster.start(scenario)
  loop {
    if cluster.coordinator.totals() is some(totals) { return cluster.outcome(totals) }

    step = cluster.step()
    inspect(step, cluster.mergers, cluster.readers)
  }
}

fn idle_cluster(faults: NetworkFaults = NetworkFaults {}) -> Cluster {
  Cluster(Scenario { job: small_job, workload: Workload { seed: 1 }, faults })
}

fn reminder(reader: ReaderId) -> Message { :to_coordinator(:total_overdue(reader)) }

test "each merger goes on crashing, at the same rate, for as long as the job lasts" {
  crashes = Crashes { per_hour: 360_000.0, downtime: 30ms }
  var counts = List.filled(small_job.mergers, 0)
  outcome = run(
    Scenario { job: small_job, workload: Workload { seed: each(0..4) }, crashes },
    (_, sight) => {
      if sight is :event(:crash(merger)) { counts[merger] += 1 }
    },
  )

  // It's up for 11 ms on average, and then down for 30.
  expected = outcome.elapsed / 41ms
  expect expected > 200
  for count in counts { expect (count - expected).abs() < expected / 10 }
}

test "a wait that ends just before the clock does changes nothing but the job's time" {
  faults = NetworkFaults { loss: 20.0 }
  usual = Scenario {
    job: Job { ..small_job, seal_wait: 1h },
    workload: Workload { seed: 1 },
    faults,
  }

  outcome = run_checked(usual)
  extra = end_of_time - 1us - outcome.elapsed
  expect run_checked(Scenario { ..usual, job: Job { ..small_job, seal_wait: 1h + extra } })
    == Outcome { ..outcome, elapsed: end_of_time - 1us }
}

test "a job isn't stopped by a seal or a restart that would come after the clock's end" {
  workload = Workload { seed: 1 }
  patient = Scenario { job: Job { ..small_job, seal_wait: end_of_time }, workload }
  dead = Scenario {
    job: small_job,
    workload,
    crashes: Crashes { per_hour: 1e9, downtime: end_of_time },
  }

  for scenario in [patient, dead] { expect run_checked(scenario).elapsed < 1m }
}

test "another seed crashes the mergers at other times" {
  crashes = Crashes { per_hour: 60.0 }
  times = [1, 2].map(seed => {
    var cluster = Cluster(Scenario { job: small_job, workload: Workload { seed }, crashes })
    cluster.schedule_outages(0, :started)
    expect cluster.advance() == :crash(0)
    cluster.now
  })

  expect times[0] != times[1]
}

test "timers go off on time, and those that tie go in the order that they were set" {
  var cluster = idle_cluster()
  for reader, delay in [24h, 1s, 1s, 1s] {
    cluster.perform(:coordinator, :set_timer(delay, reminder(reader)))
  }

  for (reader, due) in [(1, 1s), (2, 1s), (3, 1s), (0, 24h)] {
    expect cluster.advance() == :timer(reminder(reader))
    expect cluster.now == due
  }
}

test "a merger's scripted crashes and restarts come before anything else that's due then" {
  var script = Script()
  for start in [1s, 3s] { script.add(:crash(0, start, 1s)) }
  var cluster =
    Cluster(Scenario { job: small_job, workload: Workload { seed: 1, script: Frozen.of(script) } })
  cluster.schedule_outages(0, :started)
  for delay in [1s, 2s, 3s, 4s] {
    cluster.perform(:coordinator, :set_timer(delay, reminder(0)))
  }

  for event in [Event.crash(0), :restart(0), :crash(0), :restart(0)] {
    expect cluster.step().event == event
    expect cluster.step().event == :timer(reminder(0))
  }
}

test "a message that the network loses is seen as a loss" {
  var cluster = idle_cluster(NetworkFaults { loss: 99.999 })
  total: Message = :to_coordinator(:total(0, 5))
  cluster.perform(:reader(0), :send(total))
  expect cluster.advance() == :loss(:reader(0), total)
  expect cluster.agenda.size == 0
}

test "the end of a write from before a crash doesn't finish a later one" {
  var cluster = idle_cluster()
  _ = cluster.deliver(:to_merger(0, :seal(0, none)))
  _ = cluster.handle(:crash(0))
  expect cluster.step().event == :restart(0)
  _ = cluster.deliver(:to_merger(0, :seal(0, none)))
  for phase in [Phase.sealing, :sealed] {
    _ = cluster.step()
    expect cluster.mergers[0].files[0].phase == phase
  }
}

test "a watcher sees a file begin to seal when it fills, and again when it's asked after a crash" {
  var script = Script()
  script.add(:takes(Attempt { producer: 0, number: 0 }, 1s))
  script.add(:crash(0, 1_007ms, 0s))
  scenario = Scenario {
    job: Job { ..small_job, producers: 1, readers: 1 },
    workload: Workload { seed: 1, script: Frozen.of(script) },
    faults: NetworkFaults { duplicates: 100.0 },
  }

  var latest: Event? = none, triggers = List<Message>()
  _ = run(scenario, (_, sight) => match sight {
    :event(event) => latest = event
    :answer(actions) => for action in actions {
      if action.seal_begun() == 0 and latest is some(:arrival(_, message)) {
        triggers.push(message)
      }
    }
  })

  expect triggers is [:to_merger(0, :push(_)), :to_merger(0, :seal(0, none))]
}
