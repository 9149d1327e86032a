// How the options become a scenario, and the check of a run's totals against the log. The tests of
// what the command prints are in command/.
import system { FakeEnv }
import server/scenarios { CommandResult }
import ./command/helpers { every_option, no_faults, premerge }

with scenarios

fn scenario_for(line: Str) -> Scenario {
  arguments = line.words().map(word => "{word}")
  with Env = FakeEnv { arguments, trusts_arguments: true } { cli.given<Options>().scenario() }
}

type Slip = wrong_total | wrong_attempt | missing_reader | missing_producer

test "each option sets its own part of the scenario" {
  expect scenario_for(every_option) == Scenario {
    job: Job {
      producers: 11,
      readers: 12,
      workers: 13,
      mergers: 14,
      chunk_size: 5,
      seal_wait: 16m,
    },
    workload: Workload { seed: 7, stragglers: 20.0, task_failures: 21.0 },
    faults: NetworkFaults { loss: 17.0, duplicates: 18.0, late: 19.0 },
    crashes: Crashes { per_hour: 22.0, downtime: 23h },
  }
}

test "--sweep changes nothing else in the scenario" {
  var expected = scenario_for(every_option)
  expected.job.sweep = true
  expect scenario_for("{every_option} --sweep") == expected
}

test "with no options, the job is the one that README.md shows" {
  expect scenario_for("") == Scenario {
    job: Job {
      producers: 2000,
      readers: 100,
      workers: 20,
      mergers: 10,
      chunk_size: 32,
      seal_wait: 1s,
    },
    workload: Workload { seed: 1, stragglers: 1.0, task_failures: 0.5 },
    faults: NetworkFaults { loss: 0.5, duplicates: 1.0, late: 1.0 },
    crashes: Crashes { per_hour: 20.0, downtime: 3s },
  }
}

test "each rate has its own default, with a script and without" {
  expect scenario_for("--script incident.txt") == scenario_for(no_faults)
  expect scenario_for("--script incident.txt --late 3") == scenario_for("{no_faults} --late 3")
  expect scenario_for("--late 0").faults == NetworkFaults { loss: 0.5, duplicates: 1.0, late: 0.0 }
}

test "an option that's out of range is refused by name" {
  (name, value) = each(
    ("--producers", "0"),
    ("--readers", "0"),
    ("--workers", "0"),
    ("--mergers", "-1"),
    ("--chunk-size", "0"),
    ("--seal-wait", "-1s"),
    ("--downtime", "-1s"),
    ("--loss", "100"),
    ("--task-failures", "100"),
    ("--late", "100.5"),
    ("--crash-rate", "-1"),
  )
  refusal = premerge("{name}={value}")
  expect refusal.exit_code == 2 and refusal.stdout == ""
  expect refusal.stderr.starts_with("premerge: {name}")
}

test "the command reports on its options' scenario, with its mergers and without" {
  scenario = scenario_for(every_option)
  var without_mergers = copy scenario
  without_mergers.job.mergers = 0
  summary = report.summary(
    simulation.run(scenario, (_, _) => {}),
    simulation.run(without_mergers, (_, _) => {}),
  )
  expect premerge(every_option) == CommandResult { stdout: "{summary}\n" }
}

test "the check against the log notices a wrong total or attempt, and one that's left out" {
  job = Job { producers: 3, readers: 2, workers: 1, mergers: 1, chunk_size: 2, seal_wait: 1s }
  scenario = Scenario { job, workload: Workload { seed: 1 } }
  var outcome = simulation.run(scenario, (_, _) => {})
  expect matches_log(outcome, scenario)
  match each(Slip.all) {
    :wrong_total => outcome.totals[each(0, 1)] += each(-1, 1)
    :wrong_attempt => outcome.accepted.numbers[each(0..3)] += 1
    :missing_reader => outcome.totals.truncate(1)
    :missing_producer => {
      outcome =
        simulation.run(Scenario { ..scenario, job: Job { ..job, producers: 2 } }, (_, _) => {})
    }
  }

  expect not matches_log(outcome, scenario)
}
