// These tests run the real main on a simulated machine.
import system { FakeEnv }
import server/scenarios { CommandResult }
import ./command/helpers {
  dead_mergers, every_option, no_faults, premerge, replay, small_job, audit_table, both_tables,
}

with scenarios

test "the whole report, for a job with a superseded attempt and a leftover" {
  expected = """
    Reader  Minutes  Blocks from chunks  Originals  Chunks bypassed
         0    3,611                   7          5                1
         1    4,318                   8          4                1

    Attempts  12 accepted, 1 superseded
    Messages  102 sent, 4 lost, 3 duplicated, 0 late
    Pushes    23 merged, 2 repeated, 1 too late, 0 lost in crashes
    Mergers   0 crashes
    Files     2 sealed, 0 given up on
    Chunks    4 usable, 2 bypassed
    Blocks    15 from chunks, 9 from originals

                 Without merging  With merging
    Disk reads                25            14
    Disk writes               12            19
    Disk time             0.30 s        0.27 s
    Job time              8.52 s        9.52 s

    Viewing minutes: 7,929
    Disk reads saved: 11 (44.0%)

    """
  expect premerge("{small_job} --task-failures 10 --loss 5 --seed 185 --by-reader")
    == CommandResult { stdout: expected }
}

test "with no faults, 24 reads of blocks become 6 reads of chunks" {
  expect premerge("{small_job} {no_faults}").stdout.ends_with("Disk reads saved: 18 (75.0%)\n")
  expect premerge("{small_job} {no_faults} --mergers 0").stdout.ends_with("saved: 0 (0.0%)\n")
}

test "a trace shows a spoiled chunk being bypassed, and then the usual report" {
  options = "--producers 4 --readers 1 --chunk-size 2 --task-failures 20 --seed 23"
  traced = premerge("{options} --trace").stdout
  expect traced.ends_with("\n\n" + premerge(options).stdout)
  expect not traced.contains("fetch chunk 0")
  for line in [
    "   1.4502  worker 3 > merger 0: push 3.0 to file 0",
    "   2.9951  merger 0 > coordinator: sealed file 0 [2.0 3.0][0.0 1.0]",
    "   7.2393  coordinator > reader 0: count [0.0 1.0 2.0 3.1]",
    "   7.2478  merger 0 > reader 0: chunk 1 [0.0 1.0]",
    "   7.2521  worker 2 > reader 0: original 2.0",
    "   7.2523  worker 4 > reader 0: original 3.1",
    "   7.2553  reader 0 > coordinator: total of 916 minutes",
  ] {
    expect traced.lines().has(line)
  }
}

test "24 pushes and 10 requests for a seal are lost if every merger is down" {
  lines = premerge("{small_job} {no_faults} {dead_mergers} --trace").stdout.lines()
  expect lines.count(line => line.ends_with("(lost)")) == 34
  expect lines.first_where(line => line.starts_with("Messages"))
    == "Messages  122 sent, 34 lost, 0 duplicated, 0 late"
}

test "every file is given up on if every merger is down" {
  lines = premerge("{small_job} {no_faults} {dead_mergers}").stdout.lines()
  expect lines.first_where(line => line.starts_with("Files")) == "Files     0 sealed, 2 given up on"
}

test "a file counts as sealed even if its announcements are lost" {
  lines = premerge("--producers 2 --readers 1 --loss 60 --trace").stdout.lines()
  expect lines.filter(line => line.contains("sealed file")) == [
    "  18.1386  merger 0 > coordinator: sealed file 0 [0.1] (lost)",
    "  19.1301  merger 0 > coordinator: sealed file 0 [0.1] (lost)",
  ]
  expect lines.any(line => line.starts_with("Files     1 sealed,"))
}

fn scenario_for(line: Str) -> Scenario {
  arguments = line.words().map(word => "{word}")
  with Env = FakeEnv { arguments, trusts_arguments: true } { cli.given<Options>().scenario() }
}

test "each option sets its own part of the scenario" {
  expect scenario_for(every_option) == Scenario {
    job: Job {
      producers: 11,
      readers: 12,
      workers: 13,
      mergers: 14,
      chunk_size: 5,
      seal_wait: 16m,
    },
    workload: Workload { seed: 7, stragglers: 20.0, task_failures: 21.0 },
    faults: NetworkFaults { loss: 17.0, duplicates: 18.0, late: 19.0 },
    crashes: Crashes { per_hour: 22.0, downtime: 23h },
  }
}

test "the command reports on that scenario, with its mergers and without" {
  scenario = scenario_for(every_option)
  var without_mergers = copy scenario
  without_mergers.job.mergers = 0
  summary = report.summary(
    simulation.run(scenario, (_, _) => {}),
    simulation.run(without_mergers, (_, _) => {}),
  )
  expect premerge(every_option) == CommandResult { stdout: "{summary}\n" }
}

test "with no options, the job is the one that README.md shows" {
  expect scenario_for("") == Scenario {
    job: Job {
      producers: 2000,
      readers: 100,
      workers: 20,
      mergers: 10,
      chunk_size: 32,
      seal_wait: 1s,
    },
    workload: Workload { seed: 1, stragglers: 1.0, task_failures: 0.5 },
    faults: NetworkFaults { loss: 0.5, duplicates: 1.0, late: 1.0 },
    crashes: Crashes { per_hour: 20.0, downtime: 3s },
  }
}

test "an option that's out of range is refused by name" {
  (name, value) = each(
    ("--producers", "0"),
    ("--readers", "0"),
    ("--workers", "0"),
    ("--mergers", "-1"),
    ("--chunk-size", "0"),
    ("--seal-wait", "-1s"),
    ("--downtime", "-1s"),
    ("--loss", "100"),
    ("--task-failures", "100"),
    ("--late", "100.5"),
    ("--crash-rate", "-1"),
  )
  refusal = premerge("{name}={value}")
  expect refusal.exit_code == 2 and refusal.stdout == ""
  expect refusal.stderr.starts_with("premerge: {name}")
}

test "a job that outlasts the simulated clock gets an error, and no report" {
  expect premerge("{small_job} --loss 20 --crash-rate 0 --seal-wait 320255973h30m6s")
    == CommandResult {
      exit_code: 1,
      stderr: "premerge: the job outlasts the simulated clock, which ends at about 36,000 years\n",
    }
}

type Slip = wrong_total | wrong_attempt | missing_reader | missing_producer

test "the check against the log notices a wrong total or attempt, and one that's left out" {
  job = Job { producers: 3, readers: 2, workers: 1, mergers: 1, chunk_size: 2, seal_wait: 1s }
  scenario = Scenario { job, workload: Workload { seed: 1 } }
  var outcome = simulation.run(scenario, (_, _) => {})
  expect matches_log(outcome, scenario)
  match each(Slip.all) {
    :wrong_total => outcome.totals[each(0, 1)] += each(-1, 1)
    :wrong_attempt => outcome.accepted.numbers[each(0..3)] += 1
    :missing_reader => outcome.totals.truncate(1)
    :missing_producer => {
      outcome =
        simulation.run(Scenario { ..scenario, job: Job { ..job, producers: 2 } }, (_, _) => {})
    }
  }

  expect not matches_log(outcome, scenario)
}

test "each rate has its own default, with a script and without" {
  expect scenario_for("--script incident.txt") == scenario_for(no_faults)
  expect scenario_for("--script incident.txt --late 3") == scenario_for("{no_faults} --late 3")
  expect scenario_for("--late 0").faults == NetworkFaults { loss: 0.5, duplicates: 1.0, late: 0.0 }
}

test "--sweep changes nothing else in the scenario" {
  var expected = scenario_for(every_option)
  expected.job.sweep = true
  expect scenario_for("{every_option} --sweep") == expected
}

test "two attempts that finish together give one total, with mergers or without" {
  text = """
    # The two attempts finish together.
    minutes 0.0 100
    minutes 0.1 900
    takes 0.0 6s
    takes 0.1 1s
    lose 0.0 to 0
    """
  options = "--producers 1 --readers 1 --seed 4 --audit"
  expect replay("{options} --mergers 0", text) == audit_table([
    "0,900,0,1,0,0,0,0,0,0",
    "all,900,0,1,0,0,0,0,0,0",
  ])
  expect replay(options, text) == audit_table([
    "0,900,1,0,0,0,0,0,0,0",
    "all,900,1,0,0,0,0,0,0,0",
  ])
}

const rough_job = "--producers 300 --readers 3 --loss 5 --late 10"

test "a job with network faults has one total, with no mergers or with dead ones" {
  without_mergers = """
    Attempts  300 accepted, 47 superseded
    Messages  3,524 sent, 187 lost, 38 duplicated, 338 late
    Pushes    0 merged, 0 repeated, 0 too late, 0 lost in crashes
    Mergers   0 crashes
    Files     0 sealed, 0 given up on
    Chunks    0 usable, 0 bypassed
    Blocks    0 from chunks, 900 from originals

                 Without merging  With merging
    Disk reads             1,106         1,106
    Disk writes              320           320
    Disk time            11.49 s       11.49 s
    Job time             54.70 s       54.70 s

    Viewing minutes: 266,892
    Disk reads saved: 0 (0.0%)

    """
  expect premerge("{rough_job} --mergers 0") == CommandResult { stdout: without_mergers }
  expect premerge("{rough_job} --sweep {dead_mergers} --audit") == audit_table([
    "0,90138,0,300,0,0,0,0,0,0",
    "1,87271,0,300,0,0,0,0,0,0",
    "2,89483,0,300,0,0,0,0,0,0",
    "all,266892,0,900,0,0,0,0,0,0",
  ])
}
