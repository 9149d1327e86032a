// premerge [OPTIONS]
//
// Simulates one job twice, with mergers and without, and reports its totals and what merging saved.
import cli
import io
import ./blocks { ChunkSize }
import ./crashes { Crashes, Rate }
import ./job { Count, Job }
import ./network { NetworkFaults }
import ./report
import ./simulation { OutOfTime, Outcome, Scenario }
import ./tracing
import ./workload { Percent, PercentBelow100, Workload }

// Simulates a job that totals viewing minutes, whose blocks are merged before readers pick them up.
data Options {
  seed: Int = 1,                         // decides the viewing log and every fault
  producers: Count = 2000,               // tasks that each make a block for every reader
  readers: Count = 100,                  // tasks that each total one title
  workers: Count = 20,                   // nodes that run the producers
  mergers: Size = 10,                    // nodes that merge pushed blocks
  chunk_size: ChunkSize = 32,            // blocks in a merged chunk
  seal_wait: Duration = 1s,              // time for late pushes, after the last producer
  loss: PercentBelow100 = 0.5,           // messages that are lost
  duplicates: Percent = 1.0,             // messages that arrive twice
  late: Percent = 1.0,                   // messages that are held up, for up to 5s
  stragglers: Percent = 1.0,             // attempts that take five times as long
  task_failures: PercentBelow100 = 0.5,  // attempts that die while they push
  crash_rate: Rate = 20.0,               // crashes of each merger, per hour of uptime
  downtime: Duration = 3s,               // how long a crashed merger is down
  by_reader: Bool,                       // list each reader's total
  trace: Bool,                           // print each message and crash in the run with mergers
}

Options is cli.Cli {
  loss as "--loss PERCENT",
  duplicates as "--duplicates PERCENT",
  late as "--late PERCENT",
  stragglers as "--stragglers PERCENT",
  task_failures as "--task-failures PERCENT"
}

fn Options.scenario(self) -> Scenario {
  // No option is capped, rounded or replaced on its way.
  claim result.job is Job { producers, readers, workers, mergers, chunk_size, seal_wait }
    and (producers, readers, workers, mergers) == (@producers, @readers, @workers, @mergers)
    and (chunk_size, seal_wait) == (@chunk_size, @seal_wait)
  claim result.workload is Workload { seed, stragglers, task_failures, script: _ }
    and (seed, stragglers, task_failures) == (@seed, @stragglers, @task_failures)
  claim result.faults is NetworkFaults { loss, duplicates, late }
    and (loss, duplicates, late) == (@loss, @duplicates, @late)
  claim result.crashes is Crashes { per_hour, downtime }
    and (per_hour, downtime) == (@crash_rate, @downtime)

  Scenario {
    job: Job {
      producers: @producers,
      readers: @readers,
      workers: @workers,
      mergers: @mergers,
      chunk_size: @chunk_size,
      seal_wait: @seal_wait,
    },
    workload: Workload { seed: @seed, stragglers: @stragglers, task_failures: @task_failures },
    faults: NetworkFaults { loss: @loss, duplicates: @duplicates, late: @late },
    crashes: Crashes { per_hour: @crash_rate, downtime: @downtime },
  }
}

// Adds up the accepted attempts straight from the log, with no help from any node.
fn matches_log(outcome: Outcome, scenario: Scenario) -> Bool {
  if outcome.totals.size != scenario.job.readers { return false }
  if outcome.accepted.numbers.size != scenario.job.producers { return false }

  for reader, total in outcome.totals {
    var expected = 0
    for producer in 0..scenario.job.producers {
      expected += scenario.workload.minutes(outcome.accepted.attempt_of(producer), reader)
    }

    if total != expected { return false }
  }

  true
}

fn check_totals(outcome: Outcome, scenario: Scenario) {
  if not matches_log(outcome, scenario) { panic("a total doesn't match the viewing log") }
}

// Nothing is reported about a run until its totals have matched the log.
claim before report.by_reader(outcome) { matches_log(outcome, _) returned true }

claim before report.summary(merged, unmerged) {
  matches_log(merged, _) returned true and matches_log(unmerged, _) returned true
}

fn main() -> u8 {
  options = cli.read<Options>("premerge") catch e { return cli.report(e) }
  compare_runs(options) catch OutOfTime(_) {
    return io.report(
      1,
      "premerge: the job outlasts the simulated clock, which ends at about 36,000 years",
    )
  }

  0
}

fn compare_runs(options: Options) {
  scenario = options.scenario()
  merged = simulation.run(scenario, (now, event) => {
    if options.trace and tracing.line(now, event) is some(line) { Console.print(line) }
  })

  if options.trace { Console.print("") }
  check_totals(merged, scenario)

  unmerged =
    simulation.run(Scenario { ..scenario, job: Job { ..scenario.job, mergers: 0 } }, (_, _) => {})
  check_totals(unmerged, scenario)

  if options.by_reader { Console.print(report.by_reader(merged)) }
  Console.print(report.summary(merged, unmerged))
}
