// premerge [OPTIONS]
//
// Simulates a job, and prints its totals. The report compares it with a second run that has no
// mergers, while --audit accounts for each block of the one run.
import cli
import io
import system
import ./audit { Audit }
import ./blocks { ChunkSize }
import ./crashes { Crashes, Rate }
import ./job { Count, Job }
import ./network { NetworkFaults }
import ./report
import ./script_parser { BadLine }
import ./simulation { OutOfTime, Outcome, Scenario, Sight }
import ./tracing
import ./workload { Percent, PercentBelow100, Workload }

// Simulates a job that totals viewing minutes, whose blocks are merged before readers pick them up.
data Options {
  seed: Int = 1,                    // decides the viewing log and every fault
  producers: Count = 2000,          // tasks that each make a block for every reader
  readers: Count = 100,             // tasks that each total one title
  workers: Count = 20,              // nodes that run the producers
  mergers: Size = 10,               // nodes that merge pushed blocks
  chunk_size: ChunkSize = 32,       // blocks in a merged chunk
  seal_wait: Duration = 1s,         // time for late pushes, after the last producer
  sweep: Bool,                      // take superseded attempts' blocks out of the merged files
  loss: PercentBelow100?,           // messages that are lost (0.5 by default)
  duplicates: Percent?,             // messages that arrive twice (1 by default)
  late: Percent?,                   // messages that are held up, for up to 5s (1 by default)
  stragglers: Percent?,             // attempts that take five times as long (1 by default)
  task_failures: PercentBelow100?,  // attempts that die while they push (0.5 by default)
  crash_rate: Rate?,                // crashes of each merger, per hour of uptime (20 by default)
  downtime: Duration = 3s,          // how long a crashed merger is down
  script: cli.File?,                // an incident to replay, with the six fault rates 0 by default
  audit: Bool,                      // account for every block, in place of the report
  by_reader: Bool,                  // list each reader's total
  trace: Bool,                      // print each message and crash in the run with mergers
}

Options is cli.Cli {
  loss as "--loss PERCENT",
  duplicates as "--duplicates PERCENT",
  late as "--late PERCENT",
  stragglers as "--stragglers PERCENT",
  task_failures as "--task-failures PERCENT",
  script as "--script FILE"
}

data Rates {
  loss: PercentBelow100 = 0.0,
  duplicates: Percent = 0.0,
  late: Percent = 0.0,
  stragglers: Percent = 0.0,
  task_failures: PercentBelow100 = 0.0,
  crash_rate: Rate = 0.0,
}

// The comments in Options repeat these, for --help.
const usual_rates = Rates {
  loss: 0.5,
  duplicates: 1.0,
  late: 1.0,
  stragglers: 1.0,
  task_failures: 0.5,
  crash_rate: 20.0,
}

fn Options.default_rates(self) -> Rates {
  if @script is none { usual_rates } else { Rates {} }
}

// The script is left empty, for `load_scenario` to fill in.
fn Options.scenario(self) -> Scenario {
  // No option is capped, rounded or replaced on its way.
  claim result.job is Job { producers, readers, workers, mergers, chunk_size, seal_wait, sweep }
    and (producers, readers, workers, mergers) == (@producers, @readers, @workers, @mergers)
    and (chunk_size, seal_wait, sweep) == (@chunk_size, @seal_wait, @sweep)
  claim result.workload is Workload { seed, stragglers, task_failures, script: _ }
    and seed == @seed
    and stragglers == (@stragglers else @default_rates().stragglers)
    and task_failures == (@task_failures else @default_rates().task_failures)
  claim result.faults is NetworkFaults { loss, duplicates, late }
    and loss == (@loss else @default_rates().loss)
    and duplicates == (@duplicates else @default_rates().duplicates)
    and late == (@late else @default_rates().late)
  claim result.crashes is Crashes { per_hour, downtime }
    and (per_hour, downtime) == (@crash_rate else @default_rates().crash_rate, @downtime)

  defaults = @default_rates()
  Scenario {
    job: Job {
      producers: @producers,
      readers: @readers,
      workers: @workers,
      mergers: @mergers,
      chunk_size: @chunk_size,
      seal_wait: @seal_wait,
      sweep: @sweep,
    },
    workload: Workload {
      seed: @seed,
      stragglers: @stragglers else defaults.stragglers,
      task_failures: @task_failures else defaults.task_failures,
    },
    faults: NetworkFaults {
      loss: @loss else defaults.loss,
      duplicates: @duplicates else defaults.duplicates,
      late: @late else defaults.late,
    },
    crashes: Crashes { per_hour: @crash_rate else defaults.crash_rate, downtime: @downtime },
  }
}

fn load_scenario(options: Options) -> Scenario {
  // Only the script is added.
  spec given = options.scenario()
  claim if succeeds {
    identical(result, Scenario {
      ..given,
      workload: Workload { ..given.workload, script: result.workload.script },
    })
  }

  var scenario = options.scenario()
  if options.script is some(file) {
    // Bytes that aren't UTF-8 are harmless in a comment, and make any other word malformed.
    text = io.read(file.path()).utf8_lossy()
    scenario.workload.script = Frozen.of(script_parser.parse(text, scenario.job))
  }

  scenario
}

// Adds up the accepted attempts straight from the log, with no help from any node.
fn matches_log(outcome: Outcome, scenario: Scenario) -> Bool {
  if outcome.totals.size != scenario.job.readers { return false }
  if outcome.accepted.numbers.size != scenario.job.producers { return false }

  for reader, total in outcome.totals {
    var expected = 0
    for producer in 0..scenario.job.producers {
      expected += scenario.workload.minutes(outcome.accepted.attempt_of(producer), reader)
    }

    if total != expected { return false }
  }

  true
}

// Nothing is reported about a run until its totals have matched the log.
claim before report.by_reader(outcome) { matches_log(outcome, _) returned true }

claim before report.audit_table(outcome, _) { matches_log(outcome, _) returned true }

claim before report.summary(merged, unmerged) {
  matches_log(merged, _) returned true and matches_log(unmerged, _) returned true
}

// The report gives one total for both of its runs.
claim before report.summary(merged, unmerged) { merged.totals == unmerged.totals }

// `cli.read` keeps only an option's last value, and its help would offer to repeat a List. In a
// command line that it has accepted, no value or operand looks like an option.
fn scripts_given() -> Size {
  Env.args().count(word => word == "--script" or word.starts_with("--script="))
}

fn main() -> u8 {
  options = cli.read<Options>("premerge") catch e { return cli.report(e) }
  if scripts_given() > 1 {
    return cli.report(cli.invalid("premerge", "--script can only be given once"))
  }

  scenario = load_scenario(options) catch e {
    return match e {
      io.Error(reason) => io.report(2, "premerge: can't read the script: {reason}")
      BadLine(line) => io.report(
        2,
        "premerge: line {line.number} of the script: {system.unquoted_line(line.problem)}",
      )
    }
  }

  print_results(options, scenario) catch OutOfTime(_) {
    return io.report(
      1,
      "premerge: the job outlasts the simulated clock, which ends at about 36,000 years",
    )
  }

  0
}

fn print_results(options: Options, scenario: Scenario) {
  (outcome, results) = if options.audit {
    audit_run(scenario, options.trace)
  } else {
    compare_runs(scenario, options.trace)
  }

  if options.by_reader { Console.print(report.by_reader(outcome)) }
  Console.print(results)
}

// Returns how the job ended, and the audit's table.
fn audit_run(scenario: Scenario, is_traced: Bool) -> (Outcome, Text) {
  var audit = Audit(scenario.job.readers)
  outcome = run_checked(scenario, is_traced, sight => audit.see(sight))
  (outcome, report.audit_table(outcome, audit))
}

// Returns how the job ended with its mergers, and the report on what they saved.
fn compare_runs(scenario: Scenario, is_traced: Bool) -> (Outcome, Text) {
  merged = run_checked(scenario, is_traced, _ => {})
  without_mergers = Scenario { ..scenario, job: Job { ..scenario.job, mergers: 0 } }
  unmerged = run_checked(without_mergers, is_traced: false, _ => {})
  if merged.totals != unmerged.totals { panic("merging changed a total") }

  (merged, report.summary(merged, unmerged))
}

// Runs the job once, and panics unless its totals match the log.
fn run_checked(scenario: Scenario, is_traced: Bool, watch: fn(Sight)) -> Outcome {
  outcome = simulation.run(scenario, (now, sight) => {
    watch(sight)
    if is_traced and sight is :event(event) and tracing.line(now, event) is some(line) {
      Console.print(line)
    }
  })

  if is_traced { Console.print("") }
  if not matches_log(outcome, scenario) { panic("a total doesn't match the viewing log") }

  outcome
}
