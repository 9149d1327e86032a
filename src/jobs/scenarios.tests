// The jobs that this folder's tests run: a small fixed one, and any that a test draws.
import ../blocks { Attempt }
import ../crashes { Crashes }
import ../job { Job }
import ../network { NetworkFaults }
import ../script { Instruction, Minutes, Script }
import ../simulation { Scenario }
import ../workload { Workload }

pub const small_job = Job {
  producers: 20,
  readers: 3,
  workers: 2,
  mergers: 2,
  chunk_size: 4,
  seal_wait: 1s,
}

// A job of any size, with any faults and any script. A test takes this as its parameter.
pub type DrawnJob { seed: Int, shape: Shape, trouble: Trouble, lines: List<Line> }

type Few = Int where 1 <= it <= 4
type FewOrNone = Int where 0 <= it <= 3
type Producers = Int where 1 <= it <= 30

table Often  | percent: F64 {
  not_at_all | 0.0
  seldom     | 5.0
  usually    | 60.0
}

table Reliability | crashes_per_hour: F64 | downtime: Duration {
  solid           | 0.0                   | 0s
  flickering      | 20_000.0              | 5ms
  flaky           | 1_000.0               | 2s
  mortal          | 300.0                 | 1000h
}

data Shape {
  producers: Producers,
  readers: Few,
  workers: Few,
  mergers: FewOrNone,
  chunk_size: Few,
  seal_wait_seconds: FewOrNone,
  sweep: Bool,
}

data Trouble {
  stragglers: Often,
  task_failures: Often,
  loss: Often,
  duplicates: Often,
  late: Often,
  mergers: Reliability,
}

// Scripted times are near each other and the job's own, so that they often race or tie.
table Span  | duration: Duration {
  instant   | 0s
  tiny      | 5ms
  second    | 1s
  just_over | 1_010ms
  medium    | 3s
  long      | 6s
  endless   | 1000h
}

// Its numbers are wrapped to fit the job.
data Line { kind: LineKind, who: FewOrNone, is_retry: Bool, target: FewOrNone, span: Span }

type LineKind = minutes(Minutes) | takes | dies | lose | delay | repeat | crash(start: Span)

pub fn DrawnJob.scenario(self) -> Scenario {
  var script = Script()
  for instruction in @instructions() { script.add(instruction) }

  var scenario = @unscripted()
  scenario.workload.script = Frozen.of(script)
  scenario
}

pub fn DrawnJob.unscripted(self) -> Scenario {
  Scenario {
    job: Job {
      producers: @shape.producers,
      readers: @shape.readers,
      workers: @shape.workers,
      mergers: @shape.mergers,
      chunk_size: @shape.chunk_size,
      seal_wait: 1s * @shape.seal_wait_seconds,
      sweep: @shape.sweep,
    },
    workload: Workload {
      seed: @seed,
      stragglers: @trouble.stragglers.percent,
      task_failures: @trouble.task_failures.percent,
    },
    faults: NetworkFaults {
      loss: @trouble.loss.percent,
      duplicates: @trouble.duplicates.percent,
      late: @trouble.late.percent,
    },
    crashes: Crashes {
      per_hour: @trouble.mergers.crashes_per_hour,
      downtime: @trouble.mergers.downtime,
    },
  }
}

// The script's instructions, which are the lines that don't clash with an earlier one.
pub fn DrawnJob.instructions(self) -> List<Instruction> {
  job = @unscripted().job
  var script = Script(), followed = List<Instruction>()
  for instruction in @lines.filter_map(line => line.instruction(job)) {
    script.add(instruction) catch _ { continue }
    followed.push(instruction)
  }

  followed
}

fn Line.instruction(self, job: Job) -> Instruction? {
  attempt = Attempt { producer: @who % job.producers, number: if @is_retry { 1 } else { 0 } }
  reader = @target % job.readers
  match @kind {
    :minutes(most) =>
      :minutes(attempt, List.filled_by(job.readers, index => Minutes(most / (index + 1))))
    :takes => :takes(attempt, @span.duration)
    :dies => :dies(attempt, @target % (job.readers + 1))
    :lose => :push(attempt, reader, :lose)
    :delay => :push(attempt, reader, :delay(@span.duration))
    :repeat => :push(attempt, reader, :repeat(@span.duration))
    :crash(start) => :crash(try job.merger_of(reader), start.duration + 1s * @who, @span.duration)
  }
}

// The same scenario, with --sweep or without.
pub fn with_sweep(scenario: Scenario, sweep: Bool) -> Scenario {
  Scenario { ..scenario, job: Job { ..scenario.job, sweep } }
}
