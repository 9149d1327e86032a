// A slow model of the audit. It works from a transcript, which looks inside the nodes, where the
// audit goes by what a watcher is told.
import ../audit { Audit, Column }
import ../blocks { Block }
import ../crashes { Crashes }
import ../job { Job }
import ../network { NetworkFaults }
import ../simulation { Scenario, run }
import ../workload { Workload }
import ./scenarios { DrawnJob, small_job }
import ./transcript { Transcript, transcribe }

fn Transcript.cause(self, block: Block) -> Column {
  start =
    @events.first_where(event => event is :arrival(_, :to_reader(to, _)) and to == block.reader)
  some(:arrival(_, :to_reader(_, :start(accepted, announced)))) =
    start else panic("a reader's first message is its start")
  manifest = announced else return :no_list

  listed_or_swept = manifest.chunks.flat_map(chunk => chunk) + @unswept[block.reader]
  if listed_or_swept.any(
    other => other.producer == block.attempt.producer and other != block.attempt
  ) {
    return :displaced
  }

  if manifest.chunks.first_where(chunk => chunk.has(block.attempt)) is some(chunk) {
    is_spoiled = chunk.any(other => other.number != accepted.numbers[other.producer])
    return if is_spoiled { :bypassed } else { :gave_up }
  }

  if @events.any(event => event is :loss(_, :to_merger(_, :push(lost))) and lost == block) {
    return :lost
  }

  had_reached = @events[..=@last_seal[block.reader]].any(
    event => event is :arrival(_, message) | :miss(_, message)
      and message is :to_merger(_, :push(pushed))
      and pushed == block
  )
  if had_reached { :crash } else { :late }
}

// Returns the columns that have any blocks.
fn check_audit(scenario: Scenario) -> List<Column> {
  var audit = Audit(scenario.job.readers), used = List<Column>()
  expect run(scenario, (_, sight) => audit.see(sight)) == run(scenario, (_, _) => {})

  transcript = transcribe(scenario)
  for reader, pickup in transcript.pickups {
    columns = List.filled(pickup.blocks_from_chunks, Column.merged)
      + transcript.originals
        .filter(block => block.reader == reader)
        .map(block => transcript.cause(block))
    expect audit.counts(reader) == Column.all.map(column => columns.count(other => other == column))
    expect audit.counts(reader).sum() == scenario.job.producers
    for column in columns { used.push_unique(column) }
  }

  used
}

test "the audit agrees with a slow model, under any script and any faults" (drawn: DrawnJob) {
  _ = check_audit(drawn.scenario())
}

test "the audit agrees with the model on busy jobs, which use every column" {
  sweep = each(false, true)
  var used = Set<Column>()
  for seed in 0..30 {
    used.extend(check_audit(Scenario {
      job: Job { ..small_job, readers: 16, chunk_size: 3, seal_wait: 0s, sweep },
      workload: Workload { seed, task_failures: 5.0 },
      faults: NetworkFaults { loss: 5.0, duplicates: 20.0, late: 20.0 },
      crashes: if seed % 2 == 0 {
        Crashes { per_hour: 60_000.0, downtime: 10ms }
      } else {
        Crashes { per_hour: 1_200.0, downtime: 6s }
      },
    }))
  }

  // None of these files seals itself with a superseded block, so a sweep leaves nothing to bypass.
  expect used == Set.of(Column.all.filter(column => not (sweep and column == :bypassed)))
}
