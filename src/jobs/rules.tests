// Whole jobs, fixed and drawn, whose rules are checked by the onlookers.
import ../blocks { Attempt, ReaderId }
import ../crashes { Crashes }
import ../job { Job }
import ../network { NetworkFaults }
import ../script { Instruction }
import ../simulation { Scenario, run }
import ../workload { Workload }
import ./onlookers { run_checked }
import ./scenarios { DrawnJob, small_job }

fn minutes_by(instructions: [Instruction], seed: Int, attempt: Attempt, reader: ReaderId) -> Int {
  for instruction in instructions {
    if instruction is :minutes(given, minutes) and given == attempt { return minutes[reader] }
  }

  Workload { seed }.minutes(attempt, reader)
}

test "with no faults, each chunk takes one read, and no original is fetched" (seed: Int) {
  outcome = run_checked(Scenario { job: small_job, workload: Workload { seed } })
  expect outcome.attempts == 20 and outcome.sealed_files == 3
  expect outcome.disks.reads == 3 * 5
  expect outcome.disks.writes == 20 + 3 * (5 + 1)
  expect outcome.pickups.all(pickup => pickup.blocks_from_originals == 0)
}

test "with no mergers, each block takes one read" (seed: Int) {
  outcome =
    run_checked(Scenario { job: Job { ..small_job, mergers: 0 }, workload: Workload { seed } })
  expect outcome.disks.reads == 20 * 3 and outcome.disks.writes == 20
}

test "attempts that die leave chunks that are bypassed" {
  outcome =
    run_checked(Scenario { job: small_job, workload: Workload { seed: 1, task_failures: 20.0 } })
  expect outcome.attempts > 20
  expect outcome.pickups.sum(pickup => pickup.chunks_bypassed) > 0
  expect outcome.pickups.sum(pickup => pickup.blocks_from_chunks) > 0
}

test "the job finishes on originals alone if every merger dies for good" (seed: Int) {
  crashes = Crashes { per_hour: 1e9, downtime: 1000h }
  outcome = run_checked(Scenario { job: small_job, workload: Workload { seed }, crashes })
  expect outcome.merger_crashes == 2 and outcome.sealed_files == 0
  expect outcome.disks.reads == 20 * 3
}

// Generated scenarios seldom crash a merger in the few milliseconds that matter, so this one has
// many files on a busy disk, and checks that each kind of crash did happen.
test "every rule holds when mergers crash during writes, seals and fetches" {
  job = Job { ..small_job, readers: 16, chunk_size: 3, sweep: each(false, true) }
  var lost_blocks = 0, unsealed_files = 0, fallbacks = 0, merged_blocks = 0
  for seed in 0..40 {
    crashes = Crashes { per_hour: 1_200.0, downtime: if seed % 2 == 0 { 10ms } else { 6s } }
    faults = NetworkFaults { loss: 5.0, duplicates: 10.0, late: 10.0 }
    workload = Workload { seed, task_failures: 5.0 }
    outcome = run_checked(Scenario { job, workload, faults, crashes })
    lost_blocks += outcome.pushes.sum(pushes => pushes.lost_in_crash)
    unsealed_files += job.readers - outcome.sealed_files
    fallbacks += outcome.pickups.count(pickup => pickup.gave_up_on_merger)
    merged_blocks += outcome.pickups.sum(pickup => pickup.blocks_from_chunks)
  }

  expect lost_blocks > 0 and unsealed_files > 0 and fallbacks > 0 and merged_blocks > 0
}

test "every rule holds under any mix of faults, and a seed repeats its run" (drawn: DrawnJob) {
  scenario = drawn.unscripted()
  expect run_checked(scenario) == run(scenario, (_, _) => {})
}

test "every rule holds under any script, and the totals are the accepted attempts' minutes" (
  drawn: DrawnJob,
) {
  scenario = drawn.scenario()
  instructions = drawn.instructions()
  outcome = run_checked(scenario)
  accepted =
    List.filled_by(scenario.job.producers, producer => outcome.accepted.attempt_of(producer))
  for reader, total in outcome.totals {
    expect total
      == accepted.sum(attempt => minutes_by(instructions, scenario.workload.seed, attempt, reader))
  }

  for instruction in instructions {
    if instruction is :dies(attempt, _) { expect not accepted.has(attempt) }
  }
}
