// Checks what a sweep leaves in each file, against a transcript of what the file held.
import ../crashes { Crashes }
import ../job { Job }
import ../network { NetworkFaults }
import ../simulation { Scenario }
import ../workload { Workload }
import ./onlookers { Witness }
import ./scenarios { DrawnJob, small_job, with_sweep }
import ./transcript { transcribe }

// Counts of the lists of contents that were checked.
data ListCounts {
  swept: Int = 0,    // those that had something swept out
  spoiled: Int = 0,  // those that still have a superseded attempt
}

// Checks each list of contents against what its file held when it began to seal.
fn check_sweeps(scenario: Scenario) -> ListCounts {
  transcript = transcribe(scenario)
  var witness = Witness {}, last_acceptance = 0
  for at, event in transcript.events {
    if witness.first_finished.size < scenario.job.producers { last_acceptance = at }
    witness.see(event)
  }

  var counts = ListCounts {}
  for reader, manifest in witness.manifests {
    held = transcript.unswept[reader]
    good = held.filter(attempt => witness.is_accepted(attempt))
    listed = manifest.chunks.flat_map(chunk => chunk)
    expect good.all(attempt => listed.has(attempt))
    expect manifest.chunks == listed.chunks(scenario.job.chunk_size).map(chunk => copy chunk)

    // Only a file that sealed itself may be missed, if it was too early or the news was held up.
    began = transcript.last_seal[reader]
    was_requested = transcript.events[began] is :arrival(_, :to_merger(_, :seal(_, _)))
    is_reliable = scenario.faults.loss == 0.0 and scenario.faults.late == 0.0
    if was_requested or (is_reliable and began > last_acceptance) {
      expect listed == good
    } else {
      expect listed == good or listed == held
    }

    if listed != held { counts.swept += 1 }
    if listed != good { counts.spoiled += 1 }
  }

  counts
}

test "a sweep takes out just the superseded blocks, under any script and any faults" (
  drawn: DrawnJob,
) {
  _ = check_sweeps(with_sweep(drawn.scenario(), true))
}

test "on busy jobs some files are swept, and some seal themselves too early for that" {
  late = each(0.0, 20.0)
  var swept = 0, spoiled = 0
  for seed in 0..30 {
    counts = check_sweeps(Scenario {
      job: Job { ..small_job, producers: 8, readers: 16, chunk_size: 3, sweep: true },
      workload: Workload { seed, task_failures: 20.0 },
      faults: NetworkFaults { duplicates: 20.0, late },
      crashes: Crashes { per_hour: 600.0, downtime: 10ms },
    })

    swept += counts.swept
    spoiled += counts.spoiled
  }

  expect swept > 0 and spoiled > 0
}
