import ./blocks { Accepted }
import ./disk { DiskUsage }
import ./merger { PushCounts }
import ./network { Traffic }
import ./reader { PickupCounts }

// No real job ends like this. Every count is different, so that none can stand in for another.
fn merged_outcome() -> Outcome {
  Outcome {
    totals: [1_000_000, 20_000, 300],
    accepted: Accepted { numbers: [0, 1, 0, 2, 0] },
    elapsed: 61_250ms,
    attempts: 12,
    sealed_files: 3,
    merger_crashes: 1,
    traffic: Traffic { sent: 9_001, lost: 92, duplicated: 93, late: 94 },
    disks: DiskUsage { reads: 1_500, writes: 610, busy: 17_500ms },
    pushes: [
      PushCounts { merged: 1_000, repeated: 200, too_late: 300, lost_in_crash: 400 },
      PushCounts { merged: 11, repeated: 22, too_late: 33, lost_in_crash: 44 },
    ],
    pickups: [
      PickupCounts {
        chunks_planned: 500,
        chunks_bypassed: 600,
        blocks_from_chunks: 7_000,
        blocks_from_originals: 8_000,
        gave_up_on_merger: true,
      },
      PickupCounts {
        chunks_planned: 50,
        chunks_bypassed: 60,
        blocks_from_chunks: 70,
        blocks_from_originals: 80,
      },
      PickupCounts {
        chunks_planned: 4,
        chunks_bypassed: 6,
        blocks_from_chunks: 9,
        blocks_from_originals: 8,
        gave_up_on_merger: true,
      },
    ],
  }
}

// Its other counts are never printed.
fn unmerged_outcome(reads: Int) -> Outcome {
  Outcome {
    totals: [],
    accepted: Accepted { numbers: [] },
    elapsed: 120_750ms,
    attempts: 0,
    sealed_files: 0,
    merger_crashes: 0,
    traffic: Traffic {},
    disks: DiskUsage { reads, writes: 55, busy: 36_100ms },
    pushes: [],
    pickups: [],
  }
}

test "each count in the summary is under its own label" {
  expected = """
    Attempts  5 accepted, 7 superseded
    Messages  9,001 sent, 92 lost, 93 duplicated, 94 late
    Pushes    1,011 merged, 222 repeated, 333 too late, 444 lost in crashes
    Mergers   1 crash
    Files     3 sealed, 2 given up on
    Chunks    554 usable, 666 bypassed
    Blocks    7,079 from chunks, 8,088 from originals

                 Without merging  With merging
    Disk reads             4,500         1,500
    Disk writes               55           610
    Disk time            36.10 s       17.50 s
    Job time            120.75 s       61.25 s

    Viewing minutes: 1,020,300
    Disk reads saved: 3,000 (66.7%)
    """
  expect summary(merged_outcome(), unmerged_outcome(reads: 4_500)) == expected
}

test "the saving is negative if merging took more reads" {
  expect summary(merged_outcome(), unmerged_outcome(reads: 1_200)).ends_with("saved: -300 (-25.0%)")
}

test "each reader's row has its own counts" {
  expected = """
    Reader    Minutes  Blocks from chunks  Originals  Chunks bypassed
         0  1,000,000               7,000      8,000              600
         1     20,000                  70         80               60
         2        300                   9          8                6

    """
  expect by_reader(merged_outcome()) == expected
}
