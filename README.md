# premerge

Simulates a job that totals viewing minutes. Thousands of producers each make a tiny block for every
reader, and push it ahead to a merger near that reader. Each reader then fetches a few merged chunks
and the leftover originals, in place of thousands of blocks. Meanwhile messages are lost, repeated
and delayed, attempts stall or die, and mergers crash.

## Running it

    stet build
    tmp/main

That runs 2,000 producers and 100 readers, once with mergers and once without, and prints:

    Attempts  2,000 accepted, 46 superseded
    Messages  277,857 sent, 5,611 lost, 2,776 duplicated, 2,859 late
    Pushes    194,017 merged, 5,614 repeated, 2 too late, 958 lost in crashes
    Mergers   9 crashes
    Files     100 sealed, 0 given up on
    Chunks    5,470 usable, 649 bypassed
    Blocks    173,283 from chunks, 26,717 from originals

                 Without merging  With merging
    Disk reads           204,388        32,907
    Disk writes            2,028         8,161
    Disk time          1667.62 s      352.59 s
    Job time            167.82 s       90.10 s

    Viewing minutes: 60,271,617
    Disk reads saved: 171,481 (83.9%)

The same options always give the same run. `--help` lists the sizes and fault rates that you can set.

    tmp/main --by-reader                       # each reader's total
    tmp/main --chunk-size 8 --seal-wait 5s     # smaller chunks, and more time for late pushes
    tmp/main --crash-rate 1e9 --downtime 24h   # every merger dies
    tmp/main --producers 4 --readers 1 --chunk-size 2 --task-failures 20 --seed 2 --trace

The last one prints every message of a small job in which a chunk is bypassed. There, `3.1` is
producer 3's attempt 1. Ten million blocks take about 40 seconds and 1.4 GB.

## The nodes

| Node | Its rules | What it does |
|-|-|-|
| Worker | src/worker.stet | Runs attempts, pushes each block once, and keeps the originals. |
| Merger | src/merger.stet | Appends each producer's first block to the reader's file, and seals the file when it's complete or when asked. |
| Coordinator | src/coordinator.stet | Accepts each producer's first attempt to report, asks for the remaining seals `--seal-wait` after the last one, and starts the readers. |
| Reader | src/reader.stet | Plans its fetches from the file's list of contents, and uses originals if its merger goes silent. |

src/protocol.stet has their messages, and src/simulation.stet runs them on a simulated clock, network
and disks. NOTES.md has the timings and the smaller rules.

## What's proved, and what's tested

Proved of each node, for any messages in any order, as long as it doesn't panic:
- **Worker.** A block has the log's minutes for its attempt and reader, whether it's pushed or
  fetched, and a request for an original gets that very block. No original is ever discarded.
- **Merger.** No message or crash changes a sealed file, and all of it is recorded as being on disk.
  A file holds only blocks that were pushed for its reader, and never two from one producer. A merger
  announces and serves only sealed files: a list of contents says exactly what each chunk holds, and
  a chunk is served just as it is in the file. It answers each request for a sealed file's list or
  one of its chunks. A file takes each producer's first block until it's complete or a seal is
  requested, and isn't sealed until the disk says so. A crash keeps just what's recorded as on disk.
- **Coordinator.** It accepts each producer's first attempt to report, and never replaces it. Each
  reader that it starts is sent those attempts, and the list of contents that was announced for that
  reader, if one has arrived. The job's totals are the ones that the running readers reported, each
  under its own reader, and there are none until all have.
- **Reader.** It reports only its tally's total. A tally has one just when it has consumed exactly
  one block from each accepted attempt, and it's the sum of those blocks. A reader never asks for a
  superseded original, or for a chunk that's listed with a superseded attempt. As long as chunks
  arrive as listed and originals are its own accepted ones, it has a fetch in flight until it has a
  total, even after giving up on its merger, and then it reports. Each fetch in flight has been
  requested, with a timer, and is requested again whenever it's overdue.

Proved of the parts together, in src/planning.stet and src/exactly_once.stet:
- A plan has every listed chunk whose attempts are all accepted, once, and no other chunk. It has an
  original for each producer that those chunks lack, once, and no other original.
- A plan made from a sealed file's list brings exactly one block from each accepted attempt, and no
  other block. In any order and with any repeats, they complete a tally, whose total is the sum of
  the originals. That takes as given that an accepted attempt pushed the same block that it kept.

Proved of the command: the options become the scenario unchanged, and no report is made from a run
that hasn't passed the check below. `--trace` prints as the job runs, so it comes before the check.

Checked on every run: every reader has a total, which equals a direct sum of the accepted attempts
from the viewing log. The program panics if not. The check itself is only tested.

Checked at every event: the simulated clock hasn't reached its end, where delays would take no time.

The proofs stop at each node's outbox, and none is about a whole running job. So these are only
tested, on whole jobs with generated sizes and faults, on fixed jobs, or on each part alone:
- that the simulation hands each message to the right node unaltered, and that no node panics;
- that a write has finished when the disk says so, and so before a seal is announced;
- when seals are requested, how long timers run, when readers get their turns, and that jobs finish,
  even with every merger down;
- that a merger does write each full chunk, and seal a file that's complete or that it's asked to;
- which worker and merger each task uses, and how the log and the faults follow from the seed;
- the simulated network, disks and crashes;
- that the command reads its options and runs that scenario, its trace, and the report's numbers.
