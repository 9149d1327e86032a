# premerge

Simulates a job that totals viewing minutes. Thousands of producers each make a tiny block for every
reader, and push it ahead to a merger near that reader. Each reader then fetches a few merged chunks
and the leftover originals, in place of thousands of blocks. Meanwhile messages are lost, repeated
and delayed, attempts stall or die, and mergers crash.

## Running it

    stet build
    tmp/main

That runs 2,000 producers and 100 readers, once with mergers and once without, and prints:

    Attempts  2,000 accepted, 46 superseded
    Messages  277,857 sent, 1,387 lost, 2,776 duplicated, 2,859 late
    Pushes    194,017 merged, 5,614 repeated, 2 too late, 958 lost in crashes
    Mergers   9 crashes
    Files     100 sealed, 0 given up on
    Chunks    5,470 usable, 649 bypassed
    Blocks    173,283 from chunks, 26,717 from originals

                 Without merging  With merging
    Disk reads           204,388        32,907
    Disk writes            2,028         8,161
    Disk time          1667.62 s      352.59 s
    Job time            167.82 s       90.10 s

    Viewing minutes: 60,271,617
    Disk reads saved: 171,481 (83.9%)

The same options always give the same run. `--help` lists the sizes and fault rates that you can set.

    tmp/main --by-reader                       # each reader's total
    tmp/main --chunk-size 8 --seal-wait 5s     # smaller chunks, and more time for late pushes
    tmp/main --crash-rate 1e9 --downtime 24h   # every merger dies
    tmp/main --producers 4 --readers 1 --chunk-size 2 --task-failures 20 --seed 2 --trace

The last one prints every message of a small job in which a chunk is bypassed. There, `3.1` is
producer 3's attempt 1. Ten million blocks take about 40 seconds and 1.4 GB.

## The nodes

| Node | Its rules | What it does |
|-|-|-|
| Worker | src/worker.stet | Runs attempts, pushes each block once, and keeps the originals. |
| Merger | src/merger.stet | Appends each producer's first block to the reader's file, and seals the file when it's complete or when asked. |
| Coordinator | src/coordinator.stet | Accepts each producer's first attempt to report, asks for the remaining seals `--seal-wait` after the last one, and starts the readers. |
| Reader | src/reader.stet | Plans its fetches from the file's list of contents, and uses originals if its merger goes silent. |

src/protocol.stet has their messages, and src/simulation.stet runs them on a simulated clock, network
and disks. NOTES.md has the timings and the smaller rules.

## What's proved, and what's tested

Proved, for any blocks in any order:
- A reader's tally gives a total just when it has consumed exactly one block from each producer's
  accepted attempt, and the total is the sum of those blocks.
- The coordinator never replaces an accepted attempt.
- No message or crash changes a merger's sealed file, and no file has two blocks from one producer.
- Only a sealed file has a list of contents, which says exactly what each of its chunks holds.
- A plan has every listed chunk whose attempts are all accepted, once, and no other chunk. It has an
  original for each producer that those chunks lack, once, and no other original.

Checked on every run: each reported total equals a direct sum of the accepted attempts from the
viewing log. The program panics if one doesn't.

Only tested, on whole jobs with generated sizes and faults, and on each node alone:
- that the nodes pass on the right blocks, lists and totals, and that readers follow their plans;
- when files are sealed, and that jobs finish, even with every merger down;
- the simulated network and disks, and the report's counts and times.
