# premerge

Simulates a job that totals viewing minutes. Thousands of producers each make a tiny block for every
reader, and push it ahead to a merger near that reader. Each reader then fetches a few merged chunks
and the leftover originals, in place of thousands of blocks. Meanwhile messages are lost, repeated
and delayed, attempts stall or die, and mergers crash.

## Running it

    stet build
    tmp/main

That runs 2,000 producers and 100 readers, once with mergers and once without, and prints:

    Attempts  2,000 accepted, 46 superseded
    Messages  277,857 sent, 5,611 lost, 2,776 duplicated, 2,859 late
    Pushes    194,017 merged, 5,614 repeated, 2 too late, 958 lost in crashes
    Mergers   9 crashes
    Files     100 sealed, 0 given up on
    Chunks    5,470 usable, 649 bypassed
    Blocks    173,283 from chunks, 26,717 from originals

                 Without merging  With merging
    Disk reads           204,388        32,907
    Disk writes            2,028         8,161
    Disk time          1667.62 s      352.59 s
    Job time            167.82 s       90.10 s

    Viewing minutes: 60,271,617
    Disk reads saved: 171,481 (83.9%)

The same options always give the same run. `--help` lists the sizes and fault rates that you can set.

    tmp/main --by-reader                       # each reader's total
    tmp/main --chunk-size 8 --seal-wait 5s     # smaller chunks, and more time for late pushes
    tmp/main --crash-rate 1e9 --downtime 24h   # every merger dies
    tmp/main --producers 4 --readers 1 --chunk-size 2 --task-failures 20 --seed 2 --trace

The last one prints every message of a small job in which a chunk is bypassed. There, `3.1` is
producer 3's attempt 1. Ten million blocks take about 40 seconds and 1.4 GB.

## Replaying an incident

`--script FILE` gives a job your own minutes and faults, one instruction to a line, in any order:

    minutes 0.0 10 1      # one number for each reader
    takes 0.0 1s          # how long it runs before it pushes
    dies 1.0 after 1      # it pushes for the first reader, and never reports
    lose 2.0 to 0         # the network loses the push for reader 0
    delay 3.0 to 1 by 1h
    repeat 0.0 to 0 after 200ms
    crash 1 at 5s for 1s  # counted from the job's start

With a script, the six fault rates default to 0, and whatever no line settles follows from the seed
and the rates. A merger that has a scripted crash has no others. A line about an attempt or a push
that never happens does nothing. The run without mergers follows `minutes`, `takes` and `dies` too.

The command exits with 2 and names the first line that's malformed, is out of range for the job, or
clashes with an earlier one. A clash is a second `minutes`, `takes` or `dies` for an attempt, a second
instruction for a push, or crashes of a merger that overlap or touch.

## Accounting for every block

`--audit` prints a table in place of the report, with a script or without. For the script above,
`tmp/main --producers 4 --readers 2 --chunk-size 2 --script incident.txt --audit` prints:

    reader,minutes,merged,no_list,displaced,bypassed,gave_up,lost,late,crash
    0,120,2,0,1,0,0,1,0,0
    1,1149,3,0,0,0,0,0,1,0
    all,1269,5,0,1,0,0,1,1,0

`merged` counts the blocks that a reader consumed from chunks. Each one that it consumed as an
original is under the first of these that fits:

| Column | Cause |
|-|-|
| `no_list` | The reader started without a list of contents, as with `--mergers 0`. |
| `displaced` | The list has another attempt of that producer, or one was swept out of the listed file. |
| `bypassed` | The block is listed in a bypassed chunk. |
| `gave_up` | It's listed in a usable chunk. |
| `lost` | The network lost its push. Finding the merger down isn't this. |
| `late` | No copy had reached the merger, up or down, when the file last began to seal. |
| `crash` | Any other, such as one that a crash erased. |

The default job's last row is `all,60271617,173283,0,651,20083,0,991,2,4990`, so most of its
originals were in bypassed chunks. An audit takes about half as much memory again as a report.

## Sweeping out superseded blocks

With `--sweep`, the coordinator tells the mergers which attempts were accepted, and they take the
others' blocks out of each file as it's sealed. The rest keep their order and close up, with no extra
disk operation. With chunks of 3 and 1.0 superseded, `[0.0 1.0 2.0][3.0]` becomes `[0.0 2.0 3.0]`,
which is what the trace shows. Producer 1's accepted block is still fetched as an original, and the
swept one still counts as "merged" among the pushes.

The default job then bypasses no chunk, and saves 93.6% of its disk reads in place of 83.9%.

**A file that's already sealed isn't swept,** because a sealed file never changes. A file with a block
from every producer seals itself, and if that's done before its merger hears which attempts were
accepted, its spoiled chunks are bypassed as usual. That's common when no push is lost.

## The nodes

| Node | Its rules | What it does |
|-|-|-|
| Worker | src/worker.stet | Runs attempts, pushes each block once, and keeps the originals. |
| Merger | src/merger.stet | Appends each producer's first block to the reader's file, and seals the file when it's complete or when asked. With `--sweep`, sweeps it as it's sealed. |
| Coordinator | src/coordinator.stet | Accepts each producer's first attempt to report, asks for the remaining seals `--seal-wait` after the last one, and starts the readers. With `--sweep`, tells the mergers the accepted attempts. |
| Reader | src/reader.stet | Plans its fetches from the file's list of contents, and uses originals if its merger goes silent. |

src/protocol.stet has their messages, and src/simulation.stet runs them on a simulated clock, network
and disks. src/script.stet holds a script, and src/audit.stet watches a run's events, which it can't
change. NOTES.md has the timings and the smaller rules.

## What's proved, and what's tested

Proved of each node, for any messages in any order, as long as it doesn't panic:
- **Worker.** A block has the log's minutes for its attempt and reader, whether it's pushed or
  fetched, and a request for an original gets that very block. No original is ever discarded.
- **Merger.** No message or crash changes a sealed file, and all of it is recorded as being on disk.
  A file holds only blocks that were pushed for its reader, and never two from one producer. A merger
  announces and serves only sealed files: a list of contents says exactly what each chunk holds, and
  a chunk is served just as it is in the file. It answers each request for a sealed file's list or
  one of its chunks. A file takes each producer's first block until it's complete or a seal is
  requested, and isn't sealed until the disk says so. A crash keeps just what's recorded as on disk.
  No message takes a block out of a file if it's from one of the accepted attempts that the merger was
  last sent, or if it was sent none. If it has them when a seal reaches the disk, the file keeps just
  their blocks, in order.
- **Coordinator.** It accepts each producer's first attempt to report, and never replaces it. Each
  reader that it starts is sent those attempts, and the list of contents that was announced for that
  reader, if one has arrived. The job's totals are the ones that the running readers reported, each
  under its own reader, and there are none until all have. Any attempts that it tells a merger to
  sweep for are the accepted ones, and it tells none without `--sweep`.
- **Reader.** It reports only its tally's total. A tally has one just when it has consumed exactly
  one block from each accepted attempt, and it's the sum of those blocks. A reader never asks for a
  superseded original, or for a chunk that's listed with a superseded attempt. As long as chunks
  arrive as listed and originals are its own accepted ones, it has a fetch in flight until it has a
  total, even after giving up on its merger, and then it reports. Each fetch in flight has been
  requested, with a timer, and is requested again whenever it's overdue.

Proved of the parts together, in src/planning.stet and src/exactly_once.stet:
- A plan has every listed chunk whose attempts are all accepted, once, and no other chunk. It has an
  original for each producer that those chunks lack, once, and no other original.
- A plan made from a sealed file's list brings exactly one block from each accepted attempt, and no
  other block. In any order and with any repeats, they complete a tally, whose total is the sum of
  the originals. That takes as given that an accepted attempt pushed the same block that it kept.

Proved of a script, once it has been read: the log has the minutes that it gives an attempt, and the
attempt is dealt the time and the death that it gives. That a worker then keeps to those two is only
tested.

Proved of the audit: it keeps a tally of its own for each reader, and a row's eight counts add up to
the blocks in that tally. `merged` has just those from chunks. A row is made only from a complete
tally, which is checked on every call, and then adds up to the number of accepted attempts.

Proved of the command: the options that are given become the scenario unchanged, and no report or
audit is made from a run that hasn't passed the check below. `--trace` prints as the job runs, so it
comes before the check.

Checked on every run: every reader has a total, which equals a direct sum of the accepted attempts
from the viewing log, with any scripted minutes. The program panics if not. The check itself is only
tested.

Checked at every event: the simulated clock hasn't reached its end, where delays would take no time.

The proofs stop at each node's outbox, and none is about a whole running job. So these are only
tested, on whole jobs with generated sizes, faults and scripts, on fixed jobs, or on each part alone:
- that the simulation hands each message to the right node unaltered, and that no node panics;
- that a write has finished when the disk says so, and so before a seal is announced;
- when seals are requested, how long timers run, when readers get their turns, and that jobs finish,
  even with every merger down;
- that a merger does write each full chunk, and seal a file that's complete or that it's asked to;
- that the mergers hear of the accepted attempts in time to sweep, that a list of contents names what
  was swept out, and that a sweep changes no push, write or crash before the readers start;
- which worker and merger each task uses, and how the log and the faults follow from the seed;
- the simulated network, disks and crashes;
- how a script is read or refused, and that its pushes and crashes happen as it says;
- that the audit's tally consumes what the reader's does, and which cause each original is under,
  both against a slow model, and that a run is the same with the audit as without;
- that the command reads its options, fills in their defaults and runs that scenario, its trace, and
  the numbers that the report and the audit print.
