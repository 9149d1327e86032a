# premerge

premerge simulates a job that totals a streaming service's viewing minutes, and reports how many disk
reads are saved by merging the job's small pieces before they're picked up. Meanwhile messages are
lost, repeated and delayed, tasks stall or die, and mergers crash, and still nothing may count twice.
Use it to try out sizes and fault rates, or to replay an incident and see where every piece went.

## How a job works

Thousands of **producers** each read one part of the viewing log, and make a tiny **block** of minutes
for every **reader**. Each reader totals one title, so it needs one block from every producer. Fetching
those one by one would take a disk read for each.

Producers run on **workers**, and each run of one is an **attempt**. If an attempt is slow or dies, the
**coordinator** starts another. The first of them to report that it has finished is **accepted**, and
the others are **superseded**. Only the accepted attempt's blocks may count. Attempts are numbered from
0, and `3.1` means producer 3's attempt 1.

A worker keeps the **original** of each block, and also **pushes** a copy to a **merger** near that
block's reader. The merger appends it to the reader's **file**, which is written and read in **chunks**
of 32 blocks by default. Once the file has a block from every producer, or the coordinator has stopped
waiting for late pushes, the merger **seals** it. A sealed file never changes, and its **list of
contents** says which attempts are in each chunk.

The reader then fetches those chunks, and the originals of any blocks that they lack. If a chunk holds
a block from a superseded attempt, the reader **bypasses** that whole chunk and fetches originals
instead.

## Running it

Build the program and run it from the project's top folder:

    stet build
    tmp/main

That runs a job of 2,000 producers and 100 readers, once with mergers and once without, and prints:

    Attempts  2,000 accepted, 52 superseded
    Messages  276,821 sent, 5,535 lost, 2,672 duplicated, 2,836 late
    Pushes    194,006 merged, 5,339 repeated, 1 too late, 1,112 lost in crashes
    Mergers   9 crashes
    Files     100 sealed, 0 given up on
    Chunks    5,492 usable, 633 bypassed
    Blocks    173,828 from chunks, 26,172 from originals

                 Without merging  With merging
    Disk reads           204,388        32,392
    Disk writes            2,028         8,155
    Disk time          1667.62 s      348.41 s
    Job time            167.82 s       91.87 s

    Viewing minutes: 60,283,905
    Disk reads saved: 171,996 (84.2%)

The first seven rows say what happened in the run with mergers, and the table compares the two runs.

Merging never changes the answer. A job accepts the attempts that it does with `--mergers 0`, and so
has the same totals, whatever its mergers, chunks, seal wait, sweep, crashes and scripted pushes. You
can check that by adding `--mergers 0`. **Take any `crash` lines out of your script first,** or it's
refused, since that job has no merger to crash.

The same options always give the same run. `--help` lists the sizes and fault rates that you can set.

    tmp/main --by-reader                       # each reader's total
    tmp/main --chunk-size 8 --seal-wait 5s     # smaller chunks, and more time for late pushes
    tmp/main --crash-rate 1e9 --downtime 24h   # every merger dies
    tmp/main --producers 4 --readers 1 --chunk-size 2 --task-failures 20 --seed 23 --trace

The last one prints every message of a small job, in which 3.0 is superseded and its chunk is bypassed.

**Large jobs take time and memory.** `tmp/main --producers 10000 --readers 1000` has ten million blocks,
and takes about 15 seconds and 1.4 GB. A job is also slow if many readers queue at a few disks, so
`tmp/main --producers 10 --readers 40000 --workers 10000` takes two or three minutes.

**A busy merger counts as dead,** so a backlog of writes can waste all the merging. This job has no
faults at all, and saves nothing:

    tmp/main --workers 100 --readers 400 --loss 0 --duplicates 0 --late 0 \
      --stragglers 0 --task-failures 0 --crash-rate 0

Its audit, which is described below, only says `no_list`. More mergers, larger chunks or a longer wait
cure that. With any one of `--mergers 20`, `--chunk-size 64` and `--seal-wait 10s` added, it saves over
96% of its reads.

## Replaying an incident

`--script FILE` gives a job your own minutes and faults, one instruction to a line, in any order. To
try it, save these lines as incident.txt:

    minutes 0.0 10 1      # one number for each reader
    takes 0.0 1s          # how long it runs before it pushes
    dies 1.0 after 1      # it pushes for the first reader, and never reports
    lose 2.0 to 0         # the network loses the push for reader 0
    delay 3.0 to 1 by 1h
    repeat 0.0 to 0 after 200ms
    crash 1 at 5s for 1s  # counted from the job's start

Then replay them in a job that has four producers and two readers:

    tmp/main --producers 4 --readers 2 --chunk-size 2 --script incident.txt

With a script, the six fault rates default to 0, and whatever no line settles follows from the seed
and the rates. A merger that has a scripted crash has no others. A line about an attempt or a push
that never happens does nothing. The run without mergers follows `minutes`, `takes` and `dies` too.

The command exits with 2 and names the first line that's malformed, is out of range for the job, or
clashes with an earlier one. A clash is a second `minutes`, `takes` or `dies` for an attempt, a second
instruction for a push, or crashes of a merger that overlap or touch. Lines end in LF or CR LF. Any
other CR makes its line malformed, even in a comment.

A second `--script` is refused too, even for the same file. Any other option that's repeated keeps its
last value.

## Accounting for every block

`--audit` prints a table in place of the report, with a script or without. Once you've saved
incident.txt as above, run:

    tmp/main --producers 4 --readers 2 --chunk-size 2 --script incident.txt --audit

It prints a row for each reader, and one for all of them:

    reader,minutes,merged,no_list,displaced,bypassed,gave_up,lost,late,crash
    0,120,2,0,1,0,0,1,0,0
    1,1149,3,0,0,0,0,0,1,0
    all,1269,5,0,1,0,0,1,1,0

`merged` counts the blocks that a reader consumed from chunks. Each one that it consumed as an
original is under the first of these that fits:

| Column | Cause |
|-|-|
| `no_list` | The reader started without a list of contents, as with `--mergers 0`. |
| `displaced` | The list has another attempt of that producer, or `--sweep` took one out of the listed file. |
| `bypassed` | The block is listed in a bypassed chunk. |
| `gave_up` | It's listed in a usable chunk, but the reader gave up on its merger. |
| `lost` | The network lost its push. Finding the merger down isn't this. |
| `late` | No copy had reached the merger, up or down, when the file last began to seal. |
| `crash` | None of those fits, as when a crash erased it. |

The last row of `tmp/main --audit` is `all,60283905,173828,0,634,19544,0,944,0,5050`, so most of the
default job's originals were in bypassed chunks. An audit takes about half as much memory again as a
report.

## Sweeping out superseded blocks

With `--sweep`, the coordinator tells the mergers which attempts were accepted, and they take the
others' blocks out of each file as it's sealed. The rest keep their order and close up, with no extra
disk operation. With chunks of 3 and 1.0 superseded, `[0.0 1.0 2.0][3.0]` becomes `[0.0 2.0 3.0]`,
which is what the trace shows. Producer 1's accepted block is still fetched as an original, and the
swept one still counts as "merged" among the pushes.

`tmp/main --sweep` bypasses no chunk, and saves 93.7% of its disk reads in place of 84.2%.

To see what the sweep did, run a job with it and without. Until either run ends, each push arrives at
the same time in both, and is taken in both or refused in both. **The one exception** is that a merger
may take different pushes once it has crashed after the first reader started. Readers fetch other
chunks after a sweep, so the crash may find other writes unfinished.

**A sealed file is never swept,** because a sealed file never changes. A file with a block from every
producer seals itself, and doesn't wait for the sweep's messages, even if they're lost. If it's sealed
before its merger hears which attempts were accepted, its spoiled chunks are bypassed as usual. That's
common when no push is lost. It also happens at the default rates in smaller jobs:
`tmp/main --producers 200 --sweep` bypasses 64 chunks.

## The nodes

| Node | Its rules | What it does |
|-|-|-|
| Worker | src/worker.stet | Runs attempts, pushes each block once, and keeps the originals. |
| Merger | src/merger.stet | Appends each producer's first block to the reader's file, and seals the file when it's complete or when asked. With `--sweep`, sweeps it as it's sealed. |
| Coordinator | src/coordinator.stet | Accepts each producer's first attempt to report, asks for the remaining seals `--seal-wait` after the last one, and starts the readers. With `--sweep`, tells the mergers the accepted attempts. |
| Reader | src/reader.stet | Plans its fetches from the file's list of contents, and uses originals if its merger goes silent. |

src/protocol.stet has their messages, and src/simulation.stet runs them on a simulated clock, network
and disks. All that's random comes from src/streams.stet. src/script.stet holds a script, and
src/audit.stet watches a run, which it can't change. NOTES.md has the rules that must always hold, the
timings and the smaller rules.

Each module's own tests are beside it. Those in src/jobs/ run whole jobs, and those in src/command/ run
the command. test/run.sh runs the built program on jobs of real size. To check a change, run
`stet prove --thorough`, and then `stet test --thorough --scripts`.

## What's proved, and what's tested

In short, these things are proved of each node by itself, for any messages in any order, as long as it
doesn't panic:
- A reader reports a total only when it has counted exactly one block from each accepted attempt.
- A reader never asks for a chunk that's listed with a superseded attempt.
- A sealed file never changes, and its list of contents is exact.
- The coordinator never replaces an accepted attempt.
- A sweep takes out no block of the attempts that its merger was told to keep.

No proof is about a whole running job. That jobs finish, that merging changes no total, and how many
reads are saved are only tested. Every run also checks its own totals against the viewing log. The rest
of this section has the details.

**Checked on every run.** Every reader has a total, which equals a direct sum of the accepted attempts
from the viewing log, with any scripted minutes. The program panics if not. The check itself is only
tested. Before a report, it also checks that each reader has the same total in both runs, and panics if
not. An audit has only one run, so it skips that. At every event, it checks that the simulated clock
hasn't reached its end.

**Proved of each node,** for any messages in any order, as long as it doesn't panic:
- Worker
  - A block has the log's minutes for its attempt and reader, whether it's pushed or fetched.
  - A request for an original gets that very block, and no original is ever discarded.
- Merger
  - A file holds only blocks that were pushed for its reader, and never two from one producer. It
    goes on taking each producer's first block until it's complete or a seal is requested.
  - A file isn't sealed until the disk says so. After that, no message or crash changes it.
  - A crash keeps just the blocks that the merger has recorded as on disk, which is all of a sealed
    file.
  - Only sealed files are announced or read, and each request for such a file's list of contents or
    chunks is answered. The list says exactly what each chunk holds, and a chunk is sent as it is.
  - If the merger knows the accepted attempts when a seal reaches the disk, the file keeps just their
    blocks, in order. It never sweeps out a block of one of those attempts, and sweeps nothing if it
    doesn't know them.
- Coordinator
  - It accepts each producer's first attempt to report, and never replaces it.
  - Each reader that it starts is sent those attempts, and its own file's list of contents if that has
    arrived.
  - Any attempts that it tells a merger to keep are the accepted ones. Without `--sweep`, it tells none.
  - The job has totals only once every reader has reported, and each is what that reader reported.
- Reader
  - It reports a total only when it has consumed exactly one block from each accepted attempt, and
    the total is the sum of those blocks.
  - It never asks for a superseded original, or for a chunk that's listed with a superseded attempt.
  - As long as it's sent the blocks that it asked for, it keeps fetching until it has a total, and
    then reports it. That holds even after it gives up on its merger.
  - Each request has a timer. When that runs out, the reader asks again or stops waiting for it.

**Proved of a reader's plan,** which is the chunks and originals that it sets out to fetch:
- The plan has each listed chunk whose attempts are all accepted, and an original for each producer
  that those chunks lack. It has each of them once, and nothing else.
- A plan for a sealed file brings exactly one block from each accepted attempt, and no other block.
  In any order and with any repeats, those blocks give the same total as the originals would. That
  takes as given that an accepted attempt pushed the same block that it kept.

**Proved of a script,** once it has been read: an attempt is given the minutes, the running time and
the death that the script sets for it.

**Proved of the audit,** which keeps its own record of the blocks that each reader consumes: a reader's
eight counts add up to the blocks in that record, and `merged` counts just those from chunks. It checks
that the record is complete before it makes a row, so a row adds up to the number of accepted attempts.

**Proved of the command:** the options, once they've been read, go into the job's settings unchanged.
No report or audit is made from a run whose totals haven't passed the check against the log, and no
report from two runs whose totals differ. `--trace` prints as the job runs, so it comes before the checks.

**Only tested,** on whole jobs with generated sizes, faults and scripts, on fixed jobs, or on each part
alone:
- that the simulation hands each message to the right node unaltered, and that no node panics;
- that a worker does push its blocks, and keeps to the running time and the death that it's given;
- that a merger does write each full chunk, and seal a file that's complete or that it's asked to;
- that a write has finished when the disk says so, and so before a seal is announced;
- that a reader follows its plan, and gives up on its merger only after five requests;
- when seals are requested, how long timers run, when readers get their turns, and that jobs finish,
  even with every merger down;
- that `--sweep` reaches each file that's sealed on request. A file that seals itself can be missed,
  if it fills before the last attempt is accepted, or if messages are lost or late;
- that a job accepts the same attempts, and has the same totals, with mergers as without;
- that a sweep changes no push's arrival, nor whether it's taken unless its merger has crashed since the
  first reader started, and that it changes no write or crash before that start;
- which worker and merger each task uses, and how the log and the faults follow from the seed;
- the simulated network, disks and crashes;
- how a script is read or refused, that none of its instructions is dropped, and that its pushes and
  crashes happen as it says;
- that the audit records the blocks that the reader really consumes, which cause each original is
  under (swept ones too), and that a run is the same with the audit as without;
- that the command reads its options, fills in their defaults and runs that job, its trace, and the
  numbers that the report and the audit print.
