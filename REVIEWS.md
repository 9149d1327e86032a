# Reviews

## 2027-01-09, at 7f1573d

One minor bug. No wrong total, lost block or panic was found.

### What was tried
- 10,000 small jobs with random scripts, half with fault rates too, each with `--sweep` and without.
  Their times were picked to tie, and to fall around writes and seals. A separate program read each
  trace, and checked the totals, the lists of contents, the chunks served, the audit's sums and
  `merged` column, and the report's counts of pushes, losses and crashes. It also compared the two runs.
- Odd scripts: empty, with a byte-order mark, CR LF or control bytes, numbers and times at and past
  their limits, and clashes. Scripts behind a link or a pipe, a folder as one, and a full output.
- Extreme options: 500,000 producers, 200,000 readers, a million workers, chunks of 1 and of 2^63 - 1,
  80% loss, 95% task failures, a crash each millisecond and a year's `--seal-wait`. The slowest run
  was ten million blocks with `--sweep`, at 15 s.

### Bug (minor): `--sweep` can change which pushes a file takes
Input, run once as it is and once with `--sweep`:

    tmp/main --producers 4 --readers 3 --chunk-size 2 --task-failures 20 --late 30 --seed 2455 --trace

**The right answer** is that both runs take the same pushes. The ticket says "Pushes are taken or
refused just as now". NOTES.md says of a file that "its pushes, its writes and any crash before [its
seal reaches the disk] go as without it".

**What it did.** The push of 2.1 reaches file 1 at 9.8954 s in both runs. That file has nothing to sweep.

| | File 1 | Pushes | Reader 1 in `--audit` |
|-|-|-|-|
| Without | `[0.0 1.1][3.1 2.1]` | 11 merged, 2 too late | 4 `merged` |
| With `--sweep` | `[0.0 1.1][3.1]` | 10 merged, 3 too late | 3 `merged`, 1 `late` |

With `--producers 100 --readers 20 --late 10`, the number of merged pushes differs for 46 of the seeds
1 to 200, in either direction. It also differed in a few scripted jobs with no fault rates. The totals
are the same, so this only misleads someone who compares the two runs to see what the sweep did.
README.md promises less, namely no change "before the readers start", and that holds here.

### For the owner to decide
1. **A file that fills before the last attempt is accepted is never swept.** NOTES.md asks about this
   too. The ticket makes no exception, but SPEC.md says that a sealed file never changes. It catches
   the very example in the ticket and README.md, if the job has just those four producers. Run
   `--producers 4 --readers 1 --chunk-size 3 --sweep --trace` with this script:

       takes 0.0 1s
       takes 1.0 1500ms
       takes 2.0 2s
       takes 3.0 2500ms
       dies 1.0 after 1

   The list stays `[0.0 1.0 2.0][3.0]`, and no read is saved. It also means that a better network can
   save less: `--sweep --loss 0` bypasses 266 chunks and saves 89.9%, where `--sweep` alone bypasses
   none and saves 93.6%.
2. **Two lost messages leave a file unswept, even if it fills during `--seal-wait`.** NOTES.md allows
   it, but the ticket says that the sweep catches a block that's merged then. Run
   `--producers 2 --readers 1 --mergers 1 --sweep --trace --loss 10 --seed 259` with this script:

       takes 0.0 1s
       takes 1.0 6s
       takes 1.1 1500ms
       lose 1.0 to 0

   1.0 is accepted at 6.01 s, and 1.1 is merged at 6.50 s. The file is sealed as `[0.0 1.1]`, and its
   chunk is bypassed. Without `--loss` it's `[0.0]`. The total is right either way.

## 2027-01-09, at 03af31d

No new bug. The code hasn't changed since the review above, so its bug and its questions still stand.

### What was tried
- The figures that the first review left out, on 6,000 random scripted jobs of up to 120 producers and
  40 readers, many with fault rates or `--sweep`. A separate program replayed each trace on its own
  disks, files and readers. It checked each of the audit's eight columns, the blocks in `--by-reader`,
  the rows for pushes, files, chunks and blocks, and both runs' reads, writes, disk time and job time.
  - 5,993 matched. In the other seven, events were closer than the trace's 0.1 ms, and they matched
    with a scratch build that prints microseconds.
  - The trace doesn't always show whether a very late list reached its reader. There, the replay took
    the audit's word for it.
- 30 spellings of a time, which a script and `--seal-wait` take or refuse alike. Odd rates and seeds,
  repeated options, odd file names, the program's output as its script, and sizes of 2^63 - 1.
- Large options in pairs, such as many readers with many workers, a million crashes or a ten-year
  `--seal-wait`. The slowest is in 5 below. README.md's figures for memory hold.

### For the owner to decide
The numbers go on from the review above.

3. **The two columns of the report can be runs with different totals, and it doesn't say so.** The
   default job has 60,271,617 minutes. With `--mergers 0`, which is its "Without merging" run, it has
   60,283,905. They differ for all of the seeds 1 to 50. Pushes move the network's random draws, so
   other attempts are accepted. Each total is right for its own attempts, and NOTES.md says that
   totals depend on those. But someone who runs both, to check that nothing counts twice, will think
   that merging changed the answer. A tie does it with no faults at all. With this script,
   `--producers 1 --readers 1 --seed 4` gives 100 minutes, and 900 if `--mergers 0` is added:

       minutes 0.0 100
       minutes 0.1 900
       takes 0.0 6s
       takes 0.1 1s

4. **Instructions can be dropped without a word, in two ways.** `--script a --script b` replays only
   `b`. And a script whose lines end in a bare CR is one line, so if it starts with a comment, none of
   it is replayed. Both exit with 0. Other options also keep their last value, and NOTES.md lets a
   comment hold any bytes, so neither breaks a rule.
5. **A job with few producers, and many readers and workers, is slow to simulate.**
   `--producers 10 --readers 40000 --workers 10000` has 400,000 blocks, and takes about 90 s. With the
   default workers it takes 1 s, and at half the readers and workers, 15 s. All the readers queue at a
   few disks and ask again each second, which makes 33 million messages. That follows NOTES.md's rules.
6. **Treating a busy merger as dead can waste all the merging in a job with no faults.** This rule
   was settled earlier, but it takes less than NOTES.md's example suggests. With the default mergers
   and chunks, `--workers 100 --readers 400` and an empty script gives up on all 400 files, and saves
   0.0%. The same job with the default faults saves 77.4%. The audit only says `no_list`.
