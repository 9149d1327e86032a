# Notes

## Rules that must always hold
1. Nothing counts twice and nothing is left out: a reader's total is the sum of exactly one block
   from each producer's accepted attempt, under any script, and with `--sweep` or without.
2. A producer has one accepted attempt, which is never replaced, so all readers count the same one.
3. A sealed file never changes, whatever arrives later, and even if its merger crashes.
4. A sealed file's list of contents is exact.
5. A merged chunk that holds a superseded attempt is bypassed, and original blocks are read instead.
6. Merging is only a shortcut: the job finishes with the right totals even if every merger is down.
7. The audit has every consumed block in exactly one column, so each reader's eight counts add up to
   the number of producers.
8. Asking for the audit never changes what happens in a run.
9. A sweep never takes out a block of an accepted attempt.
10. Merging never changes an answer: a job's accepted attempts, and so each reader's total, are those
    that it has with `--mergers 0`, whatever is lost, late or crashed, and even in a tie.
11. A sweep doesn't disturb the merging. Until either run ends, each push arrives at the same time with
    `--sweep` as without. It's taken in both runs or refused in both, unless its merger has crashed
    since the first reader started. Before that start, the writes and crashes are the same too. A
    reader has started once the coordinator's message has reached it.
12. Every instruction that's given in a script is either read or refused.

## Other rules

### Producers and readers
- Reader `r` uses merger `r % mergers`, and attempt `n` of producer `p` runs on worker
  `(p + n) % workers`.
- Up to four producers, and later four readers, run at once for each worker. No reader starts until
  every producer has an accepted attempt, and each has up to four fetches in flight.
- An attempt takes 1 to 3 s, unless it straggles or a script gives its time. If a producer has no
  accepted attempt 5 s after its first started, it gets another, then another 10 s later, and so on.
- Two attempts of one producer may differ. Unless a script says otherwise they always do, since a
  later one reads more minutes from the log. So the totals depend on which attempts were accepted.
- A request or a report that gets no answer is repeated each second.

### Mergers
- A merger gets five requests, and so 5 s, to answer, whether it's busy or dead, since merging mustn't
  hold the job up. After five for a seal, the reader is started without its file, unless the list of
  contents arrives while it waits for its turn. After five for a chunk, the reader fetches originals
  for all that it lacks. Either way the report calls the file "given up on", and also "sealed" if its
  merger did seal it.
- Only mergers crash. An attempt can die before it reports, but the coordinator, the readers and the
  workers' disks never fail.
- A crash loses a merger's unfinished chunks and unfinished writes, and reopens a file whose seal
  wasn't yet on disk. A write is never torn. Messages to a merger are lost while it's down.
- If a complete file is reopened, or its announcement is lost, it waits for `--seal-wait` like the rest.
- With `--sweep`, the coordinator tells every merger the accepted attempts once it has them all, and
  again in each request for a seal, so a file that's sealed on request is always swept. A crash makes a
  merger forget them. If it doesn't know them when a file becomes complete, it asks once. These messages
  are traced and counted, and meet the fault rates.

### The network, the disks and the clock
- A message takes 1 to 3 ms, or a tenth of that between a reader and its merger.
- A disk does one operation at a time, at 8 ms plus 40 µs for each block. A repeated request for a
  read that's still queued costs nothing, and any other repeat is read again.
- The network draws its faults from separate random streams: one for pushes, one for each file's seal
  and chunks, one for the sweep's own messages, and one for all the rest. So two runs of a seed, with
  mergers and without, can still meet different faults once their readers start.
- The mergers share one stream of random crashes, so scripting one merger's moves the others'.
- A run ends when the coordinator has the last total. Disk work that's unfinished then isn't counted.
- The simulated clock ends at about 36,000 years. If either run gets that far, the command says so
  and exits with 1, without a report.

### Options and scripts
- Sizes and waits have no limits. Too large a job runs out of memory. Every crash is simulated, even
  while nothing else happens, so at the default rates a century of `--seal-wait` takes about 20 s.
- `--loss` and `--task-failures` have to be below 100, or the job could never finish. A bad option
  exits with 2.
- A script's numbers are plain digits, with no sign, and its words are in lower case. An attempt's
  number is out of range above 2^56. A comment runs to the next LF, and needn't be UTF-8. A line with a
  bare CR is refused for that, whatever else is wrong with it.
- A line settles only what it says. An attempt with a `takes` never straggles, but may still die at
  the rate that's given. No rate applies to a scripted push, though it can find its merger down.
- A `delay` counts as late even if it's by 0s. A scripted crash ignores `--downtime`. One that's for 0s
  still erases what wasn't on disk, and one that's due after the job's end never happens.

### The report and the audit
- A producer's second block for a file is refused, even if the first was from a superseded attempt.
  The report calls that push "repeated", or "too late" if the file had begun to seal.
- The report's "lost" messages include those that found their merger down. Such a push isn't in the
  "Pushes" row, which has only those that a merger received. Each copy of a duplicated message counts
  as lost or late by itself.
- "Disk reads saved" compares two simulated runs of the same seed and fault rates, so it includes
  repeated reads, and can be negative.
- The audit goes by the first start that reached a reader, even if a later one had a list of contents.
  A block counts as `merged` if its chunk came before its original, even after the reader gave up.
