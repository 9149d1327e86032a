# Notes

## Open questions
- **Can two attempts of one producer differ?** SPEC.md doesn't say. Here they always do: viewers keep
  watching, so a later attempt reads more minutes from the log. Using a superseded block therefore
  gives a wrong total, and the totals depend on which attempts were accepted.
- **Can an accepted attempt's original blocks be lost?** SPEC.md only has mergers crash. Here an
  attempt can die before it reports, but the coordinator, the readers and the workers' disks never fail.
- **Where does the viewing log come from?** SPEC.md gives no input format, so it's made from the seed.
- **Should the job wait for a merger that's busy, but not down?** SPEC.md leaves the time of a seal
  open. Here it gets 5 s to answer, like a dead one, so a backlog of writes can waste all the merging:
  `--mergers 1 --chunk-size 8 --crash-rate 0` gives up on every file. With `--seal-wait 3m` they're
  sealed, but half are still given up on, over slow chunks. A merger could answer "still busy" instead,
  which would save those reads but delay the readers.
- **Should sizes and waits have limits?** SPEC.md gives none, so there are none. Too large a job runs
  out of memory. Every crash is simulated, even while nothing else happens, so at the default rates a
  century of `--seal-wait` takes about 20 s to run, and the longest wait would take hours.

## Rules that must always hold
1. Nothing counts twice and nothing is left out: a reader's total is the sum of exactly one block
   from each producer's accepted attempt.
2. A producer has one accepted attempt, which is never replaced, so all readers count the same one.
3. A sealed file never changes, whatever arrives later, and even if its merger crashes.
4. A sealed file's list of contents is exact.
5. A merged chunk that holds a superseded attempt is bypassed, and original blocks are read instead.
6. Merging is only a shortcut: the job finishes with the right totals even if every merger is down.

## Other rules
- Each reader totals one title. Reader `r` uses merger `r % mergers`, and attempt `n` of producer `p`
  runs on worker `(p + n) % workers`.
- Up to four producers, and later four readers, run at once for each worker. No reader starts until
  every producer has an accepted attempt, and each has up to four fetches in flight.
- An attempt takes 1 to 3 s. If a producer has no accepted attempt 5 s after its first started, it
  gets another, then another 10 s later, and so on. All but the accepted one count as superseded.
- A request or a report that gets no answer is repeated each second. Pushes are never repeated.
- After five unanswered requests for a seal, the reader is started without its file, unless the list
  of contents arrives while it waits for its turn. After five for a chunk, the reader gives up on the
  file and fetches originals for all that it lacks. A merger that's merely slow is treated the same.
  Either way the report calls the file "given up on", and also "sealed" if its merger did seal it.
- A merger refuses a second block from a producer, even if the first was from a superseded attempt.
  The report calls that push "repeated", or "too late" if the file had begun to seal.
- A crash loses a merger's unfinished chunks and unfinished writes, and reopens a file whose seal
  wasn't yet on disk. A write is never torn. Messages to a merger are lost while it's down.
- If a complete file is reopened, or its announcement is lost, it waits for `--seal-wait` like the rest.
- The report's "lost" messages include those that found their merger down. Such a push isn't in the
  "Pushes" row, which has only those that a merger received. Each copy of a duplicated message counts
  as lost or late by itself.
- A message takes 1 to 3 ms, or a tenth of that between a reader and its merger.
- A disk does one operation at a time, at 8 ms plus 40 µs for each block. A repeated request for a
  read that's still queued costs nothing, and any other repeat is read again.
- "Disk reads saved" compares two simulated runs of the same seed and fault rates, so it includes
  repeated reads, and can be negative. The rest of the report is about the run with mergers, apart
  from the "Without merging" column.
- A run ends when the coordinator has the last total. Disk work that's unfinished then isn't counted.
- The simulated clock ends at about 36,000 years. If either run gets that far, the command says so
  and exits with 1, without a report.
- `--loss` and `--task-failures` have to be below 100, or the job could never finish. A bad option
  exits with 2. Sizes are limited only by memory.
