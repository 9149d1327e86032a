# Notes

## Open questions
- **Can two attempts of one producer differ?** SPEC.md doesn't say. Here they always do: viewers keep
  watching, so a later attempt reads more minutes from the log. Using a superseded block therefore
  gives a wrong total, and the totals depend on which attempts were accepted.
- **Can an accepted attempt's original blocks be lost?** SPEC.md only has mergers crash. Here an
  attempt can die before it reports, but the coordinator, the readers and the workers' disks never fail.
- **Where does the viewing log come from?** SPEC.md gives no input format, so it's made from the seed.

## Rules that must always hold
1. Nothing counts twice and nothing is left out: a reader's total is the sum of exactly one block
   from each producer's accepted attempt.
2. A producer has one accepted attempt, which is never replaced, so all readers count the same one.
3. A sealed file never changes, whatever arrives later, and even if its merger crashes.
4. A sealed file's list of contents is exact.
5. A merged chunk that holds a superseded attempt is bypassed, and original blocks are read instead.
6. Merging is only a shortcut: the job finishes with the right totals even if every merger is down.
