#!/bin/sh
# Runs the built program, $PROGRAM, on jobs of real size.
set -eu

expect_line() {
  grep -qxE -- "$2" "$1" || { echo "expected '$2' in:"; cat "$1"; exit 1; }
}

# With no faults, a million blocks are read as 200 files of 100 chunks.
"$PROGRAM" --producers 5000 --readers 200 --chunk-size 50 --loss 0 --duplicates 0 --late 0 \
  --stragglers 0 --task-failures 0 --crash-rate 0 > calm
expect_line calm 'Blocks +1,000,000 from chunks, 0 from originals'
expect_line calm 'Disk reads saved: 980,000 \(98.0%\)'

# The default job has every kind of fault, still saves most reads, and is the same each time.
"$PROGRAM" > first
"$PROGRAM" > second
diff first second
expect_line first 'Pushes +[1-9].* merged, [1-9].* repeated, [1-9].* too late, [1-9].* lost in crashes'
expect_line first 'Chunks +[1-9].* usable, [1-9].* bypassed'
expect_line first 'Disk reads saved: .* \(8[0-9].[0-9]%\)'

# README.md shows this report, so change them together.
diff - first <<'END'
Attempts  2,000 accepted, 46 superseded
Messages  277,857 sent, 5,611 lost, 2,776 duplicated, 2,859 late
Pushes    194,017 merged, 5,614 repeated, 2 too late, 958 lost in crashes
Mergers   9 crashes
Files     100 sealed, 0 given up on
Chunks    5,470 usable, 649 bypassed
Blocks    173,283 from chunks, 26,717 from originals

             Without merging  With merging
Disk reads           204,388        32,907
Disk writes            2,028         8,161
Disk time          1667.62 s      352.59 s
Job time            167.82 s       90.10 s

Viewing minutes: 60,271,617
Disk reads saved: 171,481 (83.9%)
END

# If the mergers all die at once, the job finishes on the originals.
"$PROGRAM" --crash-rate 1e9 --downtime 24h > dead
expect_line dead 'Blocks +0 from chunks, 200,000 from originals'

# The default job's audit has its report's minutes and blocks. README.md shows this row.
"$PROGRAM" --audit > audit
expect_line audit 'all,60271617,173283,0,651,20083,0,991,2,4990'

# A sweep wins back those 20,083 bypassed blocks, with the same pushes and writes, as README.md says.
"$PROGRAM" --sweep --audit > swept_audit
expect_line swept_audit 'all,60271617,193366,0,651,0,0,991,2,4990'
"$PROGRAM" --sweep > swept
expect_line swept "$(grep '^Pushes' first)"
expect_line swept 'Disk writes +2,028 +8,161'
expect_line swept 'Disk reads saved: 191,404 \(93.6%\)'

# Two long files, with about half of their blocks to sweep out.
"$PROGRAM" --producers 100000 --readers 2 --workers 100 --task-failures 50 --sweep > long
expect_line long 'Chunks +[1-9].* usable, 0 bypassed'

# A script gives 200,000 blocks the most minutes, and loses every push from half of the producers.
# Its 100,000 crashes are in reverse order, and come after the job's end.
awk 'BEGIN {
  for (producer = 0; producer < 2000; producer++) {
    printf "minutes %d.0", producer
    for (reader = 0; reader < 100; reader++) printf " 1000000000"
    print ""
    for (reader = 0; reader < 100 && producer % 2; reader++) print "lose " producer ".0 to " reader
  }
  for (hour = 100000; hour > 0; hour--) print "crash 0 at " hour "h for 1m"
}' > incident
"$PROGRAM" --script incident --audit > scripted
expect_line scripted 'all,200000000000000,100000,0,0,0,0,100000,0,0'
