#!/bin/sh
# Runs the built program, $PROGRAM, on jobs of real size.
set -eu

expect_line() {
  grep -qxE -- "$2" "$1" || { echo "expected '$2' in:"; cat "$1"; exit 1; }
}

# With no faults, a million blocks are read as 200 files of 100 chunks.
"$PROGRAM" --producers 5000 --readers 200 --chunk-size 50 --loss 0 --duplicates 0 --late 0 \
  --stragglers 0 --task-failures 0 --crash-rate 0 > calm
expect_line calm 'Blocks +1,000,000 from chunks, 0 from originals'
expect_line calm 'Disk reads saved: 980,000 \(98.0%\)'

# The default job has every kind of fault, still saves most reads, and is the same each time.
"$PROGRAM" > first
"$PROGRAM" > second
diff first second
expect_line first 'Pushes +[1-9].* merged, [1-9].* repeated, [1-9].* too late, [1-9].* lost in crashes'
expect_line first 'Chunks +[1-9].* usable, [1-9].* bypassed'
expect_line first 'Disk reads saved: .* \(8[0-9].[0-9]%\)'

# README.md shows this report, so change them together.
diff - first <<'END'
Attempts  2,000 accepted, 52 superseded
Messages  276,821 sent, 5,535 lost, 2,672 duplicated, 2,836 late
Pushes    194,006 merged, 5,339 repeated, 1 too late, 1,112 lost in crashes
Mergers   9 crashes
Files     100 sealed, 0 given up on
Chunks    5,492 usable, 633 bypassed
Blocks    173,828 from chunks, 26,172 from originals

             Without merging  With merging
Disk reads           204,388        32,392
Disk writes            2,028         8,155
Disk time          1667.62 s      348.41 s
Job time            167.82 s       91.87 s

Viewing minutes: 60,283,905
Disk reads saved: 171,996 (84.2%)
END

# It has the same total with no mergers.
"$PROGRAM" --mergers 0 > unmerged
expect_line unmerged 'Viewing minutes: 60,283,905'

# If the mergers all die at once, the job finishes on the originals.
"$PROGRAM" --crash-rate 1e9 --downtime 24h > dead
expect_line dead 'Blocks +0 from chunks, 200,000 from originals'

# The default job's audit has its report's minutes and blocks. README.md shows this row.
"$PROGRAM" --audit > audit
expect_line audit 'all,60283905,173828,0,634,19544,0,944,0,5050'

# A sweep wins back those 19,544 bypassed blocks, with the same pushes and writes, as README.md says.
"$PROGRAM" --sweep --audit > swept_audit
expect_line swept_audit 'all,60283905,193372,0,634,0,0,944,0,5050'
"$PROGRAM" --sweep > swept
expect_line swept "$(grep '^Pushes' first)"
expect_line swept 'Disk writes +2,028 +8,155'
expect_line swept 'Disk reads saved: 191,427 \(93.7%\)'

# README.md warns that a smaller job's files can seal themselves before a sweep.
"$PROGRAM" --producers 200 --sweep > small
expect_line small 'Chunks +628 usable, 64 bypassed'

# It also warns that a busy merger counts as dead, and gives three cures.
busy_job() {
  "$PROGRAM" --workers 100 --readers 400 --loss 0 --duplicates 0 --late 0 \
    --stragglers 0 --task-failures 0 --crash-rate 0 "$@"
}
busy_job > busy
expect_line busy 'Disk reads saved: 0 \(0.0%\)'
busy_job --audit > busy_audit
expect_line busy_audit 'all,[0-9]+,0,800000,0,0,0,0,0,0'
for cure in --mergers=20 --chunk-size=64 --seal-wait=10s; do
  busy_job "$cure" --audit > cured
  expect_line cured 'all,[0-9]+,800000,0,0,0,0,0,0,0'
done

# Two long files, with about half of their blocks to sweep out.
"$PROGRAM" --producers 100000 --readers 2 --workers 100 --task-failures 50 --sweep > long
expect_line long 'Chunks +[1-9].* usable, 0 bypassed'

# A script gives 200,000 blocks the most minutes, and loses every push from half of the producers.
# Its 100,000 crashes are in reverse order, and come after the job's end.
awk 'BEGIN {
  for (producer = 0; producer < 2000; producer++) {
    printf "minutes %d.0", producer
    for (reader = 0; reader < 100; reader++) printf " 1000000000"
    print ""
    for (reader = 0; reader < 100 && producer % 2; reader++) print "lose " producer ".0 to " reader
  }
  for (hour = 100000; hour > 0; hour--) print "crash 0 at " hour "h for 1m"
}' > incident
"$PROGRAM" --script incident --audit > scripted
expect_line scripted 'all,200000000000000,100000,0,0,0,0,100000,0,0'
