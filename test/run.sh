#!/bin/sh
# Runs the built program, $PROGRAM, on jobs of real size.
set -eu

expect_line() {
  grep -qxE -- "$2" "$1" || { echo "expected '$2' in:"; cat "$1"; exit 1; }
}

# With no faults, a million blocks are read as 200 files of 100 chunks.
"$PROGRAM" --producers 5000 --readers 200 --chunk-size 50 --loss 0 --duplicates 0 --late 0 \
  --stragglers 0 --task-failures 0 --crash-rate 0 > calm
expect_line calm 'Blocks +1,000,000 from chunks, 0 from originals'
expect_line calm 'Disk reads saved: 980,000 \(98.0%\)'

# The default job has every kind of fault, still saves most reads, and is the same each time.
"$PROGRAM" > first
"$PROGRAM" > second
diff first second
expect_line first 'Pushes +[1-9].* merged, [1-9].* repeated, [1-9].* too late, [1-9].* lost in crashes'
expect_line first 'Chunks +[1-9].* usable, [1-9].* bypassed'
expect_line first 'Disk reads saved: .* \(8[0-9].[0-9]%\)'

# If the mergers all die at once, the job finishes on the originals.
"$PROGRAM" --crash-rate 1e9 --downtime 24h > dead
expect_line dead 'Blocks +0 from chunks, 200,000 from originals'
