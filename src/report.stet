// What the command prints about a job.
import unicode
import ./audit { Audit, Column }
import ./simulation { Outcome }

// `unmerged` is the same scenario, run with no mergers.
pub fn summary(merged: Outcome, unmerged: Outcome) -> Text {
  saved = unmerged.disks.reads - merged.disks.reads
  percent = 100.0 * F64(saved) / F64(unmerged.disks.reads)
  """
    {history(merged)}
    {costs(merged, unmerged)}
    Viewing minutes: {merged.totals.sum().with_commas()}
    Disk reads saved: {saved.with_commas()} ({percent.to_fixed(1)}%)
    """
}

pub fn by_reader(outcome: Outcome) -> Text {
  var rows: List<List<Text>> = [
    ["Reader", "Minutes", "Blocks from chunks", "Originals", "Chunks bypassed"],
  ]
  for reader, pickup in outcome.pickups {
    rows.push([
      "{reader}",
      outcome.totals[reader].with_commas(),
      pickup.blocks_from_chunks.with_commas(),
      pickup.blocks_from_originals.with_commas(),
      pickup.chunks_bypassed.with_commas(),
    ])
  }

  unicode.format_table(rows, [:right, :right, :right, :right, :right])
}

// A table with commas between its cells, and no line break at its end.
pub fn audit_table(outcome: Outcome, audit: Audit) -> Text {
  var lines: List<Text> = ["reader,minutes,{Column.all.map(column => column.name).join(",")}"]
  var sums = List.filled<Size>(Column.all.size, 0)
  for reader, minutes in outcome.totals {
    counts = audit.counts(reader)
    lines.push(audit_row("{reader}", minutes, counts))
    for at, count in counts { sums[at] += count }
  }

  lines.push(audit_row("all", outcome.totals.sum(), sums))
  lines.join("\n")
}

fn audit_row(name: Str, minutes: Int, counts: [Size]) -> Text {
  "{name},{minutes},{counts.map(count => "{count}").join(",")}"
}

fn history(outcome: Outcome) -> Text {
  producers = outcome.accepted.numbers.size
  traffic = outcome.traffic
  pushes = outcome.pushes
  pickups = outcome.pickups
  rows = [
    row("Attempts", [(producers, "accepted"), (outcome.attempts - producers, "superseded")]),
    row("Messages", [
      (traffic.sent, "sent"),
      (traffic.lost, "lost"),
      (traffic.duplicated, "duplicated"),
      (traffic.late, "late"),
    ]),
    row("Pushes", [
      (pushes.sum(counts => counts.merged), "merged"),
      (pushes.sum(counts => counts.repeated), "repeated"),
      (pushes.sum(counts => counts.too_late), "too late"),
      (pushes.sum(counts => counts.lost_in_crash), "lost in crashes"),
    ]),
    ["Mergers", outcome.merger_crashes.with_noun("crash", "crashes")],
    row("Files", [
      (outcome.sealed_files, "sealed"),
      (pickups.count(counts => counts.gave_up_on_merger), "given up on"),
    ]),
    row("Chunks", [
      (pickups.sum(counts => counts.chunks_planned), "usable"),
      (pickups.sum(counts => counts.chunks_bypassed), "bypassed"),
    ]),
    row("Blocks", [
      (pickups.sum(counts => counts.blocks_from_chunks), "from chunks"),
      (pickups.sum(counts => counts.blocks_from_originals), "from originals"),
    ]),
  ]
  unicode.format_table(rows, [])
}

fn row(title: Str, counts: [(Int, Str)]) -> List<Text> {
  [title, counts.map(((count, label)) => "{count.with_commas()} {label}").join(", ")]
}

fn costs(merged: Outcome, unmerged: Outcome) -> Text {
  rows: List<List<Text>> = [
    ["", "Without merging", "With merging"],
    ["Disk reads", unmerged.disks.reads.with_commas(), merged.disks.reads.with_commas()],
    ["Disk writes", unmerged.disks.writes.with_commas(), merged.disks.writes.with_commas()],
    ["Disk time", seconds(unmerged.disks.busy), seconds(merged.disks.busy)],
    ["Job time", seconds(unmerged.elapsed), seconds(merged.elapsed)],
  ]
  unicode.format_table(rows, [:left, :right, :right])
}

fn seconds(duration: Duration) -> Text { "{duration.float_seconds().to_fixed(2)} s" }
