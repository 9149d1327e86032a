// The report and the trace, and the one total that a job has with mergers or without.
import server/scenarios { CommandResult }
import ./helpers { audit_table, dead_mergers, no_faults, premerge, replay, small_job }

with scenarios

const rough_job = "--producers 300 --readers 3 --loss 5 --late 10"

fn out_of_time() -> CommandResult {
  CommandResult {
    exit_code: 1,
    stderr: "premerge: the job outlasts the simulated clock, which ends at about 36,000 years\n",
  }
}

test "the whole report, for a job with a superseded attempt and a leftover" {
  expected = """
    Reader  Minutes  Blocks from chunks  Originals  Chunks bypassed
         0    3,611                   7          5                1
         1    4,318                   8          4                1

    Attempts  12 accepted, 1 superseded
    Messages  102 sent, 4 lost, 3 duplicated, 0 late
    Pushes    23 merged, 2 repeated, 1 too late, 0 lost in crashes
    Mergers   0 crashes
    Files     2 sealed, 0 given up on
    Chunks    4 usable, 2 bypassed
    Blocks    15 from chunks, 9 from originals

                 Without merging  With merging
    Disk reads                25            14
    Disk writes               12            19
    Disk time             0.30 s        0.27 s
    Job time              8.52 s        9.52 s

    Viewing minutes: 7,929
    Disk reads saved: 11 (44.0%)

    """
  expect premerge("{small_job} --task-failures 10 --loss 5 --seed 185 --by-reader")
    == CommandResult { stdout: expected }
}

test "with no faults, 24 reads of blocks become 6 reads of chunks" {
  expect premerge("{small_job} {no_faults}").stdout.ends_with("Disk reads saved: 18 (75.0%)\n")
  expect premerge("{small_job} {no_faults} --mergers 0").stdout.ends_with("saved: 0 (0.0%)\n")
}

test "a trace shows a spoiled chunk being bypassed, and then the usual report" {
  options = "--producers 4 --readers 1 --chunk-size 2 --task-failures 20 --seed 23"
  traced = premerge("{options} --trace").stdout
  expect traced.ends_with("\n\n" + premerge(options).stdout)
  expect not traced.contains("fetch chunk 0")
  for line in [
    "   1.4502  worker 3 > merger 0: push 3.0 to file 0",
    "   2.9951  merger 0 > coordinator: sealed file 0 [2.0 3.0][0.0 1.0]",
    "   7.2393  coordinator > reader 0: count [0.0 1.0 2.0 3.1]",
    "   7.2478  merger 0 > reader 0: chunk 1 [0.0 1.0]",
    "   7.2521  worker 2 > reader 0: original 2.0",
    "   7.2523  worker 4 > reader 0: original 3.1",
    "   7.2553  reader 0 > coordinator: total of 916 minutes",
  ] {
    expect traced.lines().has(line)
  }
}

test "24 pushes and 10 requests for a seal are lost if every merger is down" {
  lines = premerge("{small_job} {no_faults} {dead_mergers} --trace").stdout.lines()
  expect lines.count(line => line.ends_with("(lost)")) == 34
  expect lines.first_where(line => line.starts_with("Messages"))
    == "Messages  122 sent, 34 lost, 0 duplicated, 0 late"
}

test "every file is given up on if every merger is down" {
  lines = premerge("{small_job} {no_faults} {dead_mergers}").stdout.lines()
  expect lines.first_where(line => line.starts_with("Files")) == "Files     0 sealed, 2 given up on"
}

test "a file counts as sealed even if its announcements are lost" {
  lines = premerge("--producers 2 --readers 1 --loss 60 --trace").stdout.lines()
  expect lines.filter(line => line.contains("sealed file")) == [
    "  18.1386  merger 0 > coordinator: sealed file 0 [0.1] (lost)",
    "  19.1301  merger 0 > coordinator: sealed file 0 [0.1] (lost)",
  ]
  expect lines.any(line => line.starts_with("Files     1 sealed,"))
}

test "two attempts that finish together give one total, with mergers or without" {
  text = """
    # The two attempts finish together.
    minutes 0.0 100
    minutes 0.1 900
    takes 0.0 6s
    takes 0.1 1s
    lose 0.0 to 0
    """
  options = "--producers 1 --readers 1 --seed 4 --audit"
  expect replay("{options} --mergers 0", text) == audit_table([
    "0,900,0,1,0,0,0,0,0,0",
    "all,900,0,1,0,0,0,0,0,0",
  ])
  expect replay(options, text) == audit_table([
    "0,900,1,0,0,0,0,0,0,0",
    "all,900,1,0,0,0,0,0,0,0",
  ])
}

test "a job with network faults has one total, with no mergers or with dead ones" {
  without_mergers = """
    Attempts  300 accepted, 47 superseded
    Messages  3,524 sent, 187 lost, 38 duplicated, 338 late
    Pushes    0 merged, 0 repeated, 0 too late, 0 lost in crashes
    Mergers   0 crashes
    Files     0 sealed, 0 given up on
    Chunks    0 usable, 0 bypassed
    Blocks    0 from chunks, 900 from originals

                 Without merging  With merging
    Disk reads             1,106         1,106
    Disk writes              320           320
    Disk time            11.49 s       11.49 s
    Job time             54.70 s       54.70 s

    Viewing minutes: 266,892
    Disk reads saved: 0 (0.0%)

    """
  expect premerge("{rough_job} --mergers 0") == CommandResult { stdout: without_mergers }
  expect premerge("{rough_job} --sweep {dead_mergers} --audit") == audit_table([
    "0,90138,0,300,0,0,0,0,0,0",
    "1,87271,0,300,0,0,0,0,0,0",
    "2,89483,0,300,0,0,0,0,0,0",
    "all,266892,0,900,0,0,0,0,0,0",
  ])
}

test "a job that outlasts the simulated clock gets an error, and no report" {
  expect premerge("{small_job} --loss 20 --crash-rate 0 --seal-wait 320255973h30m6s")
    == out_of_time()
}

test "a script that makes a job outlast the clock gets that error too" {
  text = """
    # The file never fills, so the job waits past the end of the clock.
    lose 0.0 to 0
    """
  expect replay("--producers 1 --readers 1 --seal-wait 320255973h30m6s", text) == out_of_time()
}
