// What --sweep does to a file, as the trace and the audit show it.
import server/scenarios
import ./helpers { both_tables, every_option, premerge, replay }

with scenarios

const sweep_job = "--producers 4 --readers 1 --chunk-size 3 --sweep"

// 1.0 dies once it has pushed, and 1.1 is accepted at about 6.01 s.
const dead_attempt = """
  takes 0.0 1s
  takes 1.0 1500ms
  takes 2.0 2s
  takes 3.0 2500ms
  takes 1.1 1s
  dies 1.0 after 1

  """

// The lists of contents and the chunks that a trace shows.
fn contents_traced(options: Str, text: Str) -> List<Text> {
  replay("{options} --trace", text).stdout
    .lines()
    .filter(line => line.contains(": sealed file") or line.contains(": chunk"))
    .map(line => "{line.cut_text(": ").1 else panic("it has a colon")}")
}

test "a trace shows a swept file as its reader gets it" {
  expect contents_traced("{sweep_job} --producers 5", "{dead_attempt}lose 4.0 to 0")
    == ["sealed file 0 [0.0 2.0 3.0]", "chunk 0 [0.0 2.0 3.0]"]
}

test "a trace shows the sweep's own messages" {
  lines = replay("{sweep_job} --mergers 1 --trace", dead_attempt).stdout.lines()
  for ending in [
    "  merger 0 > coordinator: which attempts are accepted?",
    "  coordinator > merger 0: sweep out all but [0.0 1.1 2.0 3.0]",
  ] {
    expect lines.count(line => line.ends_with(ending)) == 1
  }
}

test "a file that sealed itself before the last attempt was accepted isn't swept" {
  expect contents_traced(sweep_job, dead_attempt)
    == ["sealed file 0 [0.0 1.0 2.0][3.0]", "chunk 1 [3.0]"]
}

test "a file that sealed itself too early for a sweep has its spoiled chunk bypassed" {
  text = """
    # The file is complete, and sealed, before 1.1 is accepted.
    minutes 0.0 1
    minutes 1.0 9000
    minutes 1.1 20
    minutes 2.0 300
    minutes 3.0 4000
    {dead_attempt}
    """
  expect replay("{sweep_job} --by-reader --audit", text) == both_tables(
    ["     0    4,321                   1          3                1"],
    ["0,4321,1,0,1,2,0,0,0,0", "all,4321,1,0,1,2,0,0,0,0"],
  )
}

test "a file that fills while its seal is awaited is swept, even if its merger missed the news" {
  crash = each("", "crash 0 at 5s for 1200ms", "crash 0 at 6200ms for 100ms")
  expect contents_traced(sweep_job, "{dead_attempt}delay 3.0 to 0 by 4s\n{crash}")
    == ["sealed file 0 [0.0 2.0 3.0]", "chunk 0 [0.0 2.0 3.0]"]
}

test "a sweep saves the chunk that a dead attempt would spoil" {
  text = """
    # Only file 0 gets the dead attempt, between 0.0 and 2.0.
    minutes 0.0 1 2
    takes 0.0 1s
    minutes 1.0 9001 18002
    takes 1.0 1500ms
    minutes 2.0 4 8
    takes 2.0 2s
    minutes 3.0 8 16
    takes 3.0 2500ms
    minutes 4.0 16 32
    takes 4.0 3s
    minutes 1.1 102 204
    takes 1.1 1s
    dies 1.0 after 1
    lose 4.0 to 0
    """
  options = "--producers 5 --readers 2 --mergers 2 --chunk-size 3 --by-reader --audit"
  expect replay("{options} --sweep", text) == both_tables(
    [
      "     0      131                   3          2                0",
      "     1      262                   5          0                0",
    ],
    ["0,131,3,0,1,0,0,1,0,0", "1,262,5,0,0,0,0,0,0,0", "all,393,8,0,1,0,0,1,0,0"],
  )
  expect replay(options, text) == both_tables(
    [
      "     0      131                   1          4                1",
      "     1      262                   5          0                0",
    ],
    ["0,131,1,0,1,2,0,1,0,0", "1,262,5,0,0,0,0,0,0,0", "all,393,6,0,1,2,0,1,0,0"],
  )
}

test "a sweep takes dead attempts out of two chunks, and a repeat doesn't bring one back" {
  text = """
    # Two dead attempts in two chunks. One arrives again while the seal is awaited.
    minutes 0.0 9000
    takes 0.0 1s
    minutes 1.0 2
    takes 1.0 1200ms
    minutes 2.0 4
    takes 2.0 1400ms
    minutes 3.0 9003
    takes 3.0 1600ms
    minutes 4.0 16
    takes 4.0 1800ms
    minutes 5.0 32
    takes 5.0 2s
    minutes 6.0 64
    takes 6.0 2200ms
    minutes 0.1 101
    takes 0.1 1s
    minutes 3.1 108
    takes 3.1 2s
    dies 0.0 after 1
    dies 3.0 after 1
    lose 3.1 to 0
    delay 6.0 to 0 by 1h
    repeat 0.0 to 0 after 6500ms
    """
  options = "--producers 7 --readers 1 --mergers 1 --chunk-size 2 --by-reader --audit"
  expect replay("{options} --sweep", text) == both_tables(
    ["     0      327                   4          3                0"],
    ["0,327,4,0,2,0,0,0,1,0", "all,327,4,0,2,0,0,0,1,0"],
  )
}

test "a sweep catches a superseded block that's merged while the seal is awaited" {
  text = """
    # 1.0 is accepted. The push of 1.1 overtakes it in file 0, after the last producer has reported.
    minutes 0.0 1 2
    takes 0.0 1s
    minutes 1.0 2 4
    takes 1.0 6s
    minutes 1.1 102 204
    takes 1.1 1500ms
    minutes 2.0 4 8
    takes 2.0 2s
    minutes 3.0 8 16
    takes 3.0 3s
    delay 1.0 to 0 by 800ms
    lose 3.0 to 0
    lose 2.0 to 1
    """
  options = "--producers 4 --readers 2 --mergers 1 --chunk-size 4 --by-reader --audit"
  expect replay("{options} --sweep", text) == both_tables(
    [
      "     0       15                   2          2                0",
      "     1       30                   3          1                0",
    ],
    ["0,15,2,0,1,0,0,1,0,0", "1,30,3,0,0,0,0,1,0,0", "all,45,5,0,1,0,0,2,0,0"],
  )
}

test "a sweep may leave an empty list of contents" {
  text = """
    # The sweep leaves nothing.
    minutes 0.0 9000
    takes 0.0 1s
    minutes 1.0 2
    takes 1.0 2s
    minutes 0.1 101
    takes 0.1 1s
    dies 0.0 after 1
    lose 1.0 to 0
    """
  options = "--producers 2 --readers 1 --mergers 1 --chunk-size 2 --by-reader --audit"
  expect replay("{options} --sweep", text) == both_tables(
    ["     0      103                   0          2                0"],
    ["0,103,0,0,1,0,0,1,0,0", "all,103,0,0,1,0,0,1,0,0"],
  )
}

test "what a crash leaves of a file is swept later" {
  text = """
    # The crash comes before the seal is on disk. It erases 3.0 and 4.0, and leaves the chunk with 1.0.
    minutes 0.0 1
    takes 0.0 1s
    minutes 1.0 9001
    takes 1.0 1500ms
    minutes 2.0 4
    takes 2.0 2s
    minutes 3.0 8
    takes 3.0 2500ms
    minutes 4.0 9004
    takes 4.0 3s
    minutes 5.0 32
    takes 5.0 3500ms
    minutes 1.1 102
    takes 1.1 1s
    minutes 4.1 116
    takes 4.1 500ms
    dies 1.0 after 1
    dies 4.0 after 1
    lose 5.0 to 0
    crash 0 at 7018ms for 100ms
    """
  options = "--producers 6 --readers 1 --mergers 1 --chunk-size 3 --by-reader --audit"
  expect replay("{options} --sweep", text) == both_tables(
    ["     0      263                   2          4                0"],
    ["0,263,2,0,1,0,0,1,0,2", "all,263,2,0,1,0,0,1,0,2"],
  )
}

test "a job with late messages has the same pushes with --sweep and without" {
  options = "--producers 4 --readers 3 --chunk-size 2 --task-failures 20 --late 30 --seed 2455"
  pushes = ["", " --sweep"].map(sweep => {
    premerge("{options}{sweep} --trace").stdout
      .lines()
      .filter(line => line.contains(": push ") or line.starts_with("Pushes"))
      .join("\n")
  })

  expect pushes[0].contains("push 2.1 to file 1") and pushes[1] == pushes[0]
}

test "with no mergers, --sweep does nothing" {
  options = "{every_option} --mergers 0 --trace"
  plain = premerge(options)
  expect plain.exit_code == 0 and premerge("{options} --sweep") == plain
}

test "with no mergers, a sweep leaves every block under no_list" {
  text = """
    minutes 0.0 9000
    takes 0.0 1s
    minutes 1.0 2
    takes 1.0 2s
    minutes 0.1 101
    takes 0.1 1s
    dies 0.0 after 1
    """
  options = "--producers 2 --readers 1 --mergers 0 --chunk-size 2 --by-reader --audit"
  expect replay("{options} --sweep", text) == both_tables(
    ["     0      103                   0          2                0"],
    ["0,103,0,2,0,0,0,0,0,0", "all,103,0,2,0,0,0,0,0,0"],
  )
}
