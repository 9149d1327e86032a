// How --script replays an incident, and which scripts it refuses.
import server/scenarios { CommandResult }
import ./helpers { audit_table, dead_mergers, every_option, no_faults, premerge, replay, small_job }

with scenarios

const brief_crash = """
  # Merger 0 has just this crash. Merger 1 dies at once, at the given rate.
  minutes 0.0 1 10
  takes 0.0 1s
  minutes 1.0 2 20
  takes 1.0 2s
  minutes 2.0 4 40
  takes 2.0 3s
  crash 0 at 1500ms for 0s

  """

// One way to put a script on the command line. Its file has the minutes of that producer.
data GivenScript { producer: Int where 0 <= it <= 2, is_joined: Bool, repeats_an_option: Bool }

test "with a script, a fault rate is 0 unless it's given" {
  expect replay("--producers 300", "") == premerge("--producers 300 {no_faults}")
  expect replay(every_option, "") == premerge(every_option)
}

test "both runs follow a script's minutes, times and deaths" {
  text = """
    minutes 0.0 9000 900
    dies 0.0 after 2
    minutes 0.1 1000000000 7
    takes 0.1 4s
    """
  lines = replay("--producers 1 --readers 2", text).stdout.lines()
  expect lines.has("Attempts  1 accepted, 1 superseded")
  expect lines.has("Job time              9.04 s        9.04 s")
  expect lines.has("Viewing minutes: 1,000,000,007")
}

test "scripted pushes are traced and counted like any others" {
  text = """
    takes 0.0 1s
    lose 0.0 to 0
    delay 0.0 to 1 by 500ms
    repeat 0.0 to 2 after 250ms
    """
  lines = replay("--producers 1 --readers 3 --trace", text).stdout.lines()
  expect lines.filter(line => line.contains("push")) == [
    "   1.0019  worker 0 > merger 0: push 0.0 to file 0 (lost)",
    "   1.0044  worker 0 > merger 2: push 0.0 to file 2",
    "   1.2544  worker 0 > merger 2: push 0.0 to file 2",
    "   1.5029  worker 0 > merger 1: push 0.0 to file 1",
  ]
  expect lines.any(line => line.ends_with(" sent, 1 lost, 1 duplicated, 1 late"))
}

test "lines about attempts and pushes that never happen do nothing" {
  idle = """
    minutes 1.9 5 5
    takes 1.9 0s
    dies 1.9 after 0
    lose 1.9 to 0
    delay 0.0 to 1 by 1s
    """
  options = "{small_job} --loss 10 --late 10 --mergers {each(0, 2)} --trace"
  expect replay(options, "dies 0.0 after 1\n{idle}") == replay(options, "dies 0.0 after 1")
}

test "a merger has just its scripted crashes, in time order, and the others keep theirs" {
  text = """
    crash 1 at 2s for 0s
    crash 1 at 1000h for 1s
    crash 1 at 0s for 1500ms
    """
  lines = replay("{small_job} --mergers 2 {dead_mergers} --trace", text).stdout.lines()
  expect lines
      .filter(line => line.ends_with(" crashes") or line.ends_with(" restarts"))
      .first_items(5)
    == [
      "   0.0000  merger 1 crashes",
      "   0.0010  merger 0 crashes",
      "   1.5000  merger 1 restarts",
      "   2.0000  merger 1 crashes",
      "   2.0000  merger 1 restarts",
    ]
  expect lines.has("Mergers   3 crashes")
}

test "a scripted crash replaces the crash rate and the downtime, for its own merger alone" {
  options =
    "--producers 3 --readers 5 --readers 2 --mergers 2 --chunk-size 2 {dead_mergers} --audit"
  expect replay(options, brief_crash) == audit_table([
    "0,7,2,0,0,0,0,0,0,1",
    "1,70,0,3,0,0,0,0,0,0",
    "all,77,2,3,0,0,0,0,0,1",
  ])
}

test "a script's lines may end in LF or CR LF, and its last in neither" {
  text = "# Café\toutage\r\nminutes 0.0 100\r\n\r\ntakes 0.0 1s # quick\r\nminutes 1.0 7\n"
    + "takes 1.0 2s\r\nlose 1.0 to 0 # the last line has no end"
  expect replay("--producers 2 --readers 1 --audit", text) == audit_table([
    "0,107,1,0,0,0,0,1,0,0",
    "all,107,1,0,0,0,0,1,0,0",
  ])
}

test "a CR with no LF after it is refused, even in a comment" {
  (text, line) = each(
    ("# Tuesday\rminutes 0.0 100\rtakes 0.0 1s\r", 1),
    ("minutes 0.0 100\r\n\r\ntakes 0.0 1s # quick\rminutes 1.0 7\r\nlose 9.0 to 0\r\n", 3),
  )
  expect replay("--producers {each(1, 2)} --readers 1 {each("--audit", "--trace")}", text)
    == CommandResult {
      exit_code: 2,
      stderr: "premerge: line {line} of the script: there's a CR that isn't followed by LF\n",
    }
}

test "a bad line is refused before anything is printed" {
  expect replay("{small_job} --trace", concat(["# caf", [0xe9], "\n\ndies 12.0 after 1\n"]))
    == CommandResult {
      exit_code: 2,
      stderr: "premerge: line 3 of the script: the job has no producer '12'\n",
    }
}

test "a script with several bad lines is refused at the first" {
  touching = """
    # The third crash ends just as the first begins.
    crash 0 at 5s for 1s
    crash 1 at 5s for 1s
    crash 0 at 2s for 3s
    explode 1
    """
  expect replay("--producers 3 --readers 2 --mergers 2 --trace", touching) == CommandResult {
    exit_code: 2,
    stderr: "premerge: line 4 of the script: this crash overlaps or touches another of that merger\n",
  }

  expect replay(
    "--producers 3 --readers 2 --trace",
    "dies 2.0 after 2\n\nlose 2.0 to 2\nminutes 0.0 5\n",
  )
    == CommandResult {
      exit_code: 2,
      stderr: "premerge: line 3 of the script: the job has no reader '2'\n",
    }
}

test "a crash is refused if the job has no mergers" {
  expect replay("--producers 3 --readers 2 --mergers 0 --audit", brief_crash) == CommandResult {
    exit_code: 2,
    stderr: "premerge: line 8 of the script: the job has no merger '0'\n",
  }
}

test "a script that can't be read is refused" {
  refusal = premerge("--trace --script {each("missing.txt", ".")}")
  expect refusal.exit_code == 2 and refusal.stdout == ""
  expect refusal.stderr.starts_with("premerge: can't read the script: ")
}

test "a second --script is refused" {
  refusal = premerge("--producers 2 --readers 1 --script a.txt --script b.txt --trace", [
    ("a.txt", "minutes 0.0 100\n"),
    ("b.txt", "minutes 1.0 7\n"),
  ])
  expect refusal.exit_code == 2 and refusal.stdout == ""
  expect refusal.stderr.starts_with("premerge: --script")
}

test "one script is replayed, and more are refused, however they're given" (
  given: List<GivenScript>,
) {
  var options = "--producers 3 --readers 1 --audit"
  for script in given {
    options.add(" --script{if script.is_joined { "=" } else { " " }}{script.producer}.txt")
    if script.repeats_an_option { options.add(" --readers 2 --readers 1") }
  }

  ran = premerge(options, [
    ("0.txt", "minutes 0.0 1000000\n"),
    ("1.txt", "minutes 1.0 1000000\n"),
    ("2.txt", "minutes 2.0 1000000\n"),
  ])
  if given.size > 1 {
    expect ran.exit_code == 2 and ran.stdout == "" and ran.stderr.contains("--script")
  } else {
    expect ran.exit_code == 0 and ran.stdout.lines().size == 3
    expect ran.stdout.lines()[2].split(',').get(1)?.to_int() is some(minutes)
      and minutes / 1_000_000 == given.size
  }
}
