// What --audit prints, for scripted incidents and for drawn jobs.
import server/scenarios
import ./helpers { audit_table, dead_mergers, every_option, premerge, replay }

with scenarios

const drawn_job = "--producers 200 --readers 3 --mergers 2 --chunk-size 8 --seal-wait 0s"
  + " --loss 1 --late 20 --task-failures 3"

test "the incident in README.md has the audit that's shown there" {
  text = """
    minutes 0.0 10 1      # one number for each reader
    takes 0.0 1s          # how long it runs before it pushes
    dies 1.0 after 1      # it pushes for the first reader, and never reports
    lose 2.0 to 0         # the network loses the push for reader 0
    delay 3.0 to 1 by 1h
    repeat 0.0 to 0 after 200ms
    crash 1 at 5s for 1s  # counted from the job's start
    """
  expect replay("--producers 4 --readers 2 --chunk-size 2 --audit", text) == audit_table([
    "0,120,2,0,1,0,0,1,0,0",
    "1,1149,3,0,0,0,0,0,1,0",
    "all,1269,5,0,1,0,0,1,1,0",
  ])
}

test "an audit tells a lost push from a late one" {
  text = """
    # One push is lost, one is sent twice, and two are held up.
    lose 1.0 to 0
    repeat 0.0 to 0 after 200ms
    delay 2.0 to 1 by 1s   # still in time for the seal
    delay 3.0 to 1 by 1h

    minutes 0.0 10 1
    minutes 1.0\t20\t2
    minutes 2.0 40 4
    minutes 3.0 1000000000 0
    minutes 3.1 5 5   # never runs
    takes 0.0 1s
    takes 1.0 1500ms
    takes 2.0 2s
    takes 3.0 2.5s
    """
  expect replay("--producers 4 --readers 2 --chunk-size 2 --audit", text) == audit_table([
    "0,1000000070,3,0,0,0,0,1,0,0",
    "1,7,3,0,0,0,0,0,1,0",
    "all,1000000077,6,0,0,0,0,1,1,0",
  ])
}

test "an audit shows the chunk that a dead attempt spoiled" {
  text = """
    minutes 0.0 10 1
    minutes 1.0 9000 900
    minutes 1.1 20 2
    minutes 2.0 40 4
    minutes 3.0 80 8
    takes 0.0 1s
    takes 1.0 2s
    takes 2.0 3s
    takes 3.0 4s
    takes 1.1 1s
    dies 1.0 after 1
    lose 1.1 to 0
    """
  expect replay("--producers 4 --readers 2 --chunk-size 2 --audit", text) == audit_table([
    "0,150,2,0,1,1,0,0,0,0",
    "1,15,4,0,0,0,0,0,0,0",
    "all,165,6,0,1,1,0,0,0,0",
  ])
}

test "an audit shows an accepted attempt that was overtaken by a later one" {
  text = """
    # The slow first attempt is accepted, but the second one's push overtakes it in file 0.
    minutes 0.0 100 1
    minutes 1.0 200 2
    minutes 1.1 250 3
    minutes 2.0 400 4
    takes 0.0 1s
    takes 2.0 2s
    takes 1.0 6s
    takes 1.1 1500ms
    delay 1.0 to 0 by 800ms
    """
  expect replay("--producers 3 --readers 2 --chunk-size 2 --audit", text) == audit_table([
    "0,700,2,0,1,0,0,0,0,0",
    "1,7,3,0,0,0,0,0,0,0",
    "all,707,5,0,1,0,0,0,0,0",
  ])
}

test "an audit blames a crash for a push that it erased, and one that found the merger down" {
  text = """
    # The crash erases 3.0 and 4.0, 5.0 finds the merger down, and a second copy brings 3.0 back.
    minutes 0.0 1
    takes 0.0 1000ms
    minutes 1.0 2
    takes 1.0 1200ms
    minutes 2.0 4
    takes 2.0 1400ms
    minutes 3.0 8
    takes 3.0 1600ms
    minutes 4.0 16
    takes 4.0 1800ms
    minutes 5.0 32
    takes 5.0 2500ms
    crash 0 at 2s for 1s
    repeat 3.0 to 0 after 1700ms
    """
  expect replay("--producers 6 --readers 1 --mergers 1 --chunk-size 3 --audit", text)
    == audit_table([
      "0,63,4,0,0,0,0,0,0,2",
      "all,63,4,0,0,0,0,0,0,2",
    ])
}

test "a push that missed a file's first seal is late only if it missed the last one too" {
  text = """
    # The file begins to seal at about 2.41 s, a crash reopens it, and it seals again a second later.
    minutes 0.0 1
    takes 0.0 1s
    minutes 1.0 2
    takes 1.0 1100ms
    minutes 2.0 4
    takes 2.0 1200ms
    minutes 3.0 8
    takes 3.0 1300ms
    minutes 4.0 16
    takes 4.0 1400ms
    crash 0 at 2418ms for 500ms
    delay 2.0 to 0 by 1400ms   # after the first seal began, while the merger is down
    delay 3.0 to 0 by 1800ms   # after it restarts, and before the second seal
    delay 4.0 to 0 by 1h
    """
  expect replay("--producers 5 --readers 1 --mergers 1 --chunk-size 2 --audit", text)
    == audit_table([
      "0,31,3,0,0,0,0,0,1,1",
      "all,31,3,0,0,0,0,0,1,1",
    ])
}

test "an audit shows a merger that died before its seal, one that died after, and one that came back" {
  text = """
    minutes 0.0 100 10 1
    minutes 1.0 200 20 2
    minutes 2.0 300 30 3
    minutes 2.1 400 40 4
    takes 0.0 1s
    takes 1.0 2s
    takes 2.0 3s
    takes 2.1 1s
    dies 2.0 after 3
    crash 0 at 4s for 1h      # after its seal, and for good
    crash 1 at 0s for 1h      # before anything
    crash 2 at 4s for 4500ms  # back for its reader's fourth request
    """
  expect replay("--producers 3 --readers 3 --mergers 3 --chunk-size 2 --audit", text)
    == audit_table([
      "0,700,0,0,1,0,2,0,0,0",
      "1,70,0,3,0,0,0,0,0,0",
      "2,7,2,0,1,0,0,0,0,0",
      "all,777,2,3,2,0,2,0,0,0",
    ])
}

test "an audit needs no script" {
  expect premerge("{drawn_job} --seed 325 --crash-rate 200 --downtime 5ms --audit") == audit_table([
    "0,57544,168,0,3,21,1,0,0,7",
    "1,63295,168,0,3,21,0,3,1,4",
    "2,62520,168,0,3,21,0,4,1,3",
    "all,183359,504,0,9,63,1,7,2,14",
  ])
}

test "with every merger down, every block is under no_list" {
  expect premerge("{drawn_job} --seed 1099 {dead_mergers} --audit") == audit_table([
    "0,59719,0,200,0,0,0,0,0,0",
    "1,60818,0,200,0,0,0,0,0,0",
    "2,61896,0,200,0,0,0,0,0,0",
    "all,182433,0,600,0,0,0,0,0,0",
  ])
}

test "with no mergers, every block is under no_list" {
  expect replay("--producers 1 --readers 1 --mergers 0 --audit", "minutes 0.0 1234")
    == audit_table([
      "0,1234,0,1,0,0,0,0,0,0",
      "all,1234,0,1,0,0,0,0,0,0",
    ])
}

test "an audit takes the report's place, after the same trace and the same totals" {
  options = "{every_option} --seed {each(1..4)}"
  summary = premerge(options).stdout
  audit = premerge("{options} --audit").stdout
  before = premerge("{options} --trace --by-reader").stdout.strip_suffix(summary)
    else panic("the report comes last")
  expect premerge("{options} --trace --by-reader --audit").stdout == before + audit
}
