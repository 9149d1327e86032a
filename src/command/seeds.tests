// These pin what a seed draws in a run with mergers, from every random stream. If they fail, then
// runs that users have noted down by their seeds no longer repeat.
import server/scenarios { CommandResult }
import ./helpers { premerge }

with scenarios

test "a seed gives the same trace as ever, in a job with a crash, a loss and a sweep" {
  options = "--producers 3 --readers 2 --workers 1 --mergers 2 --chunk-size 2 --seal-wait 1s"
    + " --loss 5 --duplicates 5 --late 5 --stragglers 1 --task-failures 20 --crash-rate 200"
    + " --downtime 500ms --sweep --seed 983 --trace"
  expected = """
       0.0016  coordinator > worker 0: run 2.0
       0.0019  coordinator > worker 0: run 1.0
       0.0022  coordinator > worker 0: run 1.0
       0.0022  coordinator > worker 0: run 0.0
       1.2430  merger 0 crashes
       1.6951  worker 0 > merger 1: push 2.0 to file 1
       1.6953  worker 0 > merger 0: push 2.0 to file 0 (lost)
       1.7018  worker 0 > coordinator: finished 2.0
       1.7046  coordinator > worker 0: acknowledged 2.0
       1.7430  merger 0 restarts
       2.6523  worker 0 > merger 0: push 0.0 to file 0
       2.8994  worker 0 > merger 0: push 1.0 to file 0
       2.8995  worker 0 > merger 1: push 1.0 to file 1
       2.9075  worker 0 > coordinator: finished 1.0
       2.9095  coordinator > worker 0: acknowledged 1.0
       5.0027  coordinator > worker 0: run 0.1
       6.9366  worker 0 > merger 0: push 0.1 to file 0
       6.9373  worker 0 > merger 1: push 0.1 to file 1
       6.9392  merger 1 > coordinator: which attempts are accepted?
       6.9455  worker 0 > coordinator: finished 0.1
       6.9468  merger 1 > coordinator: sealed file 1 [2.0 1.0][0.1]
       6.9475  coordinator > merger 0: sweep out all but [0.1 1.0 2.0]
       6.9478  coordinator > merger 1: sweep out all but [0.1 1.0 2.0]
       6.9483  coordinator > reader 1: count [0.1 1.0 2.0]
       6.9483  coordinator > worker 0: acknowledged 0.1
       6.9484  reader 1 > merger 1: fetch chunk 0
       6.9485  reader 1 > merger 1: fetch chunk 1
       6.9568  merger 1 > reader 1: chunk 0 [2.0 1.0]
       6.9648  merger 1 > reader 1: chunk 1 [0.1]
       6.9671  reader 1 > coordinator: total of 345 minutes
       7.9478  coordinator > merger 0: seal file 0
       7.9587  merger 0 > coordinator: sealed file 0 [1.0]
       7.9614  coordinator > reader 0: count [0.1 1.0 2.0]
       7.9615  reader 0 > merger 0: fetch chunk 0
       7.9636  reader 0 > worker 0: fetch original 0.1
       7.9638  reader 0 > worker 0: fetch original 2.0
       7.9697  merger 0 > reader 0: chunk 0 [1.0]
       7.9731  worker 0 > reader 0: original 0.1
       7.9808  worker 0 > reader 0: original 2.0
       8.9614  coordinator > reader 0: count [0.1 1.0 2.0]
       8.9624  reader 0 > coordinator: total of 1323 minutes

    Attempts  3 accepted, 1 superseded
    Messages  39 sent, 1 lost, 1 duplicated, 1 late
    Pushes    5 merged, 1 repeated, 0 too late, 0 lost in crashes
    Mergers   1 crash
    Files     2 sealed, 0 given up on
    Chunks    3 usable, 0 bypassed
    Blocks    4 from chunks, 2 from originals

                 Without merging  With merging
    Disk reads                 7             5
    Disk writes                3             7
    Disk time             0.08 s        0.10 s
    Job time              8.33 s        8.96 s

    Viewing minutes: 1,668
    Disk reads saved: 2 (28.6%)

    """
  expect premerge(options) == CommandResult { stdout: expected }
}

test "a seed gives the same report as ever, in a job with every kind of fault" {
  options = "--seed 8 --producers 150 --readers 4 --workers 5 --mergers 3 --chunk-size 8"
    + " --seal-wait 1s --loss 2 --duplicates 5 --late 10 --stragglers 3 --task-failures 3"
    + " --crash-rate 150 --downtime 2s --by-reader"
  expected = """
    Reader  Minutes  Blocks from chunks  Originals  Chunks bypassed
         0   48,780                 104         46                4
         1   42,714                 108         42                3
         2   43,644                 123         27                3
         3   42,389                 123         27                1

    Attempts  150 accepted, 15 superseded
    Messages  1,724 sent, 82 lost, 82 duplicated, 183 late
    Pushes    539 merged, 74 repeated, 1 too late, 5 lost in crashes
    Mergers   3 crashes
    Files     4 sealed, 0 given up on
    Chunks    59 usable, 11 bypassed
    Blocks    458 from chunks, 142 from originals

                 Without merging  With merging
    Disk reads               710           237
    Disk writes              160           230
    Disk time             7.01 s        3.81 s
    Job time             45.01 s       40.45 s

    Viewing minutes: 177,527
    Disk reads saved: 473 (66.6%)

    """
  expect premerge(options) == CommandResult { stdout: expected }
}
