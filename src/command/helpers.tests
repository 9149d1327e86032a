// The tests in this folder run the real command, each time on a fresh simulated machine.
import server/scenarios { CommandResult, run_command }
import ../main

pub const small_job = "--producers 12 --readers 2 --chunk-size 4"

pub const no_faults =
  "--loss 0 --duplicates 0 --late 0 --stragglers 0 --task-failures 0 --crash-rate 0"

// Every merger crashes at once, and stays down.
pub const dead_mergers = "--crash-rate 1e9 --downtime 24h"

// Each size, time and rate has a value of its own, which isn't its default.
pub const every_option = "--seed 7 --producers 11 --readers 12 --workers 13 --mergers 14"
  + " --chunk-size 5 --seal-wait 16m --loss 17 --duplicates 18 --late 19 --stragglers 20"
  + " --task-failures 21 --crash-rate 22 --downtime 23h"

// Runs the command in a folder that has these files, each a name and its contents.
pub fn premerge(options: Str, files: [(Str, [u8])] = []) -> CommandResult {
  var ran: CommandResult? = none
  scenarios.run(main.main, autostart: false, files: files, () => { ran = run_command(options) })
  ran else panic("the scene always runs")
}

// Runs the command with a script that holds `text`.
pub fn replay(options: Str, text: [u8]) -> CommandResult {
  premerge("{options} --script incident.txt", [("incident.txt", text)])
}

// What a run with --audit prints, given its rows.
pub fn audit_table(rows: [Str]) -> CommandResult {
  header = "reader,minutes,merged,no_list,displaced,bypassed,gave_up,lost,late,crash"
  CommandResult { stdout: "{header}\n{rows.join("\n")}\n" }
}

// What a run with --by-reader and --audit prints, given the rows of each.
pub fn both_tables(readers: [Str], audit: [Str]) -> CommandResult {
  header = "Reader  Minutes  Blocks from chunks  Originals  Chunks bypassed"
  CommandResult { stdout: "{header}\n{readers.join("\n")}\n\n{audit_table(audit).stdout}" }
}
