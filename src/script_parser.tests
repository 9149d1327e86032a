const small_job = Job {
  producers: 4,
  readers: 3,
  workers: 1,
  mergers: 2,
  chunk_size: 2,
  seal_wait: 1s,
}

const retry = Attempt { producer: 3, number: 1 }

fn instruction_in(line: Str) -> Instruction { parse_instruction(line.words().list(), small_job) }

// Returns none if the script is accepted.
fn complaint(text: Str) -> Text? {
  _ = parse(text, small_job) catch e { return "{e.number}: {e.problem}" }
  none
}

test instruction_in {
  "minutes 3.1 40 0 1000000000" => :minutes(retry, [40, 0, 1_000_000_000])
  "takes 3.1 1m2.5s"            => :takes(retry, 62_500ms)
  "takes 03.01 0"               => :takes(retry, 0s)
  "takes 0.5000000000 2d"       => :takes(Attempt { producer: 0, number: 5_000_000_000 }, 48h)
  "dies 3.1 after 0"            => :dies(retry, 0)
  "dies 3.1 after 3"            => :dies(retry, 3)
  "lose 3.1 to 2"               => :push(retry, 2, :lose)
  "delay 3.1 to 0 by 1h"        => :push(retry, 0, :delay(1h))
  "repeat 3.1 to 1 after 200ms" => :push(retry, 1, :repeat(200ms))
  "crash 1 at 2s for 1h"        => :crash(1, 2s, 1h)
}

test complaint {
  ""                           => none
  "explode 1"                  => "1: there's no instruction called 'explode'"
  "Takes 3.1 1s"               => "1: there's no instruction called 'Takes'"
  "minutes"                    => "1: expected the form 'minutes 3.1 40 0 7'"
  "minutes 3.1 40 0"           => "1: expected minutes for 3 readers, not 2"
  "minutes 3.1 40 0 7 7"       => "1: expected minutes for 3 readers, not 4"
  "minutes 3.1 0 0 1000000001" => "1: '1000000001' isn't a whole number from 0 to 1000000000"
  "minutes 3.1 0 -1 0"         => "1: '-1' isn't a whole number from 0 to 1000000000"
  "minutes 3.1 1.0 0 0"        => "1: '1.0' isn't a whole number from 0 to 1000000000"
  "takes 3.1 1s 2s"            => "1: expected the form 'takes 3.1 TIME'"
  "takes 3 1s"                 => "1: '3' isn't an attempt, such as 3.1"
  "takes 4.0 1s"               => "1: the job has no producer '4'"
  "takes 3.1.0 1s"             => "1: '1.0' isn't a whole number from 0 to 72057594037927936"
  "takes 3.1 5"                => "1: '5' isn't a length of time, such as 250ms, 30s or 1h30m"
  "dies 3.1 before 1"          => "1: expected the form 'dies 3.1 after N'"
  "dies 3.1 after 4"           => "1: '4' isn't a whole number from 0 to 3"
  "lose 3.1 to 3"              => "1: the job has no reader '3'"
  "lose 3.1 to 0 by 1s"        => "1: expected the form 'lose 3.1 to R'"
  "delay 3.1 to 0 after 1s"    => "1: expected the form 'delay 3.1 to R by TIME'"
  "repeat 3.1 to 0 by 1s"      => "1: expected the form 'repeat 3.1 to R after TIME'"
  "crash 2 at 1s for 1s"       => "1: the job has no merger '2'"
  "crash 1 at 1s"              => "1: expected the form 'crash M at TIME for TIME'"
}

test "a time that --seal-wait refuses is refused" {
  time = each("-1s", "1500ns", "30m1h", "320255974h", "--help")
  expect parse("takes 3.1 {time}", small_job) fails BadLine { number: 1, .. }
}

test "spaces, tabs, comments, blank lines and CR LF change nothing" {
  expect parse("# why\r\n\n \t\n\ttakes \t3.1  2s# dies\r\ndies 3.1 after 1 # # 2", small_job)
    == parse("dies 3.1 after 1\ntakes 3.1 2s\n", small_job)
}

test "the first bad line is the one that's named, counting every line" {
  expect complaint("# a\n\ntakes 3.1 1s\ntakes 3.01 1s\nexplode")
    == "4: that attempt already has a time that it takes"
  expect complaint("takes 3.1 1s\r\n\r\nexplode\r\ntakes 3.1 1s")
    == "3: there's no instruction called 'explode'"
}

test "no word makes the parser panic" (word: Text) {
  _ = complaint(each("{word}", "takes {word} 1s", "takes 3.1 {word}", "dies 3.{word} after {word}"))
}

table Ending | chars: Str {
  lf         | "\n"
  cr_lf      | "\r\n"
  cr         | "\r"
  cr_cr_lf   | "\r\r\n"
  lf_cr      | "\n\r"
}

// A line as its writer sees it, in an editor that takes any of those endings.
data WrittenLine { has_instruction: Bool, has_comment: Bool, ending: Ending }

test "each instruction is read, or the script is refused at its first bare CR" (
  lines: List<WrittenLine>,
  is_last_ended: Bool,
) {
  var text = "", written = Script()
  for number, line in lines {
    if line.has_instruction {
      text.add("takes 0.{number} 1s")
      written.add(:takes(Attempt { producer: 0, number }, 1s))
    }

    if line.has_comment { text.add("# why") }
    if is_last_ended or number < lines.size - 1 { text.add(line.ending.chars) }
  }

  match text.replace("\r\n", "\n").cut('\r') {
    (_, none) => expect parse(text, small_job) == written
    (before, some(_)) =>
      expect complaint(text) == "{before.count("\n") + 1}: there's a CR that isn't followed by LF"
  }
}
