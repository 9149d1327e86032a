// Reads a script's text, and checks it against the job that it's for.
import cli
import ./blocks { Attempt }
import ./job { Job }
import ./script { Clash, Instruction, Minutes, PushFault, Script, max_minutes }

// The first line that's wrong, counting every line from 1.
pub data BadLine { number: Int, problem: Text }

data Mistake { problem: Text }

table Keyword | form: Str {
  minutes     | "minutes 3.1 40 0 7"
  takes       | "takes 3.1 TIME"
  dies        | "dies 3.1 after N"
  lose        | "lose 3.1 to R"
  delay       | "delay 3.1 to R by TIME"
  repeat      | "repeat 3.1 to R after TIME"
  crash       | "crash M at TIME for TIME"
}

const separators = ascii_set(" \t")

pub fn parse(text: Str, job: Job) -> Script {
  var script = Script()
  for index, line in text.lines() {
    // A bare CR may be meant to end the line, and a comment would swallow what follows it.
    if line.has('\r') {
      fail BadLine { number: index + 1, problem: "there's a CR that isn't followed by LF" }
    }

    words = line.cut('#').0.split_in(separators).filter(word => not word.is_empty())
    if words.is_empty() { continue }

    script.add(parse_instruction(words, job)) catch e {
      problem: Text = match e {
        Mistake(mistake) => mistake.problem
        Clash(clash) => clash.message
      }

      fail BadLine { number: index + 1, problem }
    }
  }

  script
}

fn parse_instruction(words: [Str], job: Job) -> Instruction {
  require not words.is_empty()

  keyword = Keyword.from_name(words[0])
    else fail Mistake { problem: "there's no instruction called '{words[0]}'" }
  match words {
    ["minutes", attempt, ..] =>
      :minutes(parse_attempt(attempt, job), parse_minutes(words[2..], job))
    ["takes", attempt, time] => :takes(parse_attempt(attempt, job), parse_time(time))
    ["dies", attempt, "after", pushes] =>
      :dies(parse_attempt(attempt, job), parse_number(pushes, job.readers))
    ["lose", attempt, "to", reader] => parse_push(attempt, reader, :lose, job)
    ["delay", attempt, "to", reader, "by", time] =>
      parse_push(attempt, reader, :delay(parse_time(time)), job)
    ["repeat", attempt, "to", reader, "after", time] =>
      parse_push(attempt, reader, :repeat(parse_time(time)), job)
    ["crash", merger, "at", start, "for", downtime] =>
      :crash(parse_id(merger, "merger", job.mergers), parse_time(start), parse_time(downtime))
    else => fail Mistake { problem: "expected the form '{keyword.form}'" }
  }
}

fn parse_push(attempt: Str, reader: Str, fault: PushFault, job: Job) -> Instruction {
  :push(parse_attempt(attempt, job), parse_id(reader, "reader", job.readers), fault)
}

fn parse_attempt(word: Str, job: Job) -> Attempt {
  (producer, some(number)) = word.cut('.')
    else fail Mistake { problem: "'{word}' isn't an attempt, such as 3.1" }
  Attempt {
    producer: parse_id(producer, "producer", job.producers),
    number: parse_number(number, Size.largest()),
  }
}

fn parse_minutes(words: [Str], job: Job) -> List<Minutes> {
  if words.size != job.readers {
    fail Mistake {
      problem: "expected minutes for {job.readers.with_noun("reader", "readers")}, not {words.size}",
    }
  }

  words.map(word => Minutes(parse_number(word, max_minutes)))
}

// Reads the number of one of the job's `count` producers, readers or mergers.
fn parse_id(word: Str, noun: Str, count: Int) -> Size {
  if word.parse_digits(10) is some(id) and id < count { return id }

  fail Mistake { problem: "the job has no {noun} '{word}'" }
}

fn parse_number(word: Str, highest: Int) -> Size {
  if word.parse_digits(10) is some(number) and number <= highest { return number }

  fail Mistake { problem: "'{word}' isn't a whole number from 0 to {highest}" }
}

data TimeOption { time: Duration }

TimeOption is cli.Cli

// A time is read as an option, so that it's written exactly as for --seal-wait.
// `time.parse_duration` would also take a negative one, or one that's finer than the clock.
fn parse_time(word: Str) -> Duration {
  option = cli.parse<TimeOption>("premerge", ["--time={word}"]) catch _ {
    fail Mistake { problem: "'{word}' isn't a length of time, such as 250ms, 30s or 1h30m" }
  }

  option.time
}
