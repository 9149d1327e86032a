// Puts a simulation's events into words, for --trace.
import ./blocks { Accepted, Attempt }
import ./protocol { Message, Node }
import ./simulation { Event }

// Returns none for what happens inside a node, such as a timer or a disk's work.
pub fn line(now: Duration, event: Event) -> Text? {
  description = match event {
    :arrival(sender, message) => try describe_delivery(sender, message)
    :loss(sender, message) | :miss(sender, message) =>
      "{try describe_delivery(sender, message)} (lost)"
    :crash(merger) => "merger {merger} crashes"
    :restart(merger) => "merger {merger} restarts"
    :timer(_) | :disk_done(_, _) => return none
  }

  "{now.float_seconds().to_fixed(4).pad_start(9)}  {description}"
}

fn describe_delivery(sender: Node, message: Message) -> Text? {
  "{name_of(sender)} > {name_of(message.recipient())}: {try describe(message)}"
}

fn describe(message: Message) -> Text? {
  match message {
    :to_coordinator(body) => match body {
      :finished(attempt) => "finished {label(attempt)}"
      :sealed(reader, manifest) =>
        "sealed file {reader} {manifest.chunks.map(c => list(c)).join("")}"
      :ask_accepted(_) => "which attempts are accepted?"
      :total(_, minutes) => "total of {minutes} minutes"
      :begin | :attempt_overdue(_) | :seal_due(_, _) | :total_overdue(_) => none
    }
    :to_worker(_, body) => match body {
      :run(attempt) => "run {label(attempt)}"
      :acknowledged(attempt) => "acknowledged {label(attempt)}"
      :fetch_original(attempt, _) => "fetch original {label(attempt)}"
      :computed(_) | :output_stored(_) | :report_due(_) => none
    }
    :to_merger(_, body) => match body {
      :push(block) => "push {label(block.attempt)} to file {block.reader}"
      :keep_only(accepted) => "sweep out all but {list_accepted(accepted)}"
      :seal(reader, _) => "seal file {reader}"
      :fetch_chunk(_, index) => "fetch chunk {index}"
      :chunk_stored(_, _) | :seal_stored(_) => none
    }
    :to_reader(_, body) => match body {
      :start(accepted, _) => "count {list_accepted(accepted)}"
      :chunk(index, blocks) => "chunk {index} {list(blocks.map(block => block.attempt))}"
      :original(block) => "original {label(block.attempt)}"
      :fetch_overdue(_, _) => none
    }
  }
}

fn name_of(node: Node) -> Text {
  match node {
    :coordinator => "coordinator"
    :worker(id) => "worker {id}"
    :merger(id) => "merger {id}"
    :reader(id) => "reader {id}"
  }
}

fn label(attempt: Attempt) -> Text { "{attempt.producer}.{attempt.number}" }

fn list(attempts: [Attempt]) -> Text { "[{attempts.map(attempt => label(attempt)).join(" ")}]" }

fn list_accepted(accepted: Accepted) -> Text {
  list(List.filled_by(accepted.numbers.size, producer => accepted.attempt_of(producer)))
}

test describe {
  :to_coordinator(:finished(Attempt { producer: 3, number: 1 }))        => "finished 3.1"
  :to_worker(0, :run(Attempt { producer: 3, number: 1 }))               => "run 3.1"
  :to_worker(0, :acknowledged(Attempt { producer: 3, number: 1 }))      => "acknowledged 3.1"
  :to_worker(0, :fetch_original(Attempt { producer: 3, number: 1 }, 2)) => "fetch original 3.1"
  :to_merger(0, :fetch_chunk(2, 5))                                     => "fetch chunk 5"
}

test line {
  1500ms, :loss(:coordinator, :to_merger(1, :seal(3, none))) => "   1.5000  coordinator > merger 1: seal file 3 (lost)"
  2s, :crash(0)                                  => "   2.0000  merger 0 crashes"
  5s, :restart(0)                                => "   5.0000  merger 0 restarts"
  5s, :timer(:to_coordinator(:total_overdue(0))) => none
}
