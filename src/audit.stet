// Accounts for every block that the readers consume. It only watches a run, so it has no
// way to change them.
import ./blocks { Accepted, Attempt, Manifest, ReaderId }
import ./protocol { ToReader }
import ./simulation { Event, Sight }
import ./tally { Tally }

// A block is `merged` if it's consumed from a chunk. The rest are the causes for an original.
pub type Column = merged | no_list | displaced | bypassed | gave_up | lost | late | crash

pub type Audit {
  histories: List<History>,                  // indexed by reader
  accounts: Map<ReaderId, Account> = Map(),  // for the readers that have started
}

// What became of the pushes for one reader's file.
type History {
  lost: Set<Attempt> = Set(),
  seals_begun: Size = 0,
  // For each push that reached the merger, up or down, the seals begun before its first copy did.
  reached_after: Map<Attempt, Size> = Map(),
}

// Where one reader's blocks came from. Its tally is offered what the reader's own is, so it
// consumes the same blocks.
type Account {
  tally: Tally,
  causes: List<Column>,  // by producer, the column for its original
  counts: List<Size>,    // in the order of Column
}
  claim @counts.size == Column.all.size
  claim not @causes.has(:merged)

  // Every consumed block is in exactly one column.
  claim @counts.sum() == @tally.consumed.size

pub fn Audit.new(readers: Size) -> Audit { Audit { histories: List.filled(readers, History {}) } }

pub fn Audit.see(edit self, sight: Sight) {
  match sight {
    :event(event) => @see_event(event)
    :answer(actions) => for action in actions {
      if action.seal_begun() is some(reader) { @histories[reader].seals_begun += 1 }
    }
  }
}

fn Audit.see_event(edit self, event: Event) {
  match event {
    :loss(_, :to_merger(_, :push(block))) => @histories[block.reader].lost.add(block.attempt)
    :arrival(_, :to_merger(_, :push(block))) | :miss(_, :to_merger(_, :push(block))) => {
      edit history = @histories[block.reader]
      _ = history.reached_after.get_or_insert(block.attempt, history.seals_begun)
    }
    :arrival(_, :to_reader(reader, message)) => @see_pickup(reader, message)
    else => {}
  }
}

fn Audit.see_pickup(edit self, reader: ReaderId, message: ToReader) {
  // A reader keeps to its first start. By then a listed file is sealed for good and the accepted
  // attempts have pushed, so nothing that comes later can change a cause.
  if message is :start(accepted, manifest) and not @accounts.has(reader) {
    history = replace(edit @histories[reader], History {})
    @accounts[reader] = Account(reader, accepted, causes(accepted, manifest, history))
  }

  @accounts[reader].receive(message)
}

// A reader's row, with a count for each Column.
pub fn Audit.counts(self, reader: ReaderId) -> [Size] {
  claim result.size == Column.all.size
  claim result.sum() == @accounts[reader].tally.accepted.numbers.size

  account = @accounts[reader]
  if account.tally.total() is none { panic("a row is only made once its reader has a total") }
  account.counts
}

fn Account.new(reader: ReaderId, accepted: Frozen<Accepted>, take causes: List<Column>) -> Account {
  proved require not causes.has(:merged)

  Account { tally: Tally(reader, accepted), causes, counts: List.filled(Column.all.size, 0) }
}

fn Account.receive(edit self, message: ToReader) {
  // Blocks count as merged just if they're consumed from a chunk.
  claim @counts[Int(Column.merged)] - (old @counts)[Int(Column.merged)]
    == if message is :chunk(_, _) { @tally.consumed.size - (old @tally).consumed.size } else { 0 }

  match message {
    :chunk(_, blocks) => @counts[Int(Column.merged)] += @tally.offer_all(blocks)
    :original(block) => if @tally.offer(block) {
      @counts[Int(@causes[block.attempt.producer])] += 1
    }
    :start(_, _) | :fetch_overdue(_, _) => {}
  }
}

// For each producer, the first cause that fits if its block is consumed as an original.
fn causes(accepted: Accepted, announced: Frozen<Manifest>?, history: History) -> List<Column> {
  claim not result.has(:merged)

  producers = accepted.numbers.size
  manifest = announced else return List.filled(producers, Column.no_list)

  var columns =
    List.filled_by(producers, producer => history.why_unlisted(accepted.attempt_of(producer)))
  for chunk in manifest.chunks {
    is_usable = chunk.all(attempt => accepted.has(attempt))
    for attempt in chunk {
      columns[attempt.producer] = why_listed(accepted.has(attempt), is_usable)
    }
  }

  for attempt in manifest.swept_out { columns[attempt.producer] = :displaced }

  columns
}

table why_listed(is_accepted: Bool, is_chunk_usable: Bool) -> Column {
  false | _     => :displaced
  true  | false => :bypassed
  true  | true  => :gave_up
}

fn History.why_unlisted(self, attempt: Attempt) -> Column {
  if @lost.has(attempt) { return :lost }

  was_in_time = @reached_after.get(attempt) is some(seals) and seals < @seals_begun
  if was_in_time { :crash } else { :late }
}
