// What nodes say to each other. A node's rules take one message and add actions to an outbox, and
// never see a clock, a disk or another node. Timers and finished writes come back as messages.
import ./blocks { Accepted, Attempt, Block, Manifest, ProducerId, ReaderId }

// How long a node waits for an answer before it asks again.
pub const retry_interval = 1s

// How often a merger is asked for something before the job goes on without it. Other nodes are
// asked until they answer, since there's no doing without them.
pub const merger_tries = 5

pub type Node = coordinator | worker(Size) | merger(Size) | reader(ReaderId)

pub type Message =
  | to_coordinator(ToCoordinator)
  | to_worker(Size, ToWorker)
  | to_merger(Size, ToMerger)
  | to_reader(ReaderId, ToReader)

pub fn Message.recipient(self) -> Node {
  match self {
    :to_coordinator(_) => :coordinator
    :to_worker(worker, _) => :worker(worker)
    :to_merger(merger, _) => :merger(merger)
    :to_reader(reader, _) => :reader(reader)
  }
}

pub type ToCoordinator =
  | begin
  | finished(Attempt)
  | sealed(ReaderId, Frozen<Manifest>)
  | ask_accepted(merger: Size)
  | total(ReaderId, minutes: Size)
  | attempt_overdue(Attempt)        // from a timer
  | seal_due(ReaderId, tries: Int)  // from a timer
  | total_overdue(ReaderId)         // from a timer

pub type ToWorker =
  | run(Attempt)
  | acknowledged(Attempt)
  | fetch_original(Attempt, ReaderId)
  | computed(Attempt)       // from a timer
  | output_stored(Attempt)  // from the disk
  | report_due(Attempt)     // from a timer

pub type ToMerger =
  | push(Block)
  | keep_only(Frozen<Accepted>)                 // Every other attempt's blocks are to be swept out.
  | seal(ReaderId, to_keep: Frozen<Accepted>?)  // with none unless the job sweeps
  | fetch_chunk(ReaderId, index: Size)
  | chunk_stored(ReaderId, file_size: Size)  // from the disk
  | seal_stored(ReaderId)                    // from the disk

pub type ToReader =
  | start(Frozen<Accepted>, Frozen<Manifest>?)  // with none if no sealed file was heard of
  | chunk(index: Size, List<Block>)
  | original(Block)
  | fetch_overdue(Fetch, tries: Int)  // from a timer

// Something that a reader asks for, which takes one disk read.
pub type Fetch = chunk(Size) | original(ProducerId)

pub data Read { reader: ReaderId, fetch: Fetch, blocks: Size }

pub type Action =
  | send(Message)  // The network may lose, repeat or delay it.
  | set_timer(Duration, Message)
  | write(blocks: Size, done: Message)  // The node gets `done`, unless it crashes first.
  | read(Read, reply: Message)          // The reply is sent once the disk has done the read.

// The reader whose file begins to seal, if this action is that file's last write.
pub fn Action.seal_begun(self) -> ReaderId? {
  if self is :write(_, :to_merger(_, :seal_stored(reader))) { reader } else { none }
}

pub type Outbox = List<Action>

// The actions that a node added to its outbox.
pub spec fn added(before: [Action], after: [Action]) -> [Action] {
  after[min(before.size, after.size)..]
}
