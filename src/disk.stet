// A simulated hard disk, which does one thing at a time, in order. A seek takes as long as moving
// 200 blocks, which is why merging pays.
import ./protocol { Message, Read }

const seek_time = 8ms
const time_per_block = 40us

pub type Operation = read(Read, reply: Message) | write(blocks: Size, done: Message)

// Counts only the operations that finished.
pub data DiskUsage { reads: Int = 0, writes: Int = 0, busy: Duration = 0s }

pub fn DiskUsage.add(edit self, other: DiskUsage) {
  @reads += other.reads
  @writes += other.writes
  @busy += other.busy
}

pub type Drive {
  queue: Deque<Operation> = Deque(),  // The first is in progress.
  queued_reads: Set<Read> = Set(),
  pub readonly usage: DiskUsage = DiskUsage {},
  pub readonly crashes: Int = 0,
}

pub fn Drive.new() -> Drive { Drive {} }

// Returns whether the operation starts at once. A repeat of a read that's still queued is dropped,
// or else the retries that a busy disk causes would make it busier still.
pub fn Drive.submit(edit self, take operation: Operation) -> Bool {
  if operation is :read(read, _) {
    if @queued_reads.has(read) { return false }
    @queued_reads.add(read)
  }

  @queue.push_back(operation)
  @queue.size == 1
}

// How long the operation in progress takes, or none if the disk is idle.
pub fn Drive.current_duration(self) -> Duration? { duration_of(try @queue.first()) }

pub fn Drive.finish_current(edit self) -> Operation {
  operation = @queue.pop_front() else panic("an idle disk has nothing to finish")
  @usage.busy += duration_of(operation)
  match operation {
    :read(read, _) => {
      _ = @queued_reads.swap_remove(read)
      @usage.reads += 1
    }
    :write(_, _) => @usage.writes += 1
  }

  operation
}

// Abandons every unfinished operation.
pub fn Drive.crash(edit self) {
  @queue.clear()
  @queued_reads.clear()
  @crashes += 1
}

fn duration_of(operation: Operation) -> Duration {
  blocks = match operation {
    :read(read, _) => read.blocks
    :write(count, _) => count
  }

  seek_time + time_per_block * blocks
}
