// What every node knows about the job before it starts: its size, and where each part runs.
import ./blocks { Attempt, ChunkSize, ReaderId }

pub type Count = Int where it >= 1

pub data Job {
  producers: Count,
  readers: Count,
  workers: Count,
  mergers: Size,  // With none, nothing is pushed.
  chunk_size: ChunkSize,
  seal_wait: Duration,  // how long late pushes get, once every producer has an accepted attempt
  sweep: Bool = false,  // whether superseded attempts' blocks are taken out of the merged files
}

// Each new attempt of a producer moves on to the next worker.
pub fn Job.worker_of(self, attempt: Attempt) -> Size {
  (attempt.producer + attempt.number) % @workers
}

// The merger that's near this reader, and builds its file.
pub fn Job.merger_of(self, reader: ReaderId) -> Size? {
  if @mergers == 0 { none } else { reader % @mergers }
}
