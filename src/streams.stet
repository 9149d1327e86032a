// All of a run's randomness comes from these streams. Each is made from the seed alone, so drawing
// more or less from one disturbs no other.
import random { Rng }
import ./blocks { Attempt, ProducerId, ReaderId }

// These pick each stream out of the seed. Changing one would change every seed's run, so give a new
// stream a new number.
const minutes_number = 0
const fates_number = 1
const job_number = 2
const crashes_number = 3
const sweeps_number = 4
const pushes_number = 5
const files_number = 6

// The minutes of the reader's title, in the producer's part of the viewing log.
pub fn for_minutes(seed: Int, producer: ProducerId, reader: ReaderId) -> Rng {
  branch(branch(random.stream(seed, minutes_number), producer), reader)
}

// How long the attempt takes, and whether it dies.
pub fn for_fate(seed: Int, attempt: Attempt) -> Rng {
  branch(branch(random.stream(seed, fates_number), attempt.producer), attempt.number)
}

// The uptimes of all the mergers.
pub fn for_crashes(seed: Int) -> Rng { random.stream(seed, crashes_number) }

// Each message draws its delays and faults from one of these, in the order that they're sent.
pub data MessageStreams {
  // All that a job without mergers sends. No other of these decides which attempts are accepted.
  job: Rng,
  // The pushes, which are the same with a sweep as without, even after the readers start.
  pushes: Rng,
  // By reader, one file's seal and chunks. A sweep changes only what's sent once that's sealed.
  files: List<Rng>,
  // The sweep's own messages.
  sweeps: Rng,
}

pub fn for_messages(seed: Int, readers: Size) -> MessageStreams {
  MessageStreams {
    job: random.stream(seed, job_number),
    pushes: random.stream(seed, pushes_number),
    files: List.filled_by(readers, reader => branch(random.stream(seed, files_number), reader)),
    sweeps: random.stream(seed, sweeps_number),
  }
}

// One of the many streams that a stream can be split into.
fn branch(parent: Rng, index: Int) -> Rng {
  var rng = copy parent
  random.stream(rng.next(), index)
}
