// The data that moves through a job.

pub type ProducerId = Size
pub type ReaderId = Size

// One run of a producer's task. A producer's attempts are numbered from 0.
pub data Attempt { producer: ProducerId, number: Size }

// What one attempt found for one reader.
pub data Block { attempt: Attempt, reader: ReaderId, minutes: Size }

// The number of each producer's accepted attempt, indexed by producer.
pub data Accepted { numbers: List<Size> }

pub fn Accepted.has(self, attempt: Attempt) -> Bool {
  claim result
    == (attempt.producer < @numbers.size and @numbers[attempt.producer] == attempt.number)

  @numbers.get(attempt.producer) == attempt.number
}

pub fn Accepted.attempt_of(self, producer: ProducerId) -> Attempt {
  require producer < @numbers.size

  Attempt { producer, number: @numbers[producer] }
}

pub type ChunkSize = Int where it >= 1

// A sealed file's list of contents: for each chunk, the attempts that its blocks came from.
pub data Manifest {
  chunks: List<List<Attempt>>,
  swept_out: List<Attempt> = [],  // those whose blocks a sweep took out, just for the audit
}
