import ./blocks { attempt, block }
import ./merged_file { MergedFile }

test "with no merged chunks, every original is fetched" {
  expect plan(Accepted { numbers: [0, 2, 0] }, Manifest { chunks: [] })
    == Plan { chunks: [], originals: [0, 1, 2] }
}

test "blocks that missed the merged file are fetched as leftovers" {
  manifest = Manifest { chunks: [[attempt(3), attempt(1, 2)], [attempt(0)]] }
  expect plan(Accepted { numbers: [0, 2, 0, 0] }, manifest)
    == Plan { chunks: [0, 1], originals: [2] }
}

test "one superseded attempt, earlier or later, sends its whole chunk to the originals" {
  manifest = Manifest { chunks: [[attempt(3), attempt(1, each(0, 3))], [attempt(0), attempt(2)]] }
  expect plan(Accepted { numbers: [0, 2, 0, 0] }, manifest)
    == Plan { chunks: [1], originals: [1, 3] }
}

type Producer = Int where 0 <= it < 6
type Number = Int where 0 <= it < 2
type SmallChunk = Int where 1 <= it <= 3

test "whatever was pushed, the plan fetches each accepted attempt once and nothing else" (
  pushes: List<(Producer, Number)>,
  numbers: [Number; 6],
  chunk_size: SmallChunk,
) {
  var file = MergedFile(chunk_size)
  for (producer, number) in pushes { _ = file.append(block(producer, number)) }

  file.begin_sealing()
  file.finish_sealing()
  accepted = Accepted { numbers: numbers.map(number => Size(number)) }
  planned = plan(accepted, file.manifest() else panic("it's sealed"))

  var fetched = planned.originals.map(producer => accepted.attempt_of(producer))
  for index in planned.chunks {
    chunk = file.read_chunk(index) else panic("a planned chunk exists")
    fetched.append(chunk.map(held => held.attempt))
  }

  expect fetched.sorted_by(one => one.producer)
    == List.filled_by(6, producer => attempt(producer, numbers[producer]))
}
