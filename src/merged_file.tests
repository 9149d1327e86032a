import ./blocks { attempt, block }

// A file of two-block chunks.
fn file_of(producers: [ProducerId]) -> MergedFile {
  var file = MergedFile(2)
  for producer in producers { expect file.append(block(producer)) == :appended }
  file
}

fn MergedFile.seal(edit self) {
  @begin_sealing()
  @finish_sealing()
}

test "a sealed file lists its chunks in order of arrival" {
  var file = file_of([4, 1, 3])
  file.seal()
  expect file.manifest() == Manifest { chunks: [[attempt(4), attempt(1)], [attempt(3)]] }
  expect file.read_chunk(0) == [block(4), block(1)]
  expect file.read_chunk(1) == [block(3)]
  expect file.read_chunk(2) is none
}

test "an empty file can be sealed" {
  var file = file_of([])
  file.seal()
  expect file.manifest() == Manifest { chunks: [] }
}

test "a producer's second block is refused, whichever attempt it's from" {
  var file = file_of([4])
  expect file.append(block(4, each(0, 1))) == :repeated
  expect file.blocks == [block(4)]
}

test "a file that's being sealed takes no blocks, and can't be read yet" {
  var file = file_of([4, 1])
  file.begin_sealing()
  expect file.append(block(3)) == :too_late
  expect file.manifest() is none and file.read_chunk(0) is none
}

test "a crash before the seal is stored keeps just the stored blocks" {
  var file = file_of([4, 1, 3])
  file.mark_stored(2)
  if each(false, true) { file.begin_sealing() }
  file.crash()
  expect file.blocks == [block(4), block(1)]
  expect file.append(block(1)) == :repeated
  expect file.append(block(3, 1)) == :appended
}

test "the unfinished chunk is on disk once the seal is, and not before" {
  var file = file_of([4, 1, 3])
  file.mark_stored(2)
  file.begin_sealing()
  expect file.stored == 2
  file.finish_sealing()
  expect file.stored == 3
}

test "a sealed file survives a crash, and stays closed" {
  var file = file_of([4, 1, 3])
  file.seal()
  file.crash()
  expect file.append(block(0)) == :too_late
  expect file.read_chunk(1) == [block(3)]
}

fn MergedFile.seal_and_sweep(edit self, take numbers: List<Size>) {
  @begin_sealing()
  @finish_sealing(Frozen.of(Accepted { numbers }))
}

test "the blocks that a sweep leaves keep their order and close up, for good" {
  var file = file_of([4, 1, 3, 0, 2])
  file.seal_and_sweep([1, 1, 0, 0, 0])
  if each(false, true) { file.crash() }
  expect file.manifest() == Manifest {
    chunks: [[attempt(4), attempt(3)], [attempt(2)]],
    swept_out: [attempt(1), attempt(0)],
  }

  expect file.read_chunk(0) == [block(4), block(3)]
  expect file.read_chunk(1) == [block(2)]
  expect file.read_chunk(2) is none
  expect file.append(block(1, 1)) == :too_late
}

test "a sweep takes out a later attempt too, and may leave nothing" {
  var file = file_of([])
  _ = file.append(block(0, 1))
  file.seal_and_sweep([0])
  expect file.manifest() == Manifest { chunks: [], swept_out: [attempt(0, 1)] }
}
