// One reader's blocks, in the order that they reached its merger. The file is written and read in
// chunks of `chunk_size` blocks, and the last chunk may be shorter.
import ./blocks { Accepted, Attempt, Block, ChunkSize, Manifest, ProducerId }

// A file is `sealing` from when it stops taking blocks until the disk has all of it. Nothing can be
// read until it's `sealed`, since a crash before then reopens it and may shorten it.
pub type Phase = open | sealing | sealed

pub type AppendResult = appended | repeated | too_late

pub type MergedFile {
  pub readonly chunk_size: ChunkSize,
  pub readonly blocks: List<Block> = [],
  pub readonly stored: Size = 0,  // how many of the blocks are on disk
  pub readonly phase: Phase = :open,
  swept_out: List<Attempt> = [],
  producers: Set<ProducerId> = Set(),  // kept in memory, to spot repeats
}
  claim @stored <= @blocks.size
  claim every producer: ProducerId {
    @blocks.count(block => block.attempt.producer == producer)
      == if @producers.has(producer) { 1 } else { 0 }
  }

  // All of a sealed file is on disk, which is why it can outlast a crash.
  claim if @phase == :sealed { @stored == @blocks.size }

  // A sealed file never changes.
  claim every method {
    if old @phase == :sealed { identical(self, old self) }
  }

pub fn MergedFile.new(chunk_size: ChunkSize) -> MergedFile { MergedFile { chunk_size } }

// The first block from each producer wins, even over another attempt's. A merger doesn't know which
// attempt will be accepted, and keeping both would be sure to spoil a whole chunk.
pub fn MergedFile.append(edit self, block: Block) -> AppendResult {
  claim (result == :appended)
    == (old @phase == :open
      and not (old @blocks).any(held => held.attempt.producer == block.attempt.producer))
  claim @blocks == if result == :appended { old @blocks + [block] } else { old @blocks }
  claim @stored == old @stored and @phase == old @phase

  if @phase != :open { return :too_late }
  if @producers.has(block.attempt.producer) { return :repeated }

  @producers.add(block.attempt.producer)
  @blocks.push(block)
  :appended
}

// Records that the disk has the first `size` blocks.
pub fn MergedFile.mark_stored(edit self, size: Size) {
  require @phase != :sealed and size <= @blocks.size

  claim @blocks == old @blocks and @phase == old @phase
  claim @stored == size

  @stored = size
}

pub fn MergedFile.begin_sealing(edit self) {
  claim @blocks == old @blocks and @stored == old @stored
  claim @phase == if old @phase == :sealed { Phase.sealed } else { Phase.sealing }

  if @phase == :open { @phase = :sealing }
}

// Records that the disk has every block, and the list of contents. Given the accepted attempts, it
// sweeps out the others' blocks. No crash can reopen the file from here on, so none has to undo
// that.
pub fn MergedFile.finish_sealing(edit self, to_keep: Frozen<Accepted>? = none) {
  require @phase == :sealing

  claim @phase == :sealed
  claim @blocks == match to_keep {
    some(accepted) => (old @blocks).filter(block => accepted.has(block.attempt))
    none => old @blocks
  }

  if to_keep is some(accepted) {
    @swept_out = @blocks.map(block => block.attempt).filter(attempt => not accepted.has(attempt))
    @blocks.retain(block => accepted.has(block.attempt))
    @producers = Set.of(@blocks.map(block => block.attempt.producer))
  }

  @stored = @blocks.size
  @phase = :sealed
}

// Forgets whatever wasn't on disk. The lost blocks' producers may push again.
pub fn MergedFile.crash(edit self) {
  claim if old @phase != :sealed { @phase == :open and @blocks == (old @blocks)[..old @stored] }

  if @phase == :sealed { return }

  @phase = :open
  while @blocks.size > @stored {
    lost = @blocks.remove(@blocks.size - 1)
    _ = @producers.swap_remove(lost.attempt.producer)
  }
}

// Returns none unless the file is sealed and has such a chunk.
pub fn MergedFile.read_chunk(self, index: Size) -> List<Block>? {
  claim (result is not none) == (@phase == :sealed and index * @chunk_size < @blocks.size)
  claim if result is some(chunk) {
    chunk == @blocks[index * @chunk_size..min((index + 1) * @chunk_size, @blocks.size)]
  }

  if @phase != :sealed or index >= @chunk_count() { return none }
  copy @chunk(index)
}

// Returns none unless the file is sealed.
pub fn MergedFile.manifest(self) -> Manifest? {
  claim (result is not none) == (@phase == :sealed)

  // It lists just the chunks that can be read, and exactly what each one holds.
  claim if result is some(manifest) {
    every index: Size {
      match @read_chunk(index) {
        some(chunk) => index < manifest.chunks.size
          and manifest.chunks[index] == chunk.map(block => block.attempt)
        none => index >= manifest.chunks.size
      }
    }
  }

  if @phase != :sealed { return none }
  Manifest {
    chunks: List.filled_by(@chunk_count(), index => @chunk(index).map(block => block.attempt)),
    swept_out: @swept_out,
  }
}

fn MergedFile.chunk_count(self) -> Size { @blocks.size.ceil_div(@chunk_size) }

fn MergedFile.chunk(self, index: Size) -> [Block] {
  require index < @chunk_count()

  @blocks[index * @chunk_size..].first_items(@chunk_size)
}
