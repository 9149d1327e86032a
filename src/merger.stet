// A merger builds one merged file for each of the readers near it.
import ./blocks { Accepted, Block, ReaderId }
import ./job { Job }
import ./merged_file { MergedFile }
import ./protocol { Action, Outbox, Read, ToMerger, added }

// What became of the pushes that a merger received. These are for the report, so a crash keeps
// them.
pub data PushCounts {
  merged: Int = 0,
  repeated: Int = 0,
  too_late: Int = 0,
  lost_in_crash: Int = 0,
}

pub type Merger {
  id: Size,
  job: Job,
  pub readonly files: Map<ReaderId, MergedFile> = Map(),
  pub readonly pushes: PushCounts = PushCounts {},
  attempts_to_keep: Frozen<Accepted>? = none,  // in memory, once the coordinator has sent them
}
  // A reader's file has only that reader's blocks.
  claim every reader, file in @files {
    every block in file.blocks { block.reader == reader }
  }

  // No message and no crash changes, replaces or removes a sealed file.
  claim every method {
    every reader, file in old @files {
      if file.phase == :sealed { @files.has(reader) and identical(@files[reader], file) }
    }
  }

pub fn Merger.new(id: Size, job: Job) -> Merger {
  claim result.files.is_empty() and result.attempts_to_keep is none

  Merger { id, job }
}

pub fn Merger.sealed_files(self) -> Int { @files.count((_, file) => file.phase == :sealed) }

// All that a merger tells other nodes is a sealed file's list of contents, or one of its chunks.
// If the job sweeps, it may also ask for the accepted attempts.
spec fn Merger.may_take(self, action: Action) -> Bool {
  match action {
    :send(:to_coordinator(:sealed(reader, manifest))) => @files.has(reader)
      and @files[reader].manifest() is some(listed)
      and listed.chunks == manifest.chunks
    :send(:to_coordinator(:ask_accepted(id))) => @job.sweep and id == @id
    :read(_, :to_reader(reader, :chunk(index, blocks))) =>
      @files.has(reader) and @files[reader].read_chunk(index) == blocks
    :write(_, :to_merger(id, :chunk_stored(_, _) | :seal_stored(_))) => id == @id
    else => false
  }
}

// A file that nothing has reached yet is open and empty.
spec fn Merger.file_of(self, reader: ReaderId) -> MergedFile {
  if @files.has(reader) { @files[reader] } else { MergedFile(@job.chunk_size) }
}

pub fn Merger.receive(edit self, message: ToMerger, edit outbox: Outbox) {
  claim (old outbox).is_prefix_of(outbox)
  claim every action in added(old outbox, outbox) { @may_take(action) }

  // A request for a chunk, or for a seal that's on disk, is answered.
  claim if message is :fetch_chunk(reader, index) {
    added(old outbox, outbox) is [:read(_, :to_reader(to, :chunk(served, _)))]
      and to == reader
      and served == index
  }

  claim if message is :seal(reader, _) | :seal_stored(reader) and @files[reader].phase == :sealed {
    added(old outbox, outbox) is [:send(:to_coordinator(:sealed(announced, _)))]
      and announced == reader
  }

  // A file gains only the block that was pushed.
  claim every reader, file in @files {
    every block in file.blocks {
      message == :push(block)
        or ((old @files).has(reader) and (old @files)[reader].blocks.has(block))
    }
  }

  // An open file takes each producer's first block.
  claim if message is :push(block) {
    earlier = (old self).file_of(block.reader)
    if earlier.phase == :open
        and earlier.blocks.all(held => held.attempt.producer != block.attempt.producer) {
      @file_of(block.reader).blocks == earlier.blocks + [block]
    }
  }

  // A file stops taking blocks only when it's asked to, or is complete.
  claim every reader, file in @files {
    if file.phase != :open and (old self).file_of(reader).phase == :open {
      (message is :seal(asked, _) and asked == reader) or file.blocks.size == @job.producers
    }
  }

  // Nothing counts as stored, and no file as sealed, until the disk says so.
  claim every reader, file in @files {
    earlier = (old self).file_of(reader)
    if message != :seal_stored(reader) {
      (file.phase == :sealed) == (earlier.phase == :sealed)
        and (file.stored == earlier.stored or message == :chunk_stored(reader, file.stored))
    }
  }

  // The attempts to keep are those that the merger was last sent.
  claim @attempts_to_keep == match message {
    :keep_only(accepted) => some(accepted)
    :seal(_, to_keep) => to_keep
    else => old @attempts_to_keep
  }

  // No message takes a block out of a file, unless the merger was told that it's superseded.
  claim every reader, file in old @files {
    @files.has(reader) and every block in file.blocks {
      @files[reader].blocks.has(block)
        or (@attempts_to_keep is some(accepted)
          and accepted.numbers.get(block.attempt.producer) != block.attempt.number)
    }
  }

  // If it has been told, a file is sealed with just its accepted blocks, in their order.
  claim if message is :seal_stored(reader) and @attempts_to_keep is some(accepted) {
    @files[reader].blocks
      == (old @files)[reader].blocks.filter(block => accepted.has(block.attempt))
  }

  match message {
    :push(block) => @merge(block, edit outbox)
    :keep_only(accepted) => @attempts_to_keep = accepted
    :seal(reader, to_keep) => {
      @attempts_to_keep = to_keep
      @seal(reader, edit outbox)
    }
    :fetch_chunk(reader, index) => @serve(reader, index, edit outbox)
    :chunk_stored(reader, file_size) => @files[reader].mark_stored(file_size)
    :seal_stored(reader) => {
      @files[reader].finish_sealing(@attempts_to_keep)
      @announce(reader, edit outbox)
    }
  }
}

pub fn Merger.crash(edit self) {
  claim @attempts_to_keep is none
  claim every reader, file in @files {
    (old @files).has(reader) and file.blocks.is_prefix_of((old @files)[reader].blocks)
  }

  // A crash keeps just what's on disk, and reopens a file whose seal isn't.
  claim every reader, file in old @files {
    @files.has(reader)
      and @files[reader].blocks == file.blocks[..file.stored]
      and (file.phase == :sealed or @files[reader].phase == :open)
  }

  @attempts_to_keep = none
  for _, edit file in @files {
    size_before = file.blocks.size
    file.crash()
    lost = size_before - file.blocks.size
    @pushes.merged -= lost
    @pushes.lost_in_crash += lost
  }
}

fn Merger.merge(edit self, block: Block, edit outbox: Outbox) {
  edit file = @files.get_or_insert(block.reader, MergedFile(@job.chunk_size))
  match file.append(block) {
    :repeated => @pushes.repeated += 1
    :too_late => @pushes.too_late += 1
    :appended => {
      @pushes.merged += 1
      size = file.blocks.size
      if size % file.chunk_size == 0 {
        outbox.push(:write(file.chunk_size, :to_merger(@id, :chunk_stored(block.reader, size))))
      }

      // A file with a block from every producer has nothing left to wait for.
      if size == @job.producers {
        @seal(block.reader, edit outbox)

        // The accepted attempts may have been sent, and then lost or forgotten in a crash. An
        // answer usually comes before the seal's write is done.
        if @job.sweep and @attempts_to_keep is none {
          outbox.push(:send(:to_coordinator(:ask_accepted(@id))))
        }
      }
    }
  }
}

// The last write has the unfinished chunk and the list of contents. The disk works in order, so
// once that's done the earlier chunks are stored too.
fn Merger.seal(edit self, reader: ReaderId, edit outbox: Outbox) {
  edit file = @files.get_or_insert(reader, MergedFile(@job.chunk_size))
  match file.phase {
    :open => {
      file.begin_sealing()
      outbox.push(:write(file.blocks.size % file.chunk_size, :to_merger(@id, :seal_stored(reader))))
    }
    :sealing => {}
    :sealed => @announce(reader, edit outbox)
  }
}

fn Merger.announce(self, reader: ReaderId, edit outbox: Outbox) {
  manifest = @files[reader].manifest() else panic("only a sealed file is announced")
  outbox.push(:send(:to_coordinator(:sealed(reader, Frozen.of(manifest)))))
}

fn Merger.serve(self, reader: ReaderId, index: Size, edit outbox: Outbox) {
  chunk = @files[reader].read_chunk(index) else panic("readers only fetch what a manifest lists")
  read = Read { reader, fetch: :chunk(index), blocks: chunk.size }
  outbox.push(:read(read, :to_reader(reader, :chunk(index, chunk))))
}
