// Joins the claims of the merged file, the plan and the tally. The program never calls this module.
// Throughout, `originals` has the block that each producer's accepted attempt kept for one reader.
import ./blocks { Accepted, Block, ProducerId, ReaderId }
import ./merged_file { MergedFile }
import ./planning { Plan, lists }
import ./tally { Tally, blocks_from }

// The blocks that a plan's fetches bring.
pub spec fn fetched(plan: Plan, file: MergedFile, originals: [Block]) -> [Block] {
  from_chunks(file, plan.chunks) + from_workers(originals, plan.originals)
}

spec fn from_chunks(file: MergedFile, indexes: [Size]) -> [Block] {
  indexes.flat_map(index => chunk_at(file, index))
}

spec fn chunk_at(file: MergedFile, index: Size) -> [Block] {
  start = min(index * file.chunk_size, file.blocks.size)
  file.blocks[start..min(start + file.chunk_size, file.blocks.size)]
}

spec fn from_workers(originals: [Block], producers: [ProducerId]) -> [Block] {
  producers.flat_map(producer => if producer < originals.size { [originals[producer]] } else { [] })
}

// Whatever a sealed file holds, its plan brings one block from each accepted attempt, and no other.
pub proof fn plan_brings_each_block_once(file: MergedFile, accepted: Accepted, originals: [Block]) {
  require originals.size == accepted.numbers.size
  require every producer, block in originals { block.attempt == accepted.attempt_of(producer) }

  claim if file.manifest() is some(manifest) {
    every block in fetched(planning.plan(accepted, manifest), file, originals) {
      accepted.has(block.attempt)
    }
  }

  claim if file.manifest() is some(manifest) {
    every producer in 0..originals.size {
      blocks_from(fetched(planning.plan(accepted, manifest), file, originals), producer) == 1
    }
  }

  // Those are the chunks that the file really gives.
  claim if file.manifest() is some(manifest) {
    every index in planning.plan(accepted, manifest).chunks {
      file.read_chunk(index) == chunk_at(file, index)
    }
  }

  if file.manifest() is some(manifest) {
    plan = planning.plan(accepted, manifest)
    prove every index in plan.chunks { file.read_chunk(index) == chunk_at(file, index) }
    prove every index in plan.chunks {
      manifest.chunks[index] == chunk_at(file, index).map(block => block.attempt)
    }

    prove every index in plan.chunks { plan.chunks.count_of(index) == 1 }
    prove every index in plan.chunks {
      manifest.chunks[index].all(attempt => accepted.has(attempt))
    }

    prove every producer in 0..originals.size {
      blocks_from(fetched(plan, file, originals), producer) == 1
    } by {
      count_from_chunks(file, plan.chunks, producer)
      count_from_workers(originals, plan.originals, producer)
      prove every index in plan.chunks {
        lists(manifest.chunks[index], producer)
          == (blocks_from(chunk_at(file, index), producer) > 0)
      }
    }
  }
}

// Whatever order the plan's blocks arrive in, and however often each does, the tally is complete
// and its total is the sum of the originals.
pub fn fetching_completes_the_tally(
  reader: ReaderId,
  accepted: Frozen<Accepted>,
  originals: [Block],
  file: MergedFile,
  arrivals: [Block],
) -> ProofOnly<Bool> {
  proved require originals.size == accepted.numbers.size
  proved require every producer, block in originals {
    block.attempt == accepted.attempt_of(producer) and block.reader == reader
  }

  // What an accepted attempt pushed is what it kept. The file may hold anything else as well.
  proved require every block in file.blocks {
    if accepted.has(block.attempt) { block == originals[block.attempt.producer] }
  }

  claim result

  manifest = file.manifest() else return proof_only(true)
  plan = planning.plan(accepted, manifest)
  var tally = Tally(reader, accepted)
  _ = tally.offer_all(arrivals)
  total = tally.total()

  spec wanted = fetched(plan, file, originals)
  spec have_arrived =
    wanted.all(block => arrivals.has(block)) and arrivals.all(block => wanted.has(block))
  spec is_right = total is some(minutes) and minutes == originals.sum(block => block.minutes)

  proof plan_brings_each_block_once(file, accepted, originals)
  prove every block in from_chunks(file, plan.chunks) { file.blocks.has(block) }
  prove every block in wanted { block == originals[block.attempt.producer] }
  prove every producer in 0..originals.size {
    if have_arrived { tally.is_counted[producer] }
  } by {
    prove blocks_from(wanted, producer) == 1
    prove wanted.has(originals[producer])
  }

  prove if have_arrived { is_right } by { consumed_are_the_originals(tally.consumed, originals) }

  proof_only(not have_arrived or is_right)
}

proof fn consumed_are_the_originals(consumed: [Block], originals: [Block]) {
  require every producer, block in originals { block.attempt.producer == producer }
  require every block in consumed {
    block.attempt.producer < originals.size and block == originals[block.attempt.producer]
  }

  require every producer in 0..originals.size { blocks_from(consumed, producer) == 1 }

  claim is_permutation(consumed, originals)
}

proof fn chunk_has_one_at_most(file: MergedFile, index: Size, producer: ProducerId) {
  claim blocks_from(chunk_at(file, index), producer) <= 1
}

proof fn chunks_are_disjoint(file: MergedFile, first: Size, second: Size, producer: ProducerId) {
  require first < second

  claim blocks_from(chunk_at(file, first), producer) + blocks_from(chunk_at(file, second), producer)
    <= 1

  prove first * file.chunk_size + file.chunk_size <= second * file.chunk_size
}

proof fn count_from_chunks(file: MergedFile, indexes: [Size], producer: ProducerId) {
  require every index in indexes { indexes.count_of(index) == 1 }

  claim blocks_from(from_chunks(file, indexes), producer)
    == if indexes.any(index => blocks_from(chunk_at(file, index), producer) > 0) { 1 } else { 0 }

  if indexes.last() is some(last) {
    earlier = indexes[..indexes.size - 1]
    count_from_chunks(file, earlier, producer)
    chunk_has_one_at_most(file, last, producer)
    prove every index in earlier {
      blocks_from(chunk_at(file, index), producer) + blocks_from(chunk_at(file, last), producer)
        <= 1
    } by {
      chunks_are_disjoint(file, min(index, last), max(index, last), producer)
    }
  }
}

proof fn count_from_workers(originals: [Block], producers: [ProducerId], producer: ProducerId) {
  require producer < originals.size
  require every at, block in originals { block.attempt.producer == at }

  claim blocks_from(from_workers(originals, producers), producer) == producers.count_of(producer)
}
