// Decides what a reader fetches: the merged chunks that it can use, and then the leftovers.
import ./blocks { Accepted, Attempt, Manifest, ProducerId }

pub data Plan {
  chunks: List<Size>,           // positions in the manifest
  originals: List<ProducerId>,  // the producers whose blocks come from their workers
}

// A reader without a sealed file passes an empty manifest.
pub fn plan(accepted: Accepted, manifest: Manifest) -> Plan {
  // A chunk is used unless it holds a superseded attempt.
  claim every index in result.chunks { index < manifest.chunks.size }
  claim every index, chunk in manifest.chunks {
    result.chunks.count_of(index) == if chunk.all(attempt => accepted.has(attempt)) { 1 } else { 0 }
  }

  // An original is fetched once if no chunk in the plan has it, and otherwise not at all.
  claim every producer in result.originals { producer < accepted.numbers.size }
  claim every producer in 0..accepted.numbers.size {
    result.originals.count_of(producer)
      == if result.chunks.any(index => lists(manifest.chunks[index], producer)) { 0 } else { 1 }
  }

  var chunks = List<Size>(), is_merged = List.filled(accepted.numbers.size, false)
  for index, chunk in manifest.chunks {
    invariant every used in chunks { used < index }
    invariant every producer, is_in_chunk in is_merged {
      is_in_chunk == chunks.any(used => lists(manifest.chunks[used], producer))
    }

    if not chunk.all(attempt => accepted.has(attempt)) { continue }

    chunks.push(index)
    mark_producers(edit is_merged, chunk)
  }

  var originals = List<ProducerId>()
  for producer, is_in_chunk in is_merged {
    invariant every other: ProducerId {
      originals.count_of(other) == if other < producer and not is_merged[other] { 1 } else { 0 }
    }

    if not is_in_chunk { originals.push(producer) }
  }

  Plan { chunks, originals }
}

fn mark_producers(edit is_merged: [Bool], chunk: [Attempt]) {
  claim every producer, is_marked in is_merged {
    is_marked == ((old is_merged)[producer] or lists(chunk, producer))
  }

  for attempt in chunk { is_merged[attempt.producer] = true }
}

pub spec fn lists(chunk: [Attempt], producer: Int) -> Bool {
  chunk.any(attempt => attempt.producer == producer)
}
