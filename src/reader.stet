// A reader totals one title. It follows its plan, a few fetches at a time, and turns to the
// original blocks if its merger stops answering.
import ./blocks { Accepted, Manifest, ReaderId }
import ./job { Job }
import ./planning
import ./protocol { Fetch, Message, Outbox, ToReader, merger_tries, retry_interval }
import ./tally { Tally }

const max_in_flight = 4

pub data PickupCounts {
  chunks_planned: Int = 0,
  chunks_bypassed: Int = 0,
  blocks_from_chunks: Int = 0,
  blocks_from_originals: Int = 0,
  gave_up_on_merger: Bool = false,
}

pub type Reader { id: ReaderId, job: Job, pickup: Pickup? = none }

// The work of a reader that has been started.
type Pickup {
  job: Job,
  tally: Tally,
  queue: Deque<Fetch> = Deque(),
  in_flight: Set<Fetch> = Set(),
  counts: PickupCounts,
}

pub fn Reader.new(id: ReaderId, job: Job) -> Reader { Reader { id, job } }

pub fn Reader.counts(self) -> PickupCounts { @pickup?.counts else PickupCounts {} }

pub fn Reader.receive(edit self, message: ToReader, edit outbox: Outbox) {
  if @pickup is none and message is :start(accepted, manifest) {
    @pickup = Pickup(@id, @job, accepted, manifest)
  }

  edit pickup = @pickup else panic("nothing else reaches a reader before it starts")

  // The coordinator repeats `start` until it has the total, so a finished reader answers only that.
  if pickup.tally.total() is not none and message is not :start(_, _) { return }

  match message {
    :start(_, _) => {}
    :chunk(index, blocks) => {
      _ = pickup.in_flight.swap_remove(:chunk(index))
      for block in blocks {
        if pickup.tally.offer(block) { pickup.counts.blocks_from_chunks += 1 }
      }
    }
    :original(block) => {
      _ = pickup.in_flight.swap_remove(:original(block.attempt.producer))
      if pickup.tally.offer(block) { pickup.counts.blocks_from_originals += 1 }
    }
    :fetch_overdue(fetch, tries) => pickup.retry(fetch, tries, edit outbox)
  }

  if pickup.tally.total() is some(minutes) {
    outbox.push(:send(:to_coordinator(:total(@id, minutes))))
  } else {
    pickup.fetch_more(edit outbox)
  }
}

fn Pickup.new(
  reader: ReaderId,
  job: Job,
  accepted: Frozen<Accepted>,
  manifest: Manifest,
) -> Pickup {
  plan = planning.plan(accepted, manifest)
  counts = PickupCounts {
    chunks_planned: plan.chunks.size,
    chunks_bypassed: manifest.chunks.size - plan.chunks.size,
  }

  var pickup = Pickup { job, tally: Tally(reader, accepted), counts }
  for index in plan.chunks { pickup.queue.push_back(:chunk(index)) }
  for producer in plan.originals { pickup.queue.push_back(:original(producer)) }
  pickup
}

fn Pickup.fetch_more(edit self, edit outbox: Outbox) {
  while @in_flight.size < max_in_flight {
    fetch = @queue.pop_front() else return

    // A chunk that came after the reader gave up on it may have brought this block.
    if fetch is :original(producer) and @tally.is_counted[producer] { continue }

    @in_flight.add(fetch)
    @request(fetch, 1, edit outbox)
  }
}

fn Pickup.retry(edit self, fetch: Fetch, tries: Int, edit outbox: Outbox) {
  if not @in_flight.has(fetch) { return }

  if fetch is :chunk(_) and tries >= merger_tries {
    @give_up_on_merger()
  } else {
    @request(fetch, tries + 1, edit outbox)
  }
}

// Drops every chunk that's still to come, since waiting for each in turn would be just as futile.
fn Pickup.give_up_on_merger(edit self) {
  @counts.gave_up_on_merger = true
  @in_flight.retain(fetch => fetch is :original(_))
  @queue.clear()
  for producer, is_counted in @tally.is_counted {
    if not is_counted and not @in_flight.has(:original(producer)) {
      @queue.push_back(:original(producer))
    }
  }
}

fn Pickup.request(self, fetch: Fetch, tries: Int, edit outbox: Outbox) {
  reader = @tally.reader
  request: Message = match fetch {
    :chunk(index) => {
      merger = @job.merger_of(reader) else panic("a manifest comes from a merger")
      :to_merger(merger, :fetch_chunk(reader, index))
    }
    :original(producer) => {
      attempt = @tally.accepted.attempt_of(producer)
      :to_worker(@job.worker_of(attempt), :fetch_original(attempt, reader))
    }
  }

  outbox.push(:send(request))
  outbox.push(:set_timer(retry_interval, :to_reader(reader, :fetch_overdue(fetch, tries))))
}
