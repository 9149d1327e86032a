// A reader totals one title. It follows its plan, a few fetches at a time, and turns to the
// original blocks if its merger stops answering.
import ./blocks { Accepted, Attempt, Block, Manifest, ReaderId }
import ./job { Job }
import ./planning
import ./protocol { Action, Fetch, Message, Outbox, ToReader, added, merger_tries, retry_interval }
import ./tally { Tally }

const max_in_flight = 4

pub data PickupCounts {
  chunks_planned: Int = 0,
  chunks_bypassed: Int = 0,
  blocks_from_chunks: Int = 0,
  blocks_from_originals: Int = 0,
  gave_up_on_merger: Bool = false,  // over a chunk, or over the seal before the reader started
}

pub type Reader { id: ReaderId, job: Job, pickup: Pickup? = none }
  claim if @pickup is some(pickup) { pickup.tally.reader == @id and pickup.job == @job }

// The work of a reader that has been started.
type Pickup {
  job: Job,
  tally: Tally,
  manifest: ProofOnly<Manifest>,  // the list of contents that the plan was made from
  queue: Deque<Fetch>,
  in_flight: Set<Fetch> = Set(),
  counts: PickupCounts,
}
  claim every fetch in @queue { is_usable(fetch, @tally.accepted, @manifest) }
  claim every fetch in @in_flight { is_usable(fetch, @tally.accepted, @manifest) }

pub fn Reader.new(id: ReaderId, job: Job) -> Reader { Reader { id, job } }

pub fn Reader.counts(self) -> PickupCounts { @pickup?.counts else PickupCounts {} }

pub fn Reader.receive(edit self, message: ToReader, edit outbox: Outbox) {
  claim @pickup is some(after) and after.may_add(old outbox, outbox)

  // It keeps to the attempts and the list of contents in its first `start`.
  claim @pickup is some(after) and match old @pickup {
    some(before) =>
      after.tally.accepted == before.tally.accepted and after.manifest == before.manifest
    none => message is :start(accepted, manifest)
      and after.tally.accepted == accepted
      and after.manifest.chunks == chunks_in(manifest)
  }

  // It consumes only blocks that it's sent.
  claim @pickup is some(after) and every block in after.tally.consumed {
    blocks_in(message).has(block)
      or (old @pickup is some(before) and before.tally.consumed.has(block))
  }

  // While its answers are as promised, it never runs out of fetches before it has a total.
  spec was_on_course = match old @pickup {
    some(before) => before.is_on_course() and before.is_as_promised(message)
    none => true
  }

  claim if was_on_course and @pickup is some(after) { after.is_on_course() }
  claim if was_on_course and @pickup is some(after) { after.is_done() or after.in_flight.size > 0 }

  // A fetch is requested as it goes in flight, and again whenever it's overdue.
  claim if @pickup is some(after) and not after.is_done() {
    every fetch in after.in_flight {
      requests(added(old outbox, outbox), fetch)
        or (old @pickup is some(before)
          and before.in_flight.has(fetch)
          and not (message is :fetch_overdue(overdue, _) and overdue == fetch))
    }
  }

  // It reports as soon as it has a total, and again whenever it's asked.
  spec was_done = old @pickup is some(before) and before.is_done()
  claim if @pickup is some(after)
      and after.is_done()
      and (not was_done or message is :start(_, _)) {
    added(old outbox, outbox).any(action => action is :send(:to_coordinator(:total(_, _))))
  }

  if @pickup is none and message is :start(accepted, manifest) {
    @pickup = Pickup(@id, @job, accepted, manifest)
  }

  edit pickup = @pickup else panic("nothing else reaches a reader before it starts")

  // The coordinator repeats `start` until it has the total, so a finished reader answers only that.
  if pickup.tally.total() is not none and message is not :start(_, _) { return }

  match message {
    :start(_, _) => {}
    :chunk(index, blocks) => {
      _ = pickup.in_flight.swap_remove(:chunk(index))
      pickup.counts.blocks_from_chunks += pickup.tally.offer_all(blocks)
    }
    :original(block) => {
      _ = pickup.in_flight.swap_remove(:original(block.attempt.producer))
      if pickup.tally.offer(block) { pickup.counts.blocks_from_originals += 1 }
    }
    :fetch_overdue(fetch, tries) => pickup.retry(fetch, tries, edit outbox)
  }

  spec so_far = outbox
  if pickup.tally.total() is some(minutes) {
    outbox.push(:send(:to_coordinator(:total(@id, minutes))))
  } else {
    pickup.fetch_more(edit outbox)
    prove added(old outbox, outbox) == added(old outbox, so_far) + added(so_far, outbox)
  }
}

fn Pickup.new(
  reader: ReaderId,
  job: Job,
  accepted: Frozen<Accepted>,
  announced: Frozen<Manifest>?,
) -> Pickup {
  claim result.job == job and result.manifest.chunks == chunks_in(announced)
  claim result.tally.reader == reader and result.tally.accepted == accepted
  claim result.tally.consumed.size == 0
  claim result.is_on_course() and result.in_flight.is_empty()

  manifest = announced else Frozen.of(Manifest { chunks: [] })
  plan = planning.plan(accepted, manifest)
  counts = PickupCounts {
    chunks_planned: plan.chunks.size,
    chunks_bypassed: manifest.chunks.size - plan.chunks.size,
    gave_up_on_merger: announced is none and job.merger_of(reader) is not none,
  }

  fetches = plan.chunks.map(index => Fetch.chunk(index))
    + plan.originals.map(producer => Fetch.original(producer))
  Pickup {
    job,
    tally: Tally(reader, accepted),
    manifest: proof_only(manifest),
    queue: Deque.of(fetches),
    counts,
  }
}

fn Pickup.fetch_more(edit self, edit outbox: Outbox) {
  claim @may_add(old outbox, outbox)
  claim if (old self).is_on_course() { @is_on_course() }
  claim @queue.is_empty() or @in_flight.size > 0
  claim every fetch in @in_flight {
    (old @in_flight).has(fetch) or requests(added(old outbox, outbox), fetch)
  }

  while @in_flight.size < max_in_flight {
    invariant @may_add(old outbox, outbox)

    fetch = @queue.pop_front() else return

    // A chunk that came after the reader gave up on it may have brought this block.
    if fetch is :original(producer) and @tally.is_counted[producer] { continue }

    @in_flight.add(fetch)
    @request(fetch, 1, edit outbox)
  }
}

fn Pickup.retry(edit self, fetch: Fetch, tries: Int, edit outbox: Outbox) {
  claim every other in @in_flight { (old @in_flight).has(other) }
  claim if @in_flight.has(fetch) { requests(added(old outbox, outbox), fetch) }

  if not @in_flight.has(fetch) { return }

  if fetch is :chunk(_) and tries >= merger_tries {
    @give_up_on_merger()
  } else {
    @request(fetch, tries + 1, edit outbox)
  }
}

// Drops every chunk that's still to come, since waiting for each in turn would be just as futile.
fn Pickup.give_up_on_merger(edit self) {
  claim @is_on_course()

  @counts.gave_up_on_merger = true
  @in_flight.retain(fetch => fetch is :original(_))
  @queue.clear()
  for producer, is_counted in @tally.is_counted {
    if not is_counted and not @in_flight.has(:original(producer)) {
      @queue.push_back(:original(producer))
    }
  }
}

fn Pickup.request(self, fetch: Fetch, tries: Int, edit outbox: Outbox) {
  reader = @tally.reader
  request: Message = match fetch {
    :chunk(index) => {
      merger = @job.merger_of(reader) else panic("a manifest comes from a merger")
      :to_merger(merger, :fetch_chunk(reader, index))
    }
    :original(producer) => {
      attempt = @tally.accepted.attempt_of(producer)
      :to_worker(@job.worker_of(attempt), :fetch_original(attempt, reader))
    }
  }

  outbox.push(:send(request))
  outbox.push(:set_timer(retry_interval, :to_reader(reader, :fetch_overdue(fetch, tries))))
}

// The rest of this file defines the terms that the claims use.

// A chunk that holds a superseded attempt isn't usable.
spec fn is_usable(fetch: Fetch, accepted: Accepted, manifest: Manifest) -> Bool {
  match fetch {
    :chunk(index) =>
      index < manifest.chunks.size and manifest.chunks[index].all(attempt => accepted.has(attempt))
    :original(producer) => producer < accepted.numbers.size
  }
}

// A reader reports only its tally's total, and asks only for blocks from accepted attempts.
spec fn Pickup.may_take(self, action: Action) -> Bool {
  match action {
    :send(:to_coordinator(:total(reader, minutes))) =>
      reader == @tally.reader and @tally.total() == minutes
    :send(:to_merger(merger, :fetch_chunk(reader, index))) => reader == @tally.reader
      and @job.merger_of(reader) == merger
      and is_usable(:chunk(index), @tally.accepted, @manifest)
    :send(:to_worker(worker, :fetch_original(attempt, reader))) =>
      reader == @tally.reader and worker == @job.worker_of(attempt) and @tally.accepted.has(attempt)
    :set_timer(_, :to_reader(reader, :fetch_overdue(_, _))) => reader == @tally.reader
    else => false
  }
}

spec fn Pickup.may_add(self, before: [Action], after: [Action]) -> Bool {
  before.is_prefix_of(after) and every action in added(before, after) { @may_take(action) }
}

// Whether the actions ask for the fetch, and set a timer in case there's no answer.
spec fn requests(actions: [Action], fetch: Fetch) -> Bool {
  actions.any(action => match action {
    :send(:to_merger(_, :fetch_chunk(_, index))) => fetch == :chunk(index)
    :send(:to_worker(_, :fetch_original(attempt, _))) => fetch == :original(attempt.producer)
    else => false
  })
    and actions.any(
      action => action is :set_timer(_, :to_reader(_, :fetch_overdue(timed, _))) and timed == fetch
    )
}

spec fn chunks_in(announced: Frozen<Manifest>?) -> [List<Attempt>] {
  if announced is some(manifest) { manifest.chunks } else { [] }
}

spec fn blocks_in(message: ToReader) -> [Block] {
  match message {
    :chunk(_, blocks) => blocks
    :original(block) => [block]
    :start(_, _) | :fetch_overdue(_, _) => []
  }
}

spec fn Pickup.is_done(self) -> Bool { @tally.total() is not none }

// Every block that's still missing is on its way, or is waiting its turn to be requested.
spec fn Pickup.is_on_course(self) -> Bool {
  every producer, is_counted in @tally.is_counted {
    is_counted
      or (any fetch in @queue { brings(fetch, @manifest, producer) })
      or (any fetch in @in_flight { brings(fetch, @manifest, producer) })
  }
}

spec fn brings(fetch: Fetch, manifest: Manifest, producer: Int) -> Bool {
  match fetch {
    :chunk(index) =>
      index < manifest.chunks.size and planning.lists(manifest.chunks[index], producer)
    :original(wanted) => wanted == producer
  }
}

// A chunk is as it was listed, and an original is from an accepted attempt.
spec fn Pickup.is_as_promised(self, message: ToReader) -> Bool {
  blocks_in(message).all(block => block.reader == @tally.reader) and match message {
    :chunk(index, blocks) => index < @manifest.chunks.size
      and blocks.map(block => block.attempt) == @manifest.chunks[index]
    :original(block) => @tally.accepted.has(block.attempt)
    :start(_, _) | :fetch_overdue(_, _) => true
  }
}
