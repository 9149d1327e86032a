// The simulated network, which may lose, repeat or hold up any message.
import random
import ./protocol { Message, Node }
import ./script { PushFault }
import ./streams { MessageStreams }
import ./workload { Percent, PercentBelow100 }

const near_latency = 100us
const far_latency = 1ms
const longest_holdup = 5s

pub data NetworkFaults {
  loss: PercentBelow100 = 0.0,
  duplicates: Percent = 0.0,
  late: Percent = 0.0,
}

pub data Traffic { sent: Int = 0, lost: Int = 0, duplicated: Int = 0, late: Int = 0 }

pub type Network {
  faults: NetworkFaults,
  streams: MessageStreams,
  pub readonly traffic: Traffic = Traffic {},
}

pub fn Network.new(seed: Int, faults: NetworkFaults, readers: Size) -> Network {
  Network { faults, streams: streams.for_messages(seed, readers) }
}

// The stream that a message draws its delays and faults from, or none if it's never sent. Nothing
// about merging may draw from the job's, or merging would change the totals. So this has no
// `else`, and a new message has to be given its stream.
fn stream_of(all: MessageStreams, message: Message) -> edit random.Rng? {
  match message {
    :to_coordinator(body) => match body {
      :finished(_) | :total(_, _) => all.job
      :sealed(reader, _) => all.files[reader]
      :ask_accepted(_) => all.sweeps
      :begin | :attempt_overdue(_) | :seal_due(_, _) | :total_overdue(_) => none
    }
    :to_worker(_, body) => match body {
      :run(_) | :acknowledged(_) | :fetch_original(_, _) => all.job
      :computed(_) | :output_stored(_) | :report_due(_) => none
    }
    :to_merger(_, body) => match body {
      :push(_) => all.pushes
      :seal(reader, _) | :fetch_chunk(reader, _) => all.files[reader]
      :keep_only(_) => all.sweeps
      :chunk_stored(_, _) | :seal_stored(_) => none
    }
    :to_reader(reader, body) => match body {
      :start(_, _) | :original(_) => all.job
      :chunk(_, _) => all.files[reader]
      :fetch_overdue(_, _) => none
    }
  }
}

// Returns how long each copy of a message takes to arrive. There are no copies if it's lost.
pub fn Network.transmit(edit self, sender: Node, message: Message) -> List<Duration> {
  edit rng =
    stream_of(edit @streams, message) else panic("a timer's or a disk's message is never sent")
  latency = if are_near(sender, message.recipient()) { near_latency } else { far_latency }
  @faults.draw_delays(latency, edit rng, edit @traffic)
}

// Like `transmit`, for a push whose fault a script gives. None of the rates applies to it.
pub fn Network.transmit_scripted(edit self, fault: PushFault) -> List<Duration> {
  // The push is counted and timed as on a network with no faults. That can use up more or fewer
  // numbers than the real rates would, so it draws from a copy of the stream.
  var spare_rng = copy @streams.pushes
  usual = NetworkFaults {}.draw_delays(far_latency, edit spare_rng, edit @traffic)[0]

  // The stream itself moves on as for any push, so that the pushes after it keep their faults.
  var uncounted = Traffic {}
  _ = @faults.draw_delays(far_latency, edit @streams.pushes, edit uncounted)

  match fault {
    :lose => []
    :delay(extra) => {
      @traffic.late += 1
      [usual + extra]
    }
    :repeat(extra) => {
      @traffic.duplicated += 1
      [usual, usual + extra]
    }
  }
}

// `transmit` doesn't count losses, since a copy can still be lost as it arrives.
pub fn Network.count_loss(edit self) { @traffic.lost += 1 }

fn NetworkFaults.draw_delays(
  self,
  latency: Duration,
  edit rng: random.Rng,
  edit traffic: Traffic,
) -> List<Duration> {
  traffic.sent += 1
  if happens(@loss, edit rng) { return [] }

  var delays: List<Duration> = [@draw_delay(latency, edit rng, edit traffic)]
  if happens(@duplicates, edit rng) {
    traffic.duplicated += 1
    delays.push(@draw_delay(latency, edit rng, edit traffic))
  }

  delays
}

fn NetworkFaults.draw_delay(
  self,
  latency: Duration,
  edit rng: random.Rng,
  edit traffic: Traffic,
) -> Duration {
  usual = latency + up_to(latency * 2, edit rng)
  if not happens(@late, edit rng) { return usual }

  traffic.late += 1
  usual + up_to(longest_holdup, edit rng)
}

// A reader shares a rack with its merger, which is the only one that it talks to.
fn are_near(one: Node, other: Node) -> Bool {
  (one, other) is (:reader(_), :merger(_)) | (:merger(_), :reader(_))
}

fn happens(percent: F64, edit rng: random.Rng) -> Bool { rng.chance(percent / 100.0) }

fn up_to(limit: Duration, edit rng: random.Rng) -> Duration { 1us * rng.between(0, limit.micros()) }
