// The simulated network, which may lose, repeat or hold up any message.
import random
import ./blocks { ReaderId }
import ./protocol { Message, Node }
import ./script { PushFault }
import ./workload { Percent, PercentBelow100, Stream }

const near_latency = 100us
const far_latency = 1ms
const longest_holdup = 5s

pub data NetworkFaults {
  loss: PercentBelow100 = 0.0,
  duplicates: Percent = 0.0,
  late: Percent = 0.0,
}

pub data Traffic { sent: Int = 0, lost: Int = 0, duplicated: Int = 0, late: Int = 0 }

// The messages in a lane draw their faults in turn from its own random stream, so they disturb no
// other lane's.
type Lane =
  // All that a job without mergers sends. This lane alone decides which attempts are accepted.
  | job
  // These are the same with a sweep as without, even after the readers start.
  | pushes
  // One file's seal and chunks. A sweep changes only what's sent once that file is sealed.
  | file(ReaderId)
  | sweeps

fn lane_of(message: Message) -> Lane {
  match message {
    :to_merger(_, :push(_)) => :pushes
    :to_merger(_, :sweep_for(_)) | :to_coordinator(:ask_accepted(_)) => :sweeps
    :to_merger(_, :seal(reader, _) | :fetch_chunk(reader, _))
      | :to_coordinator(:sealed(reader, _))
      | :to_reader(reader, :chunk(_, _)) => :file(reader)
    else => :job
  }
}

pub type Network {
  faults: NetworkFaults,
  job_rng: random.Rng,
  push_rng: random.Rng,
  file_rngs: List<random.Rng>,  // indexed by reader
  sweep_rng: random.Rng,
  pub readonly traffic: Traffic = Traffic {},
}

pub fn Network.new(seed: Int, faults: NetworkFaults, readers: Size) -> Network {
  var files = Stream.files.rng(seed)
  file_seed = files.next()
  Network {
    faults,
    job_rng: Stream.network.rng(seed),
    push_rng: Stream.pushes.rng(seed),
    file_rngs: List.filled_by(readers, reader => random.stream(file_seed, reader)),
    sweep_rng: Stream.sweeps.rng(seed),
  }
}

// Returns how long each copy of a message takes to arrive. There are no copies if it's lost.
pub fn Network.transmit(edit self, sender: Node, message: Message) -> List<Duration> {
  edit rng = match lane_of(message) {
    :job => @job_rng
    :pushes => @push_rng
    :file(reader) => @file_rngs[reader]
    :sweeps => @sweep_rng
  }

  latency = if are_near(sender, message.recipient()) { near_latency } else { far_latency }
  @faults.draw_delays(latency, edit rng, edit @traffic)
}

// Like `transmit`, for a push whose fault a script gives. None of the rates applies to it.
pub fn Network.transmit_scripted(edit self, fault: PushFault) -> List<Duration> {
  var rng = copy @push_rng, uncounted = Traffic {}
  usual = NetworkFaults {}.draw_delays(far_latency, edit rng, edit @traffic)[0]

  // Its random faults are drawn and dropped, so that the pushes after it keep theirs.
  _ = @faults.draw_delays(far_latency, edit @push_rng, edit uncounted)

  match fault {
    :lose => []
    :delay(extra) => {
      @traffic.late += 1
      [usual + extra]
    }
    :repeat(extra) => {
      @traffic.duplicated += 1
      [usual, usual + extra]
    }
  }
}

// `transmit` doesn't count losses, since a copy can still be lost as it arrives.
pub fn Network.count_loss(edit self) { @traffic.lost += 1 }

fn NetworkFaults.draw_delays(
  self,
  latency: Duration,
  edit rng: random.Rng,
  edit traffic: Traffic,
) -> List<Duration> {
  traffic.sent += 1
  if happens(@loss, edit rng) { return [] }

  var delays: List<Duration> = [@draw_delay(latency, edit rng, edit traffic)]
  if happens(@duplicates, edit rng) {
    traffic.duplicated += 1
    delays.push(@draw_delay(latency, edit rng, edit traffic))
  }

  delays
}

fn NetworkFaults.draw_delay(
  self,
  latency: Duration,
  edit rng: random.Rng,
  edit traffic: Traffic,
) -> Duration {
  usual = latency + up_to(latency * 2, edit rng)
  if not happens(@late, edit rng) { return usual }

  traffic.late += 1
  usual + up_to(longest_holdup, edit rng)
}

// A reader shares a rack with its merger, which is the only one that it talks to.
fn are_near(one: Node, other: Node) -> Bool {
  (one, other) is (:reader(_), :merger(_)) | (:merger(_), :reader(_))
}

fn happens(percent: F64, edit rng: random.Rng) -> Bool { rng.chance(percent / 100.0) }

fn up_to(limit: Duration, edit rng: random.Rng) -> Duration { 1us * rng.between(0, limit.micros()) }
