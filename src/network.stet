// The simulated network, which may lose, repeat or hold up any message.
import random
import ./protocol { Node }
import ./script { PushFault }
import ./workload { Percent, PercentBelow100, Stream }

const longest_holdup = 5s

pub data NetworkFaults {
  loss: PercentBelow100 = 0.0,
  duplicates: Percent = 0.0,
  late: Percent = 0.0,
}

pub data Traffic { sent: Int = 0, lost: Int = 0, duplicated: Int = 0, late: Int = 0 }

pub type Network {
  faults: NetworkFaults,
  rng: random.Rng,
  sweep_rng: random.Rng,
  pub readonly traffic: Traffic = Traffic {},
}

pub fn Network.new(seed: Int, faults: NetworkFaults) -> Network {
  Network { faults, rng: Stream.network.rng(seed), sweep_rng: Stream.sweeps.rng(seed) }
}

// Returns how long each copy of a message takes to arrive. There are no copies if it's lost.
pub fn Network.transmit(edit self, sender: Node, recipient: Node) -> List<Duration> {
  @traffic.sent += 1
  if @happens(@faults.loss) { return [] }

  var delays: List<Duration> = [@delay(sender, recipient)]
  if @happens(@faults.duplicates) {
    @traffic.duplicated += 1
    delays.push(@delay(sender, recipient))
  }

  delays
}

// Like `transmit`, for a message that only a sweep needs. Its faults come from a stream of their
// own, so that the other messages keep theirs.
pub fn Network.transmit_for_sweep(edit self, sender: Node, recipient: Node) -> List<Duration> {
  swap(edit @rng, edit @sweep_rng)
  delays = @transmit(sender, recipient)
  swap(edit @rng, edit @sweep_rng)
  delays
}

// Like `transmit`, for a push whose fault a script gives. None of the rates applies to it.
pub fn Network.transmit_scripted(
  edit self,
  sender: Node,
  recipient: Node,
  fault: PushFault,
) -> List<Duration> {
  var healthy = Network { ..self, faults: NetworkFaults {} }
  usual = healthy.transmit(sender, recipient)[0]

  // Its random faults are drawn and dropped, so that the messages after it keep theirs.
  var unscripted = copy self
  _ = unscripted.transmit(sender, recipient)
  @rng = unscripted.rng

  @traffic.sent += 1
  match fault {
    :lose => []
    :delay(extra) => {
      @traffic.late += 1
      [usual + extra]
    }
    :repeat(extra) => {
      @traffic.duplicated += 1
      [usual, usual + extra]
    }
  }
}

// `transmit` doesn't count losses, since a copy can still be lost as it arrives.
pub fn Network.count_loss(edit self) { @traffic.lost += 1 }

fn Network.delay(edit self, sender: Node, recipient: Node) -> Duration {
  latency = if are_near(sender, recipient) { 100us } else { 1ms }
  usual = latency + @up_to(latency * 2)
  if not @happens(@faults.late) { return usual }

  @traffic.late += 1
  usual + @up_to(longest_holdup)
}

// A reader shares a rack with its merger, which is the only one that it talks to.
fn are_near(one: Node, other: Node) -> Bool {
  (one, other) is (:reader(_), :merger(_)) | (:merger(_), :reader(_))
}

fn Network.happens(edit self, percent: F64) -> Bool { @rng.chance(percent / 100.0) }

fn Network.up_to(edit self, limit: Duration) -> Duration { 1us * @rng.between(0, limit.micros()) }

test "a healthy network delivers once, and fastest between a reader and its merger" (seed: Int) {
  var network = Network(seed, NetworkFaults {})
  expect network.transmit(:merger(0), :reader(0)) is [near] and 100us <= near <= 300us
  expect network.transmit(:worker(0), :reader(0)) is [far] and 1ms <= far <= 3ms
}

test "faults happen about as often as they're asked to" {
  var network = Network(1, NetworkFaults { loss: 20.0, duplicates: 50.0, late: 10.0 })
  delays = List.filled_by(10_000, _ => network.transmit(:worker(0), :merger(0)))
  expect delays.count(copies => copies.size == 2) == network.traffic.duplicated
  expect 1_800 < delays.count(copies => copies.size == 0) < 2_200
  expect 3_800 < network.traffic.duplicated < 4_200
  expect delays.sum(copies => copies.count(delay => delay > 3ms)) == network.traffic.late
  expect 1_050 < delays.sum(copies => copies.count(delay => delay > 3ms)) < 1_350
}

test "a scripted push has just its own fault, and disturbs no other message" (seed: Int) {
  usual = Network(seed, NetworkFaults {}).transmit(:worker(0), :merger(0))[0]
  cases: List<(PushFault, List<Duration>, Traffic)> = [
    (:lose, [], Traffic { sent: 1 }),
    (:delay(1h), [usual + 1h], Traffic { sent: 1, late: 1 }),
    (:repeat(1h), [usual, usual + 1h], Traffic { sent: 1, duplicated: 1 }),
  ]
  for (fault, delays, traffic) in cases {
    faults = NetworkFaults { loss: 40.0, duplicates: 50.0, late: 50.0 }
    var scripted = Network(seed, faults), plain = Network(seed, faults)
    expect scripted.transmit_scripted(:worker(0), :merger(0), fault) == delays
    expect scripted.traffic == traffic

    _ = plain.transmit(:worker(0), :merger(0))
    for _ in 0..4 {
      expect scripted.transmit(:worker(0), :merger(0)) == plain.transmit(:worker(0), :merger(0))
    }
  }
}

test "a sweep's messages meet the same faults, and disturb no other message" {
  faults = NetworkFaults { loss: 20.0, duplicates: 50.0, late: 10.0 }
  var sweeping = Network(1, faults), plain = Network(1, faults), lost = 0
  for _ in 0..1_000 {
    if sweeping.transmit_for_sweep(:coordinator, :merger(0)).is_empty() { lost += 1 }
    expect sweeping.transmit(:worker(0), :merger(0)) == plain.transmit(:worker(0), :merger(0))
  }

  expect 150 < lost < 250 and sweeping.traffic.sent == 2_000
}
