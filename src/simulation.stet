// Runs a job's nodes on a simulated clock, carrying out their actions on the network and disks.
import random
import ./blocks { Accepted }
import ./coordinator { Coordinator }
import ./crashes { Crashes }
import ./disk { DiskUsage, Drive, Operation }
import ./job { Job }
import ./merger { Merger, PushCounts }
import ./network { Network, NetworkFaults, Traffic }
import ./protocol { Action, Message, Node, Outbox }
import ./reader { PickupCounts, Reader }
import ./script { Outages, Script }
import ./streams
import ./worker { Worker }
import ./workload { Workload }

// The longest Duration, about 36,000 years. Any later time is clamped to it.
const end_of_time = 1us * (1 << 60)

// The job was still running when the clock reached its end.
pub data OutOfTime {}

pub data Scenario {
  job: Job,
  workload: Workload,
  faults: NetworkFaults = NetworkFaults {},
  crashes: Crashes = Crashes {},
}

pub data Outcome {
  totals: List<Size>,  // each reader's minutes
  accepted: Accepted,
  elapsed: Duration,
  attempts: Int,
  sealed_files: Int,
  merger_crashes: Int,
  traffic: Traffic,
  disks: DiskUsage,
  pushes: List<PushCounts>,     // for each merger
  pickups: List<PickupCounts>,  // for each reader
}

pub type Event =
  | arrival(sender: Node, Message)
  | loss(sender: Node, Message)  // The network lost it.
  | miss(sender: Node, Message)  // It found its merger down, and so is lost too.
  | timer(Message)
  | disk_done(Node, crashes_before: Int)
  | crash(merger: Size)
  | restart(merger: Size)

// A watcher sees each event just before it's handled, and then the actions that a node took in
// answer, if any.
pub type Sight = event(read Event) | answer([Action])

// Events that are due at the same time happen in the order that they were scheduled.
data Scheduled { due: Duration, sequence: Int, event: Event }

fn is_earlier(a: Scheduled, b: Scheduled) -> Bool {
  a.due < b.due or (a.due == b.due and a.sequence < b.sequence)
}

type Cluster {
  coordinator: Coordinator,
  workers: List<Worker>,
  mergers: List<Merger>,
  readers: List<Reader>,
  script: Frozen<Script>,
  network: Network,
  crashes: Crashes,
  crash_rng: random.Rng,
  mergers_down: Set<Size> = Set(),
  drives: Map<Node, Drive> = Map(),
  now: Duration = 0s,
  agenda: Heap<Scheduled> = Heap(),
  next_sequence: Int = 0,
}
  // Nothing happens on a clock that has stopped, where every delay would take no time.
  claim @now + 1us > @now

// Runs until the coordinator has every total, and shows `watch` what happens, with its time. It's
// `simd` because the agenda's events are large, and wide registers move them faster.
pub simd fn run<E>(scenario: Scenario, watch: fn(Duration, Sight) fails E) -> Outcome {
  var cluster = Cluster.start(scenario)
  loop {
    if cluster.coordinator.totals() is some(totals) { return cluster.outcome(totals) }

    event = cluster.advance()
    watch(cluster.now, :event(event))
    actions = cluster.handle(event)
    watch(cluster.now, :answer(actions))
  }
}

fn Cluster.new(scenario: Scenario) -> Cluster {
  job = scenario.job
  Cluster {
    coordinator: Coordinator(job),
    workers: List.filled_by(job.workers, id => Worker(id, job, scenario.workload)),
    mergers: List.filled_by(job.mergers, id => Merger(id, job)),
    readers: List.filled_by(job.readers, id => Reader(id, job)),
    script: scenario.workload.script,
    network: Network(scenario.workload.seed, scenario.faults, job.readers),
    crashes: scenario.crashes,
    crash_rng: streams.for_crashes(scenario.workload.seed),
  }
}

fn Cluster.start(scenario: Scenario) -> Cluster {
  var cluster = Cluster(scenario)
  for merger in 0..scenario.job.mergers { cluster.schedule_outages(merger, :started) }
  _ = cluster.deliver(:to_coordinator(:begin))
  cluster
}

fn Cluster.schedule(edit self, delay: Duration, take event: Event) {
  @agenda.push(Scheduled { due: @now + delay, sequence: @next_sequence, event }, is_earlier)
  @next_sequence += 1
}

// Moves the clock on to the next event, and returns it. It's inlined so that `run`'s `simd` covers
// it.
inline fn Cluster.advance(edit self) -> Event {
  next = @agenda.pop(is_earlier) else panic("an unfinished job always has a timer set")
  if next.due == end_of_time { fail OutOfTime {} }

  @now = next.due
  if next.event is :arrival(sender, :to_merger(id, body)) and @mergers_down.has(id) {
    return :miss(sender, :to_merger(id, body))
  }

  next.event
}

// Returns the actions that a node took in answer, which have been carried out.
fn Cluster.handle(edit self, event: Event) -> Outbox {
  match event {
    :arrival(_, message) | :timer(message) => return @deliver(message)
    :loss(_, _) | :miss(_, _) => @network.count_loss()
    :disk_done(node, crashes_before) => if @drives[node].crashes == crashes_before {
      return @finish_disk_operation(node)
    }
    :crash(merger) => {
      @mergers[merger].crash()
      @drives.get_or_insert_by(:merger(merger), () => Drive()).crash()
      @mergers_down.add(merger)
      @schedule_outages(merger, :crashed)
    }
    :restart(merger) => {
      _ = @mergers_down.swap_remove(merger)
      @schedule_outages(merger, :restarted)
    }
  }

  []
}

// What has just happened to a merger.
type Milestone = started | crashed | restarted

// Scripted outages are all scheduled at the start, which puts them ahead of any message or write
// that's due at the same time. Drawn ones never run out, so they're scheduled one by one.
fn Cluster.schedule_outages(edit self, merger: Size, milestone: Milestone) {
  script = copy @script
  scripted: read Outages? = script.outages.get(merger)
  match (scripted, milestone) {
    (some(outages), :started) => for (start, end) in outages.pairs() {
      @schedule(start, :crash(merger))
      @schedule(end, :restart(merger))
    }
    (some(_), :crashed | :restarted) => {}
    (none, :started | :restarted) => if @crashes.uptime(edit @crash_rng) is some(uptime) {
      @schedule(uptime, :crash(merger))
    }
    (none, :crashed) => @schedule(@crashes.downtime, :restart(merger))
  }
}

fn Cluster.deliver(edit self, message: Message) -> Outbox {
  var outbox: Outbox = []
  match message {
    :to_coordinator(body) => @coordinator.receive(body, edit outbox)
    :to_worker(id, body) => @workers[id].receive(body, edit outbox)
    :to_merger(id, body) => @mergers[id].receive(body, edit outbox)
    :to_reader(id, body) => @readers[id].receive(body, edit outbox)
  }

  for action in outbox { @perform(message.recipient(), action) }
  outbox
}

fn Cluster.perform(edit self, node: Node, action: Action) {
  match action {
    :send(message) => @send(node, message)
    :set_timer(delay, message) => @schedule(delay, :timer(message))
    :write(blocks, done) => @use_disk(node, :write(blocks, done))
    :read(read, reply) => @use_disk(node, :read(read, reply))
  }
}

fn Cluster.send(edit self, sender: Node, message: Message) {
  delays = if message is :to_merger(_, :push(block))
      and @script.pushes.get((block.attempt, block.reader)) is some(fault) {
    @network.transmit_scripted(fault)
  } else {
    @network.transmit(sender, message)
  }

  if delays.is_empty() { @schedule(0s, :loss(sender, message)) }
  for delay in delays { @schedule(delay, :arrival(sender, message)) }
}

fn Cluster.use_disk(edit self, node: Node, take operation: Operation) {
  if @drives.get_or_insert_by(node, () => Drive()).submit(operation) { @time_disk_operation(node) }
}

fn Cluster.time_disk_operation(edit self, node: Node) {
  drive = @drives[node]
  duration = drive.current_duration() else return
  @schedule(duration, :disk_done(node, drive.crashes))
}

fn Cluster.finish_disk_operation(edit self, node: Node) -> Outbox {
  operation = @drives[node].finish_current()
  @time_disk_operation(node)
  match operation {
    :read(_, reply) => {
      @send(node, reply)
      []
    }
    :write(_, done) => @deliver(done)
  }
}

fn Cluster.outcome(self, take totals: List<Size>) -> Outcome {
  accepted = @coordinator.acceptance.complete else panic("readers start after the last producer")
  var disks = DiskUsage {}
  for _, drive in @drives { disks.add(drive.usage) }
  Outcome {
    totals,
    accepted: Accepted { numbers: accepted.numbers },
    elapsed: @now,
    attempts: @coordinator.attempts_started,
    sealed_files: @mergers.sum(merger => merger.sealed_files()),
    merger_crashes: @drives.map((_, drive) => drive.crashes).sum(),
    traffic: @network.traffic,
    disks,
    pushes: @mergers.map(merger => merger.pushes),
    pickups: @readers.map(reader => reader.counts()),
  }
}
