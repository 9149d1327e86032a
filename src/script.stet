// What a script settles about a job. Everything else follows from the seed and the fault rates.
import sorted { SortedMap }
import ./blocks { Attempt, ReaderId }

pub const max_minutes = 1_000_000_000

pub type Minutes = Int where 0 <= it <= max_minutes

pub type PushFault = lose | delay(by: Duration) | repeat(after: Duration)

pub type Instruction =
  | minutes(Attempt, List<Minutes>)  // one for each reader
  | takes(Attempt, Duration)
  | dies(Attempt, after: Size)
  | push(Attempt, ReaderId, PushFault)
  | crash(merger: Size, start: Duration, downtime: Duration)

pub table Clash     | message: Str {
  second_minutes    | "that attempt already has its minutes"
  second_duration   | "that attempt already has a time that it takes"
  second_death      | "that attempt already dies"
  second_push_fault | "that push already has an instruction"
  close_crashes     | "this crash overlaps or touches another of that merger"
}

// When one merger crashes, and for each of those times, when it restarts.
pub type Outages = SortedMap<Duration, Duration>

pub type Script {
  pub readonly minutes: Map<Attempt, List<Minutes>> = Map(),
  pub readonly durations: Map<Attempt, Duration> = Map(),
  pub readonly deaths: Map<Attempt, Size> = Map(),  // how many blocks each pushes first
  pub readonly pushes: Map<(Attempt, ReaderId), PushFault> = Map(),
  pub readonly outages: Map<Size, Outages> = Map(),  // by merger
}

pub fn Script.new() -> Script { Script {} }

// Fails if the instruction clashes with an earlier one.
pub fn Script.add(edit self, instruction: Instruction) {
  match instruction {
    :minutes(attempt, minutes) => settle(edit @minutes, attempt, minutes, :second_minutes)
    :takes(attempt, duration) => settle(edit @durations, attempt, duration, :second_duration)
    :dies(attempt, after) => settle(edit @deaths, attempt, after, :second_death)
    :push(attempt, reader, fault) =>
      settle(edit @pushes, (attempt, reader), fault, :second_push_fault)
    :crash(merger, start, downtime) =>
      add_outage(edit @outages.get_or_insert(merger, SortedMap.new()), start, start + downtime)
  }
}

// The outages are apart, so of those that start by `end`, the last to start is the last to end.
fn add_outage(edit outages: Outages, start: Duration, end: Duration) {
  if outages.iter().at_most(end).descending().first() is some(latest) and latest.value >= start {
    fail Clash.close_crashes
  }

  _ = outages.put(start, end)
}

fn settle<K: Key + Copy + Owned, V: Owned>(
  edit settled: Map<K, V>,
  key: K,
  take value: V,
  clash: Clash,
) {
  if settled.has(key) { fail clash }

  settled[key] = value
}
