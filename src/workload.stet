// The viewing log, and how each attempt to process it goes. Both follow from the script and the
// seed alone, so they don't depend on what the network does.
import ./blocks { Attempt, ReaderId }
import ./script { Script }
import ./streams

pub type Percent = F64 where 0.0 <= it <= 100.0, "has to be from 0 to 100"

// For a failure that would stop a job from ever finishing if it happened every time.
pub type PercentBelow100 = F64 where 0.0 <= it < 100.0, "has to be at least 0 and less than 100"

const straggler_slowdown = 5

pub data Workload {
  seed: Int,
  stragglers: Percent = 0.0,
  task_failures: PercentBelow100 = 0.0,
  script: Frozen<Script> = Frozen.of(Script()),
}

pub data Fate {
  duration: Duration,
  dies_after: Size?,  // how many blocks it pushes before it dies, if it does
}

// The minutes of the reader's title in the producer's part of the log. Viewers keep watching, so
// each unscripted attempt finds more than the one before, and counting the wrong one shows in the
// total.
pub fn Workload.minutes(self, attempt: Attempt, reader: ReaderId) -> Size {
  claim if @script.minutes.has(attempt) { result == @script.minutes[attempt][reader] }

  if @script.minutes.get(attempt) is some(scripted) { return scripted[reader] }

  var rng = streams.for_minutes(@seed, attempt.producer, reader)
  rng.between(1, 600) + attempt.number * rng.between(1, 30)
}

pub fn Workload.fate(self, attempt: Attempt, readers: Size) -> Fate {
  claim if @script.durations.has(attempt) { result.duration == @script.durations[attempt] }
  claim if @script.deaths.has(attempt) { result.dies_after == @script.deaths[attempt] }

  drawn = @draw_fate(attempt, readers)
  Fate {
    duration: @script.durations.get(attempt) else drawn.duration,
    dies_after: @script.deaths.get(attempt) else drawn.dies_after,
  }
}

fn Workload.draw_fate(self, attempt: Attempt, readers: Size) -> Fate {
  var rng = streams.for_fate(@seed, attempt)
  usual = Duration.from_ms(rng.between(1_000, 3_000))
  Fate {
    duration: if rng.chance(@stragglers / 100.0) { usual * straggler_slowdown } else { usual },
    dies_after: if rng.chance(@task_failures / 100.0) { rng.between(0, readers) } else { none },
  }
}

test "a later attempt always finds more minutes" (
  seed: Int,
  producer: u16,
  number: u8,
  reader: u16,
) {
  workload = Workload { seed }
  expect workload.minutes(Attempt { producer, number }, reader)
    < workload.minutes(Attempt { producer, number: Int(number) + 1 }, reader)
}

test "attempts straggle and die about as often as they're asked to" {
  workload = Workload { seed: 1, stragglers: 20.0, task_failures: 40.0 }
  fates = List.filled_by(5_000, producer => workload.fate(Attempt { producer, number: 0 }, 9))
  expect fates.all(fate => 1s <= fate.duration <= 3s or 5s <= fate.duration <= 15s)
  expect 900 < fates.count(fate => fate.duration > 3s) < 1_100
  deaths = fates.filter_map(fate => fate.dies_after)
  expect 1_850 < deaths.size < 2_150
  expect deaths.min() == 0 and deaths.max() == 9
}

test "a script settles just what it says, and leaves the rest to the seed" (seed: Int) {
  counted = Attempt { producer: 3, number: 0 }
  timed = Attempt { producer: 3, number: 1 }
  doomed = Attempt { producer: 4, number: 1 }
  var script = Script()
  script.add(:minutes(counted, [40, 0]))
  script.add(:takes(timed, 7ms))
  script.add(:dies(doomed, 1))
  plain = Workload { seed, stragglers: 50.0, task_failures: 50.0 }
  scripted = Workload { ..plain, script: Frozen.of(script) }

  expect scripted.minutes(counted, 0) == 40 and scripted.minutes(counted, 1) == 0
  expect scripted.minutes(timed, 1) == plain.minutes(timed, 1)
  expect scripted.fate(counted, 2) == plain.fate(counted, 2)
  expect scripted.fate(timed, 2) == Fate { ..plain.fate(timed, 2), duration: 7ms }
  expect scripted.fate(doomed, 2) == Fate { ..plain.fate(doomed, 2), dies_after: 1 }
}
