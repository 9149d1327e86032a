const first = Attempt { producer: 3, number: 0 }
const second = Attempt { producer: 3, number: 1 }

test "an attempt can have one instruction of each kind, and a second is refused even if it agrees" {
  var script = Script()
  for attempt in [first, second] {
    script.add(:minutes(attempt, [40, 0]))
    script.add(:takes(attempt, 2s))
    script.add(:dies(attempt, 1))
  }

  expect script.add(:minutes(first, [40, 0])) fails :second_minutes
  expect script.add(:takes(first, 3s)) fails :second_duration
  expect script.add(:dies(second, 0)) fails :second_death
  expect script.durations[first] == 2s and script.deaths[second] == 1
}

test "a push can have only one instruction, of any kind" {
  faults: List<PushFault> = [:lose, :delay(1s), :repeat(1s)]
  var script = Script()
  script.add(:push(first, 0, faults[each(0..3)]))
  fault = faults[each(0..3)]
  script.add(:push(first, 1, fault))
  script.add(:push(second, 0, fault))
  expect script.add(:push(first, 0, fault)) fails :second_push_fault
}

type Second = Int where 0 <= it <= 12
type Brief = Int where 0 <= it <= 3

test "a crash is refused just if it shares a moment with another of its merger" (
  crashes: List<(Bool, Second, Brief)>,
) {
  var script = Script(), taken = Set<(Size, Int)>()
  for (is_first, start, length) in crashes {
    merger: Size = if is_first { 0 } else { 1 }
    crash: Instruction = :crash(merger, 1s * start, 1s * length)
    moments = List.filled_by(length + 1, offset => (merger, start + offset))
    if moments.any(moment => taken.has(moment)) {
      expect script.add(crash) fails :close_crashes
    } else {
      script.add(crash)
      taken.extend(moments)
    }
  }
}

test "crashes may be a microsecond apart, and one may last past the clock's end" {
  longest = 1us * (1 << 60)
  var script = Script()
  script.add(:crash(0, 5s, longest))
  script.add(:crash(0, 2s, 3s - 1us))
  expect script.add(:crash(0, longest, 0s)) fails :close_crashes
}
