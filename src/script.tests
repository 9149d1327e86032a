const first = Attempt { producer: 3, number: 0 }
const second = Attempt { producer: 3, number: 1 }

test "an attempt can have one instruction of each kind, and a second is refused even if it agrees" {
  var script = Script()
  for attempt in [first, second] {
    script.add(:minutes(attempt, [40, 0]))
    script.add(:takes(attempt, 2s))
    script.add(:dies(attempt, 1))
  }

  expect script.add(:minutes(first, [40, 0])) fails :second_minutes
  expect script.add(:takes(first, 3s)) fails :second_duration
  expect script.add(:dies(second, 0)) fails :second_death
  expect script.durations[first] == 2s and script.deaths[second] == 1
}

test "a push can have only one instruction, of any kind" {
  faults: List<PushFault> = [:lose, :delay(1s), :repeat(1s)]
  var script = Script()
  script.add(:push(first, 0, faults[each(0..3)]))
  fault = faults[each(0..3)]
  script.add(:push(first, 1, fault))
  script.add(:push(second, 0, fault))
  expect script.add(:push(first, 0, fault)) fails :second_push_fault
}
