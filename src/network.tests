import ./blocks { block }

const push: Message = :to_merger(0, :push(block(0)))

test "a healthy network delivers once, and fastest between a reader and its merger" (seed: Int) {
  var network = Network(seed, NetworkFaults {}, 1)
  expect network.transmit(:merger(0), :to_reader(0, :chunk(0, [block(0)]))) is [near]
    and 100us <= near <= 300us
  expect network.transmit(:worker(0), :to_reader(0, :original(block(0)))) is [far]
    and 1ms <= far <= 3ms
}

test "faults happen about as often as they're asked to" {
  var network = Network(1, NetworkFaults { loss: 20.0, duplicates: 50.0, late: 10.0 }, 1)
  delays = List.filled_by(10_000, _ => network.transmit(:worker(0), push))
  expect delays.count(copies => copies.size == 2) == network.traffic.duplicated
  expect 1_800 < delays.count(copies => copies.size == 0) < 2_200
  expect 3_800 < network.traffic.duplicated < 4_200
  expect delays.sum(copies => copies.count(delay => delay > 3ms)) == network.traffic.late
  expect 1_050 < delays.sum(copies => copies.count(delay => delay > 3ms)) < 1_350
}

test "a scripted push has just its own fault, and disturbs no other message" (seed: Int) {
  usual = Network(seed, NetworkFaults {}, 1).transmit(:worker(0), push)[0]
  cases: List<(PushFault, List<Duration>, Traffic)> = [
    (:lose, [], Traffic { sent: 1 }),
    (:delay(1h), [usual + 1h], Traffic { sent: 1, late: 1 }),
    (:repeat(1h), [usual, usual + 1h], Traffic { sent: 1, duplicated: 1 }),
  ]
  for (fault, delays, traffic) in cases {
    faults = NetworkFaults { loss: 40.0, duplicates: 50.0, late: 50.0 }
    var scripted = Network(seed, faults, 1), plain = Network(seed, faults, 1)
    expect scripted.transmit_scripted(fault) == delays
    expect scripted.traffic == traffic

    _ = plain.transmit(:worker(0), push)
    for _ in 0..4 {
      expect scripted.transmit(:worker(0), push) == plain.transmit(:worker(0), push)
    }
  }
}

test "a sweep's messages meet the same faults, and disturb no other message" {
  faults = NetworkFaults { loss: 20.0, duplicates: 50.0, late: 10.0 }
  var sweeping = Network(1, faults, 1), plain = Network(1, faults, 1), lost = 0
  for _ in 0..1_000 {
    if sweeping.transmit(:merger(0), :to_coordinator(:ask_accepted(0))).is_empty() { lost += 1 }
    expect sweeping.transmit(:worker(0), push) == plain.transmit(:worker(0), push)
  }

  expect 150 < lost < 250 and sweeping.traffic.sent == 2_000
}
