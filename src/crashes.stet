// When mergers crash, and how long they stay down.
import random

pub type Rate = F64 where 0.0 <= it < F64.infinity(), "has to be a number that's at least 0"

pub data Crashes { per_hour: Rate = 0.0, downtime: Duration = 0s }

const ms_per_hour = 3_600_000.0

// How long a merger runs before its next crash, which is as likely at one moment as at any other.
// It's never 0, so that time moves on at any rate. Returns none if the crash is never due.
pub fn Crashes.uptime(self, edit rng: random.Rng) -> Duration? {
  if @per_hour == 0.0 { return none }

  hours = -(1.0 - rng.float()).ln() / @per_hour
  Duration.from_ms(try (hours * ms_per_hour).to_int()) + 1ms
}

test "uptimes average out to the rate" {
  var rng = random.new(1), total = 0s
  for _ in 0..1_000 {
    total += Crashes { per_hour: 60.0 }.uptime(edit rng) else panic("it's due")
  }

  expect 55s < total / 1_000 < 65s
}

test "extreme rates" {
  var rng = random.new(1)
  expect Crashes { per_hour: each(0.0, 1e-300) }.uptime(edit rng) is none
  expect Crashes { per_hour: 1e300 }.uptime(edit rng) == 1ms
}
