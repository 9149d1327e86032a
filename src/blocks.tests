// Other modules' tests import these from ./blocks.

pub fn attempt(producer: ProducerId, number: Size = 0) -> Attempt { Attempt { producer, number } }

// Unless it's given minutes, each producer has its own decimal digit, so that a total shows how
// often each was counted.
pub fn block(
  producer: ProducerId,
  number: Size = 0,
  reader: ReaderId = 0,
  minutes: Size? = none,
) -> Block {
  Block { attempt: attempt(producer, number), reader, minutes: minutes else Int(10).pow(producer) }
}
