// A reader's running total. Every block that reaches a reader goes through `Tally.offer`, so the
// claims here hold whatever was planned, repeated or delayed.
import ./blocks { Accepted, Block, ReaderId }

pub type Tally {
  pub readonly reader: ReaderId,
  pub readonly accepted: Frozen<Accepted>,
  pub readonly is_counted: List<Bool>,  // indexed by producer
  missing: Size,
  minutes: Size = 0,
  pub readonly consumed: ProofOnly<List<Block>> = proof_only([]),
}
  claim @is_counted.size == @accepted.numbers.size
  claim @missing == @is_counted.count(is_counted => not is_counted)
  claim @consumed.size + @missing == @is_counted.size
  claim @minutes == @consumed.sum(block => block.minutes)

  // Only this reader's blocks from accepted attempts are consumed.
  claim every block in @consumed { block.reader == @reader and @accepted.has(block.attempt) }

  // No producer counts twice.
  claim every producer, is_counted in @is_counted {
    blocks_from(@consumed, producer) == if is_counted { 1 } else { 0 }
  }

pub spec fn blocks_from(blocks: [Block], producer: Int) -> Int {
  blocks.count(block => block.attempt.producer == producer)
}

pub fn Tally.new(reader: ReaderId, take accepted: Frozen<Accepted>) -> Tally {
  claim result.consumed.size == 0

  producers = accepted.numbers.size
  Tally { reader, accepted, is_counted: List.filled(producers, false), missing: producers }
}

// Consumes the block if it's one that the reader still needs, and returns whether it did.
pub fn Tally.offer(edit self, block: Block) -> Bool {
  claim result
    == (block.reader == @reader
      and @accepted.has(block.attempt)
      and blocks_from(old @consumed, block.attempt.producer) == 0)
  claim @consumed == if result { old @consumed + [block] } else { old @consumed }
  claim @reader == old @reader and @accepted == old @accepted

  if block.reader != @reader or not @accepted.has(block.attempt) { return false }
  if @is_counted[block.attempt.producer] { return false }

  @is_counted[block.attempt.producer] = true
  @missing -= 1
  @minutes += block.minutes
  @consumed = proof_only(@consumed + [block])
  true
}

// Offers each block in turn, and returns how many were consumed.
pub fn Tally.offer_all(edit self, blocks: [Block]) -> Int {
  claim result == @consumed.size - (old @consumed).size
  claim every block in @consumed { (old @consumed).has(block) or blocks.has(block) }
  claim every producer, is_counted in @is_counted {
    is_counted
      == ((old @is_counted)[producer]
        or blocks.any(
          block => block.attempt.producer == producer
            and block.reader == @reader
            and @accepted.has(block.attempt)
        ))
  }

  claim @reader == old @reader and @accepted == old @accepted

  var count = 0
  for block in blocks {
    if @offer(block) { count += 1 }
  }

  count
}

// Returns none until there's a block from every producer, so that a partial sum can't be reported.
pub fn Tally.total(self) -> Size? {
  claim (result is not none)
    == every producer in 0..@accepted.numbers.size { blocks_from(@consumed, producer) == 1 }
  claim if result is some(total) { total == @consumed.sum(block => block.minutes) }

  if @missing == 0 { @minutes } else { none }
}
