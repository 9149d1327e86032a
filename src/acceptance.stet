// The coordinator's choice of one attempt for each producer: the first that it hears has finished.
import ./blocks { Accepted, Attempt }
import ./job { Count }

pub type Acceptance {
  pub readonly numbers: List<Size?>,  // indexed by producer
  undecided: Size,
  pub readonly complete: Frozen<Accepted>? = none,  // set once every producer has an attempt
}
  claim @undecided == @numbers.count(number => number is none)
  claim (@complete is not none) == (@undecided == 0)

  // What readers are told is what was accepted.
  claim if @complete is some(accepted) {
    accepted.numbers.size == @numbers.size
      and every producer, number in @numbers { number == accepted.numbers[producer] }
  }

pub fn Acceptance.new(producers: Count) -> Acceptance {
  Acceptance { numbers: List.filled<Size?>(producers, none), undecided: producers }
}

// Accepts the attempt unless its producer already has one, and returns whether it did.
pub fn Acceptance.offer(edit self, attempt: Attempt) -> Bool {
  require attempt.producer < @numbers.size

  claim result == ((old @numbers)[attempt.producer] is none)
  claim @numbers
    == if result {
      (old @numbers).with_item_at(attempt.producer, attempt.number)
    } else {
      old @numbers
    }

  if @numbers[attempt.producer] is not none { return false }

  @numbers[attempt.producer] = attempt.number
  @undecided -= 1
  if @undecided == 0 {
    numbers = @numbers.map(number => number else panic("no producer is undecided"))
    @complete = Frozen.of(Accepted { numbers })
  }

  true
}
