import ./blocks { attempt, block }
import ./protocol { Message }
import ./simulation { Step }

fn push(producer: Size, number: Size = 0) -> Message {
  :to_merger(0, :push(block(producer, number)))
}

// A step in which no node does anything.
fn step(take event: Event) -> Step { Step { at: 0s, event, actions: [] } }

// A step in which the event makes reader 0's file begin to seal.
fn sealing(take event: Event = :arrival(:coordinator, :to_merger(0, :seal(0, none)))) -> Step {
  Step { at: 0s, event, actions: [:write(0, :to_merger(0, :seal_stored(0)))] }
}

fn to_reader(take message: ToReader) -> Step {
  step(:arrival(:coordinator, :to_reader(0, message)))
}

fn start(take numbers: List<Size>, take chunks: List<List<Attempt>>) -> Step {
  to_reader(:start(Frozen.of(Accepted { numbers }), Frozen.of(Manifest { chunks })))
}

// The column of each block that reader 0 consumes, in the table's order.
fn columns_after(steps: [Step]) -> List<Column> {
  var audit = Audit(1)
  for taken in steps {
    audit.see(:event(taken.event))
    audit.see(:answer(taken.actions))
  }

  Column.all.flat_map(column => List.filled(audit.counts(0)[Int(column)], column))
}

// For a job with one producer, whose attempt 0 is accepted but isn't in the file.
fn cause_after(take steps: List<Step>) -> List<Column> {
  columns_after(steps + [start([0], []), to_reader(:original(block(0)))])
}

test "a push that isn't listed was lost, was late for the last seal, or else met a crash" {
  arrival = step(:arrival(:worker(0), push(0)))
  miss = step(:miss(:worker(0), push(0)))
  expect cause_after([step(:loss(:worker(0), push(0))), sealing()]) == [:lost]
  expect cause_after([sealing()]) == [:late]
  for reached in [arrival, miss] {
    expect cause_after([sealing(), reached]) == [:late]
    expect cause_after([reached, sealing(), reached]) == [:crash]
    expect cause_after([sealing(), reached, sealing()]) == [:crash]
  }
}

test "a push that begins a seal is in time for it" {
  expect cause_after([sealing(:arrival(:worker(0), push(0)))]) == [:crash]
}

test "what became of another attempt's push doesn't count" {
  expect cause_after([step(:loss(:worker(1), push(0, 1))), sealing()]) == [:late]
  expect cause_after([step(:arrival(:worker(1), push(0, 1))), sealing()]) == [:late]
}

test "what the list says comes before what became of the push" {
  expect columns_after([
    step(:loss(:worker(0), push(0, 1))),
    start([1, 0, 0], [[attempt(0), attempt(1)], [attempt(2)]]),
    to_reader(:original(block(0, 1))),
    to_reader(:original(block(1))),
    to_reader(:original(block(2))),
  ]) == [:displaced, :bypassed, :gave_up]
}

test "a block counts once, for whichever of its chunk and its original comes first" {
  expect columns_after([
    start([0, 0], [[attempt(0), attempt(1)]]),
    step(:loss(:merger(0), :to_reader(0, :chunk(0, [block(0), block(1)])))),
    to_reader(:original(block(0))),
    to_reader(:original(block(0))),
    to_reader(:chunk(0, [block(0), block(1)])),
    to_reader(:original(block(1))),
  ]) == [:merged, :gave_up]
}

test "a list that comes with a repeated start is too late" {
  expect columns_after([
    to_reader(:start(Frozen.of(Accepted { numbers: [0] }), none)),
    start([0], [[attempt(0)]]),
    to_reader(:original(block(0))),
  ]) == [:no_list]
}

test "a block is displaced by an attempt that was swept out, whatever became of its own push" {
  manifest = Manifest { chunks: [], swept_out: [attempt(0, 1)] }
  expect columns_after([
    step(each<Event>(:loss(:worker(0), push(0)), :arrival(:worker(0), push(0)), :crash(0))),
    sealing(),
    to_reader(:start(Frozen.of(Accepted { numbers: [0] }), Frozen.of(manifest))),
    to_reader(:original(block(0))),
  ]) == [:displaced]
}
