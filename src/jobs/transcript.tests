// A record of a whole job, for the slow models. It keeps every event, and looks inside the nodes to
// see when a file begins to seal, what it holds then and what a reader consumes.
import ../blocks { Attempt, Block, ReaderId }
import ../merger { Merger }
import ../reader { PickupCounts }
import ../simulation { Event, Scenario, run_and_inspect }

pub data Transcript {
  events: List<Event> = [],
  last_seal: Map<ReaderId, Size> = Map(),         // the position of the event that began it
  unswept: Map<ReaderId, List<Attempt>> = Map(),  // what the file held then
  originals: List<Block> = [],                    // those that were consumed
  pickups: List<PickupCounts> = [],
}

fn is_open(reader: ReaderId, mergers: [Merger]) -> Bool {
  mergers.all(merger => not merger.files.has(reader) or merger.files[reader].phase == :open)
}

pub fn transcribe(scenario: Scenario) -> Transcript {
  var transcript = Transcript {}
  var were_open = List.filled(scenario.job.readers, true)
  var originals_before = List.filled<Int>(scenario.job.readers, 0)
  outcome = run_and_inspect(scenario, (step, mergers, readers) => {
    for reader, edit was_open in were_open {
      if was_open and not is_open(reader, mergers) {
        transcript.last_seal[reader] = transcript.events.size
        merger = scenario.job.merger_of(reader) else panic("it has a file")
        transcript.unswept[reader] =
          mergers[merger].files[reader].blocks.map(block => block.attempt)
      }

      was_open = is_open(reader, mergers)
    }

    originals = readers.map(reader => Int(reader.counts().blocks_from_originals))
    if step.event is :arrival(_, :to_reader(reader, :original(block)))
        and originals[reader] > originals_before[reader] {
      transcript.originals.push(block)
    }

    originals_before = originals
    transcript.events.push(step.event)
  })

  transcript.pickups = outcome.pickups
  transcript
}
