// What the log holds: one record for each event.
import bytes { Bytes }
import feed/timeline { BlockNumber, Event, Timeline }

// `block` is the one that was executing when the event was logged, if any was.
internal data Record { event: Event, block: BlockNumber? }

Record is Bytes { is_saved = true }

fn executing_block(history: Timeline) -> BlockNumber? { history.states.last()?.block?.number }

// Returns the record for an event that comes next in this history.
internal fn encode(history: Timeline, event: Event) -> List<u8> {
  claim bytes.try_decode<Record>(result) is some(record)
    and record.event == event
    and record.block == timeline.latest_block(history.events)?.number

  bytes.encode(Record { event, block: executing_block(history) })
}

// Adds a record's event to the history. Returns false if the recorder can't have written the record
// at this point, so a turn that names another block is refused, and not moved to this one.
internal fn replay(edit history: Timeline, saved: [u8]) -> Bool {
  claim if result {
    bytes.try_decode<Record>(saved) is some(record)
      and history.events == old history.events + [record.event]
      and record.block == timeline.latest_block(old history.events)?.number
  } else {
    identical(history, old history)
  }

  record = bytes.try_decode<Record>(saved) else return false
  if record.block != executing_block(history) { return false }
  history.add(record.event) catch _ { return false }
  true
}

// Replaying an event's record does just what the event did when it happened.
pub fn replay_repeats_event(history: Timeline, event: Event) -> Bool {
  claim result

  var live = copy history, replayed = copy history
  live.add(event) catch _ { return not replay(edit replayed, encode(history, event)) }
  replay(edit replayed, encode(history, event))
    and replayed.events == live.events
    and replayed.states == live.states
}
