// What the log holds: one record for each event.
import bytes { Bytes }
import feed/timeline { BlockNumber, Event, Timeline }

// `block` is the one that was executing when the event was logged, if any was.
internal data Record { event: Event, block: BlockNumber? }

Record is Bytes { is_saved = true }

fn executing_block(history: Timeline) -> BlockNumber? { history.states.last()?.block?.number }

// Whether these bytes are the record of this event, logged after the earlier ones.
internal spec fn is_record_of(saved: [u8], event: Event, earlier: [Event]) -> Bool {
  saved.size <= Size.max_items()  // A proof's lists have no such limit of their own.
    and bytes.try_decode<Record>(saved) is some(record)
    and record.event == event
    and record.block == timeline.latest_block(earlier)?.number
}

// Whether a log has one record for each of these events, in order, and nothing else.
pub spec fn is_log_of(log: [List<u8>], events: [Event]) -> Bool {
  log.size == events.size
    and every i in 0..log.size { is_record_of(log[i], events[i], events[..i]) }
}

// Returns the record for an event that comes next in this history.
internal fn encode(history: Timeline, event: Event) -> List<u8> {
  claim is_record_of(result, event, history.events)

  bytes.encode(Record { event, block: executing_block(history) })
}

// Adds a record's event to the history. Returns false if the recorder can't have written the record
// at this point, so a turn that names another block is refused, and not moved to this one.
internal fn replay(edit history: Timeline, saved: [u8]) -> Bool {
  claim result
    == (bytes.try_decode<Record>(saved) is some(record)
      and is_record_of(saved, record.event, old history.events)
      and timeline.can_follow(old history.events, record.event))
  claim if result {
    bytes.try_decode<Record>(saved) is some(record)
      and history.events == old history.events + [record.event]
      and record.block == timeline.latest_block(old history.events)?.number
  } else {
    identical(history, old history)
  }

  record = bytes.try_decode<Record>(saved) else return false
  if record.block != executing_block(history) { return false }
  history.add(record.event) catch _ { return false }
  true
}

// Replaying an event's record does just what the event did when it happened.
pub fn replay_repeats_event(history: Timeline, event: Event) -> Bool {
  claim result

  var live = copy history, replayed = copy history
  live.add(event) catch _ { return not replay(edit replayed, encode(history, event)) }
  replay(edit replayed, encode(history, event))
    and replayed.events == live.events
    and replayed.states == live.states
}

// Wherever a crash cuts a history's log short, the records before the cut are all accepted, and
// rebuild that history's own events and states, as far as they go.
pub fn replay_rebuilds_history(history: Timeline, log: [List<u8>], surviving: Size) -> Bool {
  require surviving <= log.size

  claim if is_log_of(log, history.events) { result }

  var replayed = Timeline()
  for at, saved in log[..surviving] {
    // Each record is accepted, since it was written after just the events that have been replayed.
    invariant if is_log_of(log, history.events) { replayed.events == history.events[..at] }

    if not replay(edit replayed, saved) { return false }
  }

  replayed.events == history.events.first_items(surviving)
    and replayed.states == history.states.first_items(surviving)
}
