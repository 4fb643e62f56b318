import feed/machine { KnobRange, Machine }
import feed/timeline { Block }

// A history in which N10 has given way to N20.
fn in_second_block() -> Timeline {
  var history = Timeline()
  history.add(:start_job(Machine { max_feed: 3000, knob: KnobRange { low: 0, high: 150 } }))
  history.add(:start_block(Block { number: 10, programmed_feed: 1000 }))
  history.add(:start_block(Block { number: 20, programmed_feed: 500 }))
  history
}

fn turn(position: machine.Percent, block: BlockNumber?) -> List<u8> {
  bytes.encode(Record { event: :turn_knob(position), block })
}

test "a turn is logged with the block that's executing" {
  expect encode(in_second_block(), :turn_knob(80)) == turn(80, 20)
}

test "a turn is replayed only into the block that it names" {
  var history = in_second_block()
  expect not replay(edit history, turn(80, 10))
  expect not replay(edit history, turn(80, none))
  expect replay(edit history, turn(80, 20))
  expect history.states.last()?.effective_feed() == 400
}

test "a logged turn outside the knob's range isn't replayed" {
  var history = in_second_block()
  expect not replay(edit history, turn(151, 20))
}

test "part of a record isn't replayed" {
  var history = in_second_block()
  record = turn(80, 20)
  expect not replay(edit history, record[..each(0..record.size)])
}

test "replay repeats any event" (event: Event) {
  expect replay_repeats_event(in_second_block(), event)
}

test "any beginning of a log rebuilds its history" (events: List<Event>) {
  var history = in_second_block()
  for event in events {
    history.add(event) catch _ {}
  }

  var earlier = Timeline(), log = List<List<u8>>()
  for event in history.events {
    log.push(encode(earlier, event))
    earlier.add(event)
  }

  for surviving in 0..=log.size { expect replay_rebuilds_history(history, log, surviving) }
}
