import ./machine { KnobRange, Machine }

const largest = Int.max_value()

fn block(number: timeline.BlockNumber, programmed_feed: Feed) -> Event {
  :start_block(Block { number, programmed_feed })
}

fn summaries_of(events: [Event], max_feed: Feed = 3000) -> List<Summary> {
  var history = Timeline()
  history.add(:start_job(Machine { max_feed, knob: KnobRange { low: 0, high: 150 } }))
  for event in events { history.add(event) }
  summarize(history)
}

test "each start has a summary, and passes are counted by block number" {
  summaries = summaries_of([block(10, 100), block(20, 100), :hold, block(10, 200), block(10, 100)])
  expect summaries.map(summary => (Int(summary.start), summary.pass))
    == [(1, 1), (2, 1), (4, 2), (5, 3)]
}

test "time belongs to the block that was executing, and to none before the first" {
  summaries = summaries_of([
    :pass_time(1),
    block(10, 100),
    :pass_time(2),
    :hold,
    :pass_time(4),
    block(20, 100),
    :pass_time(8),
    :resume,
    :turn_knob(0),
    :pass_time(16),
  ])
  expect summaries.map(summary => (summary.cutting_ms, summary.held_ms)) == [(2, 4), (16, 8)]
}

test "the range has feeds that lasted no time, and none that was held" {
  summary =
    summaries_of([block(10, 1000), :turn_knob(50), :pass_time(10), :hold, :turn_knob(150)])[0]
  expect summary.feeds == FeedRange { lowest: 500, highest: 1000 }
  expect summary.average() == 500
}

test "a block that's held throughout has no range and no average" {
  summary = summaries_of([:hold, block(10, 5000), :pass_time(10)])[0]
  expect summary.feeds is none and summary.average() is none
  expect summary.was_held and not summary.was_at_maximum
}

test "the average is weighted by time and rounded down, even for the largest feed" {
  feed: Feed = each(100, largest)
  summary = summaries_of(
    [block(10, feed), :pass_time(86_400_000), :pass_time(86_400_000), :turn_knob(0), :pass_time(1)],
    max_feed: largest,
  )[0]
  expect summary.average() == if feed == 100 { 99 } else { 9_223_371_983_478_780_532 }
}

test "a block is changed by a turn, a hold or the maximum, only if its feed is" {
  expect summaries_of([block(10, 1000), each(:turn_knob(99), :hold)])[0].was_changed
  expect summaries_of([block(10, 3001)])[0].was_changed
  expect not summaries_of([block(10, 3000), :turn_knob(150), :end_job])[0].was_changed
  expect not summaries_of([block(10, 0), :turn_knob(50), :hold])[0].was_changed
}

test "only the last block of a job that hasn't ended is unfinished" {
  has_ended = each(false, true)
  var events: List<Event> = [block(10, 100), block(20, 100)]
  if has_ended { events.push(:end_job) }
  expect summaries_of(events).map(summary => summary.is_unfinished) == [false, not has_ended]
}
