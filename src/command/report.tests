import feed/machine { KnobRange }
import feed/timeline { Block }

fn started_with(events: [Event]) -> Timeline {
  var history = Timeline()
  history.add(:start_job(Machine { max_feed: 3000, knob: KnobRange { low: 0, high: 150 } }))
  for event in events { history.add(event) }
  history
}

test "the first row comes with the heading" {
  expect row(started_with([]), 0).lines() == [
    "Maximum feed 3000, knob from 0% to 150%",
    "record  block   event        programmed  override  effective",
    "     1  -       job start             -      100%          0",
  ]
}

test "a row says when the feed is held or at the maximum" {
  history = started_with([
    :start_block(Block { number: 10, programmed_feed: 2500 }),
    :turn_knob(150),
    :hold,
  ])
  expect row(history, 1) == "     2  N10     block start        2500      100%       2500\n"
  expect row(history, 2)
    == "     3  N10     knob turn          2500      150%       3000  at maximum\n"
  expect row(history, 3) == "     4  N10     hold               2500      150%          0  held\n"
}

test "a number that's too wide for its column is shown whole" {
  history = started_with([:start_block(Block { number: 12345678, programmed_feed: 123456789012 })])
  expect row(history, 1).words().list()[1..5] == ["N12345678", "block", "start", "123456789012"]
}

test "the ending says whether the log reaches the end of the job" {
  expect ending(Timeline(), loss: none) == "The log has no records.\n"
  expect ending(started_with([:hold]), loss: none)
    == "The log stops here, before the end of the job.\n"
  expect ending(started_with([:end_job]), loss: none) == ""
}
