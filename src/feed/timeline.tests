import ./machine { KnobRange }

const start: Event = :start_job(Machine { max_feed: 3000, knob: KnobRange { low: 10, high: 150 } })

fn block(number: BlockNumber, programmed_feed: Feed) -> Event {
  :start_block(Block { number, programmed_feed })
}

fn locked(number: BlockNumber, programmed_feed: Feed) -> Event {
  :start_block(Block { number, programmed_feed, is_locked: true })
}

fn timeline_of(events: [Event]) -> Timeline {
  var timeline = Timeline()
  for event in events { timeline.add(event) }
  timeline
}

fn feeds(events: [Event]) -> List<Int> {
  timeline_of(events).states.map(state => Int(state.effective_feed()))
}

test "a turn changes the feed from then on, and carries into the next block" {
  expect feeds([start, block(10, 1000), :turn_knob(80), block(20, 500), :end_job])
    == [0, 1000, 800, 400, 0]
}

test "a hold lasts through turns and blocks, until it's resumed" {
  expect feeds([start, block(10, 1000), :hold, :turn_knob(50), block(20, 500), :resume])
    == [0, 1000, 0, 0, 0, 250]
}

test "holds don't nest, and a resume with no hold changes nothing" {
  expect feeds([start, block(10, 1000), :resume, :hold, :hold, :resume])
    == [0, 1000, 1000, 0, 0, 1000]
}

test "time passing changes nothing else" {
  before: Event = each(:turn_knob(80), block(10, 1000), :hold)
  states = timeline_of([start, before, :pass_time(1500)]).states
  expect states[2] == states[1]
}

test "the knob goes to both ends of its range, and no further" {
  expect feeds([start, block(10, 1000), :turn_knob(10), :turn_knob(150)]) == [0, 1000, 100, 1500]
  expect timeline_of([start, :turn_knob(each(9, 151))]) fails :knob_out_of_range
}

test "a job starts once, and nothing comes before its start or after its end" {
  expect timeline_of([:hold]) fails :not_started
  expect timeline_of([start, start]) fails :already_started
  expect timeline_of([start, :end_job, each(start, :hold, :end_job)]) fails :already_ended
}

test "a locked block ignores the knob, and the next that isn't locked goes by it" {
  events = [start, :turn_knob(80), locked(10, 400), :turn_knob(50), locked(20, 300), block(20, 300)]
  expect feeds(events) == [0, 0, 400, 400, 300, 150]
}

test "a lock ends with the job" {
  states = timeline_of([start, locked(10, 400), :turn_knob(50), :end_job]).states
  expect states.map(state => Int(state.override())) == [100, 100, 100, 50]
}

test "a hold, the maximum and the knob's range all apply to a locked block" {
  expect feeds([start, :turn_knob(10), locked(10, 3500), :hold, :resume]) == [0, 0, 3000, 0, 3000]
  expect timeline_of([start, locked(10, 400), :turn_knob(151)]) fails :knob_out_of_range
}

fn start_with_range(low: Percent, high: Percent) -> Event {
  :start_job(Machine { max_feed: 3000, knob: KnobRange { low, high } })
}

test "a block can be locked only if the knob's range has 100%" {
  for (low, high) in [(0, 100), (100, 100), (100, 150)] {
    expect feeds([start_with_range(low, high), locked(10, 400)]) == [0, 400]
  }

  for (low, high) in [(0, 99), (101, 150)] {
    expect timeline_of([start_with_range(low, high), locked(10, 400)]) fails :lock_out_of_range
  }
}
