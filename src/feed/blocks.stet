// Sums up each block of a job, from the states that it went through.
pub module

import ./machine { Feed }
import ./timeline { Block, Event, State, Timeline }

pub data FeedRange { lowest: Feed, highest: Feed }

// One pass through a block, from its start until the next one's or the job's end.
pub type Summary {
  pub readonly start: Size,  // This is the index of the event that began it.
  pub readonly block: Block,
  pub readonly pass: Int,
  pub readonly is_unfinished: Bool,
  pub readonly feeds: FeedRange? = none,  // This leaves out the states that were held.
  pub readonly cutting_ms: Int = 0,
  pub readonly held_ms: Int = 0,
  pub readonly was_held: Bool = false,
  pub readonly was_at_maximum: Bool = false,
  pub readonly was_changed: Bool = false,
  weighted_feed: i128 = 0,  // This adds up the feed of each millisecond of cutting.
}

// Returns a summary for each block start, in order.
pub fn summarize(history: Timeline) -> List<Summary> {
  var summaries = List<Summary>(), passes = Map<Int, Int>()
  for start, event in history.events {
    :start_block(block) = event else continue
    edit pass = passes.get_or_insert(block.number, 0)
    pass += 1
    summaries.push(summarize_block(history, start, block, pass))
  }

  summaries
}

fn summarize_block(history: Timeline, start: Size, block: Block, pass: Int) -> Summary {
  end = block_end(history.events, start)
  var summary = Summary { start, block, pass, is_unfinished: end == history.events.size }
  for index in start..end {
    summary.add(history.states[index], elapsed_ms(history.events[index]))
  }

  summary
}

// Returns the index of the event that ends this block, or the number of events if none does.
fn block_end(events: [Event], start: Size) -> Size {
  for index in start + 1..events.size {
    if events[index] is :start_block(_) | :end_job { return index }
  }

  events.size
}

fn elapsed_ms(event: Event) -> Size {
  if event is :pass_time(ms) { ms } else { 0 }
}

// Takes in a state that the block was in, for this long.
fn Summary.add(edit self, state: State, ms: Size) {
  feed = state.effective_feed()
  if feed != @block.programmed_feed { @was_changed = true }
  if state.is_at_maximum() { @was_at_maximum = true }
  if state.is_held {
    @was_held = true
    @held_ms += ms
    return
  }

  @feeds = match @feeds {
    some(seen) => FeedRange { lowest: min(seen.lowest, feed), highest: max(seen.highest, feed) }
    none => FeedRange { lowest: feed, highest: feed }
  }

  @cutting_ms += ms
  @weighted_feed += i128(feed) * ms
}

// The effective feed over the cutting time, rounded down, or none if there was no such time.
pub fn Summary.average(self) -> Int? {
  if @cutting_ms == 0 { none } else { Int(@weighted_feed / @cutting_ms) }
}
