// Sums up each block of a job, from the states that it went through.
pub module

import ./machine { Feed }
import ./timeline { Block, Event, State, Timeline }

pub data FeedRange { lowest: Feed, highest: Feed }

// One pass through a block, from its start until the next one's or the job's end.
pub type Summary {
  pub readonly start: Size,  // This is the index of the event that began it.
  pub readonly block: Block,
  pub readonly pass: Int,
  pub readonly is_unfinished: Bool,
  pub readonly feeds: FeedRange? = none,  // This leaves out the states that were held.
  pub readonly cutting_ms: Int = 0,
  pub readonly held_ms: Int = 0,
  pub readonly was_held: Bool = false,
  pub readonly was_at_maximum: Bool = false,
  pub readonly was_changed: Bool = false,
  weighted_feed: i128 = 0,  // This adds up the feed of each millisecond of cutting.
}
  claim @cutting_ms >= 0
  claim if @feeds is some(range) {
    range.lowest * @cutting_ms <= @weighted_feed <= range.highest * @cutting_ms
  } else {
    @cutting_ms == 0 and @weighted_feed == 0
  }

// Returns a summary for each block start, in order.
pub fn summarize(history: Timeline) -> List<Summary> {
  claim result.size == block_count(history.events)
  claim every index, summary in result {
    is_summary_of(summary, history) and block_count(history.events[..summary.start]) == index
  }

  // No millisecond that passed in a block is lost or counted twice.
  claim result.sum(summary => summary.cutting_ms + summary.held_ms)
    == time_in_blocks(history.events, history.states)

  var summaries = List<Summary>(), passes = Map<Int, Int>()
  spec var counted = 0  // The summaries have the time of this many events.
  for start, event in history.events {
    invariant summaries.size == block_count(history.events[..start])
    invariant every index, summary in summaries {
      is_summary_of(summary, history) and block_count(history.events[..summary.start]) == index
    }

    invariant start <= counted <= history.events.size and is_between_blocks(history, counted)
    invariant every index in start..counted { not is_boundary(history.events[index]) }
    invariant summaries.sum(summary => summary.cutting_ms + summary.held_ms)
      == time_in_blocks(history.events[..counted], history.states[..counted])
    invariant every number: Int {
      (passes.get(number) else 0) == start_count(history.events[..start], number)
    }

    spec counted = max(counted, start + 1)
    :start_block(block) = event else continue
    spec counted = end_of_block(history.events, start)
    proof block_lasts(history, start, counted)
    proof block_adds_its_time(history, start, counted)
    edit pass = passes.get_or_insert(block.number, 0)
    pass += 1
    summaries.push(summarize_block(history, start, block, pass))
  }

  summaries
}

fn summarize_block(history: Timeline, start: Size, block: Block, pass: Int) -> Summary {
  proved require history.events.get(start) == some(:start_block(block))
  proved require pass == start_count(history.events[..start + 1], block.number)

  claim result.start == start and is_summary_of(result, history)

  end = block_end(history.events, start)
  proof block_lasts(history, start, end)
  var summary = Summary { start, block, pass, is_unfinished: end == history.events.size }
  for index in start..end {
    invariant summary.start == start and summary.block == block and summary.pass == pass
    invariant summary.is_unfinished == (end == history.events.size)
    invariant sums_up(summary, history.events[start..index], history.states[start..index])

    summary.add(history.states[index], elapsed_ms(history.events[index]))
  }

  summary
}

// In a history that was cut short, each block that's finished has the summary that it has in the
// whole one.
pub proof fn cut_short_summaries_match(whole: Timeline, cut: Timeline, index: Int) {
  require whole.events.starts_with(cut.events), 0 <= index < summarize(cut).size

  claim summarize(whole).get(index) == summarize(cut)[index] or summarize(cut)[index].is_unfinished

  finished_summaries_match(summarize(whole), whole, summarize(cut)[index], cut, index)
}

// Returns the index of the event that ends this block, or the number of events if none does.
fn block_end(events: [Event], start: Size) -> Size {
  proved require start < events.size

  claim result == end_of_block(events, start)

  for index in start + 1..events.size {
    if events[index] is :start_block(_) | :end_job { return index }
  }

  events.size
}

fn elapsed_ms(event: Event) -> Size {
  if event is :pass_time(ms) { ms } else { 0 }
}

// Takes in a state that the block was in, for this long.
fn Summary.add(edit self, state: State, ms: Size) {
  feed = state.effective_feed()
  if feed != @block.programmed_feed { @was_changed = true }
  if state.is_at_maximum() { @was_at_maximum = true }
  if state.is_held {
    @was_held = true
    @held_ms += ms
    return
  }

  @feeds = match @feeds {
    some(seen) => FeedRange { lowest: min(seen.lowest, feed), highest: max(seen.highest, feed) }
    none => FeedRange { lowest: feed, highest: feed }
  }

  @cutting_ms += ms
  @weighted_feed += i128(feed) * ms
}

// The effective feed over the cutting time, rounded down, or none if there was no such time.
pub fn Summary.average(self) -> Int? {
  claim never panics
  claim (result is none) == (@cutting_ms == 0)
  claim if result is some(average) {
    average * @cutting_ms <= @weighted_feed < (average + 1) * @cutting_ms
  }

  // It's never a feed that's slower or faster than any that the block was cut at.
  claim if result is some(average) {
    @feeds is some(range) and range.lowest <= average <= range.highest
  }

  if @cutting_ms == 0 { none } else { Int(@weighted_feed / @cutting_ms) }
}

// The claims' own account of a job's blocks, and of what their summaries say.
spec fn block_count(events: [Event]) -> Int { events.count(event => event is :start_block(_)) }

spec fn start_count(events: [Event], number: Int) -> Int {
  events.count(event => event is :start_block(block) and block.number == number)
}

spec fn is_boundary(event: Event) -> Bool { event is :start_block(_) | :end_job }

spec fn end_of_block(events: [Event], start: Int) -> Int {
  if start < 0 or start >= events.size { return events.size }
  offset = events[start + 1..].find_where(event => is_boundary(event)) else return events.size
  start + 1 + offset
}

spec fn is_summary_of(summary: Summary, history: Timeline) -> Bool {
  start = summary.start
  end = end_of_block(history.events, start)
  history.events.get(start) == some(:start_block(summary.block))
    and summary.pass == start_count(history.events[..start + 1], summary.block.number)
    and summary.is_unfinished == (end == history.events.size)
    and (every index in start..end { history.states[index].block == summary.block })
    and sums_up(summary, history.events[start..end], history.states[start..end])
}

spec fn sums_up(summary: Summary, events: [Event], states: [State]) -> Bool {
  events.size == states.size
    and summary.cutting_ms == cutting_time(events, states)
    and summary.held_ms == held_time(events, states)
    and summary.weighted_feed == weighted_time(events, states, state => state.effective_feed())
    and is_range_of(summary.feeds, states)
    and summary.was_held == states.any(state => state.is_held)
    and summary.was_at_maximum == states.any(state => state.is_at_maximum())
    and summary.was_changed
      == states.any(state => state.effective_feed() != summary.block.programmed_feed)
}

// Adds up the weight of the state that each millisecond passed in.
spec fn weighted_time(events: [Event], states: [State], weight: fn(State) -> Int) -> Int {
  event = events.last() else return 0
  state = states.last() else return 0
  weighted_time(events[..events.size - 1], states[..states.size - 1], weight)
    + if event is :pass_time(ms) { weight(state) * ms } else { 0 }
}

spec fn is_range_of(feeds: FeedRange?, states: [State]) -> Bool {
  range = feeds else return states.all(state => state.is_held)
  states.all(state => state.is_held or range.lowest <= state.effective_feed() <= range.highest)
    and states.any(state => not state.is_held and state.effective_feed() == range.lowest)
    and states.any(state => not state.is_held and state.effective_feed() == range.highest)
}

spec fn cutting_time(events: [Event], states: [State]) -> Int {
  weighted_time(events, states, state => if state.is_held { 0 } else { 1 })
}

spec fn held_time(events: [Event], states: [State]) -> Int {
  weighted_time(events, states, state => if state.is_held { 1 } else { 0 })
}

spec fn time_in_blocks(events: [Event], states: [State]) -> Int {
  weighted_time(events, states, state => if state.block is none { 0 } else { 1 })
}

// Whether no block carries on into the event at this index.
spec fn is_between_blocks(history: Timeline, index: Int) -> Bool {
  state = history.states.get(index) else return true
  state.block is none or history.events[index] is :start_block(_)
}

proof fn block_lasts(history: Timeline, start: Int, end: Int) {
  require 0 <= start < end <= history.events.size
  require every index in start + 1..end { not is_boundary(history.events[index]) }

  claim if history.events[start] is :start_block(block) {
    every index in start..end { history.states[index].block == block }
  }

  if end > start + 1 { block_lasts(history, start, end - 1) }
}

proof fn block_adds_its_time(history: Timeline, start: Int, end: Int) {
  require 0 <= start <= end <= history.events.size
  require every index in start..end { history.states[index].block is not none }

  claim time_in_blocks(history.events[..end], history.states[..end])
    == time_in_blocks(history.events[..start], history.states[..start])
      + cutting_time(history.events[start..end], history.states[start..end])
      + held_time(history.events[start..end], history.states[start..end])

  if end > start { block_adds_its_time(history, start, end - 1) }
}

proof fn finished_summaries_match(
  summaries: [Summary],
  whole: Timeline,
  summary: Summary,
  cut: Timeline,
  index: Int,
) {
  require whole.events.starts_with(cut.events), summaries.size == block_count(whole.events)
  require is_summary_of(summary, cut), block_count(cut.events[..summary.start]) == index
  require every at, other in summaries {
    is_summary_of(other, whole) and block_count(whole.events[..other.start]) == at
  }

  claim summaries.get(index) == summary or summary.is_unfinished

  if summary.is_unfinished { return }
  finished_summary_stays(summary, whole, cut)
  earlier_starts_are_fewer(whole.events, summary.start, whole.events.size)
  prove whole.events[..summary.start] == cut.events[..summary.start]
  other = summaries[index]
  earlier_starts_are_fewer(whole.events, summary.start, other.start)
  earlier_starts_are_fewer(whole.events, other.start, summary.start)
  summary_is_unique(summary, other, whole)
}

proof fn earlier_starts_are_fewer(events: [Event], start: Int, later: Int) {
  claim if 0 <= start < later <= events.size and events[start] is :start_block(_) {
    block_count(events[..start]) < block_count(events[..later])
  }

  if 0 <= start < later - 1 { earlier_starts_are_fewer(events, start, later - 1) }
}

proof fn finished_summary_stays(summary: Summary, whole: Timeline, cut: Timeline) {
  require whole.events.starts_with(cut.events)
  require is_summary_of(summary, cut), not summary.is_unfinished

  claim is_summary_of(summary, whole)

  timeline.cut_short_matches(whole, cut)
  start = summary.start
  end = end_of_block(cut.events, start)
  prove end == end_of_block(whole.events, start)
  prove whole.events[..start + 1] == cut.events[..start + 1]
  prove whole.events[start..end] == cut.events[start..end]
  prove whole.states[start..end] == cut.states[start..end]
}

proof fn summary_is_unique(one: Summary, other: Summary, history: Timeline) {
  require is_summary_of(one, history), is_summary_of(other, history), one.start == other.start

  claim one == other
}
