// What happens during a job, and the state that each event leaves the control in.
pub module

import ./machine { Feed, Machine, Percent }

// The N word of a block. Numbers may repeat or go backward, as they do in a loop or a subprogram.
pub type BlockNumber = Int where 0 <= it

// The control ignores the knob throughout a block that's locked, as it does while tapping.
pub data Block { number: BlockNumber, programmed_feed: Feed, is_locked: Bool = false }

const locked_override: Percent = 100

// How long one event lets pass, which is at most a day.
pub type Milliseconds = Int where 1 <= it <= 86_400_000

pub type Event =
  | start_job(Machine)
  | start_block(Block)
  | turn_knob(Percent)
  | hold
  | resume
  | pass_time(Milliseconds)
  | end_job

pub type Refusal =
  | not_started
  | already_started
  | already_ended
  | knob_out_of_range
  | lock_out_of_range

pub type State {
  pub readonly machine: Machine,
  pub readonly block: Block?,  // This is none before the first block, and once the job has ended.
  pub readonly knob: Percent,  // This is where the knob is, even while a lock ignores it.
  pub readonly is_held: Bool,
}
  claim @machine.knob.low <= @knob <= @machine.knob.high
  claim if @block is some(block) and block.is_locked {
    @machine.knob.low <= 100 <= @machine.knob.high
  }

pub fn State.is_locked(self) -> Bool { @block is some(block) and block.is_locked }

pub fn State.override(self) -> Percent {
  claim result == if @block is some(block) and block.is_locked { 100 } else { @knob }
  claim @machine.knob.low <= result <= @machine.knob.high

  if @is_locked() { locked_override } else { @knob }
}

pub fn State.effective_feed(self) -> Feed {
  claim if @block is some(block) and not @is_held {
    result == min(block.programmed_feed * @override() / 100, @machine.max_feed)
  } else {
    result == 0
  }

  // A tap keeps in step with the spindle, unless it's held or the machine can't go that fast.
  claim if @block is some(block) and block.is_locked and not @is_held {
    result == min(block.programmed_feed, @machine.max_feed)
  }

  block = @block else return 0
  @machine.effective_feed(block.programmed_feed, @override(), @is_held)
}

pub fn State.is_at_maximum(self) -> Bool {
  claim result
    == (@block is some(block)
      and not @is_held
      and block.programmed_feed * @override() / 100 >= @machine.max_feed)

  @block is not none and not @is_held and @effective_feed() == @machine.max_feed
}

// A job so far. `states[i]` is the state just after `events[i]`.
pub type Timeline { pub readonly events: List<Event> = [], pub readonly states: List<State> = [] }
  claim @states.size == @events.size
  claim is_possible(@events)
  claim every i in 0..@events.size { is_state_after(@states[i], @events[..i + 1]) }

pub fn Timeline.new() -> Timeline { Timeline {} }

pub fn Timeline.has_ended(self) -> Bool { @events.last() is some(:end_job) }

// Returns the state that this event would lead to, or fails if it can't happen now.
pub fn Timeline.state_after(self, event: Event) -> State fails Refusal {
  claim if succeeds { is_state_after(result, @events + [event]) }
  claim succeeds == can_follow(@events, event)

  state = @states.last() else {
    :start_job(machine) = event else fail Refusal.not_started
    return State { machine, block: none, knob: machine.knob.starting_position(), is_held: false }
  }

  if @has_ended() { fail Refusal.already_ended }
  match event {
    :start_job(_) => fail Refusal.already_started
    :start_block(block) if block.is_locked and not state.machine.knob.has(locked_override) =>
      fail Refusal.lock_out_of_range
    :start_block(block) => State { ..state, block }
    :turn_knob(position) if state.machine.knob.has(position) => State { ..state, knob: position }
    :turn_knob(_) => fail Refusal.knob_out_of_range
    :hold => State { ..state, is_held: true }
    :resume => State { ..state, is_held: false }
    :pass_time(_) => state
    :end_job => State { ..state, block: none }
  }
}

pub fn Timeline.add(edit self, event: Event) fails Refusal {
  claim succeeds == can_follow(old @events, event)
  claim if succeeds { @events == old @events + [event] } else { identical(self, old self) }

  // A later event never changes what an earlier block was cut at.
  claim @states.size >= old @states.size and @states[..old @states.size] == old @states

  state = @state_after(event)
  @events.push(event)
  @states.push(state)
}

// Whether each event can happen after those before it.
pub spec fn is_possible(events: [Event]) -> Bool {
  every i in 0..events.size { can_follow(events[..i], events[i]) }
}

pub spec fn can_follow(events: [Event], next: Event) -> Bool {
  last = events.last() else return next is :start_job(_)
  last is not :end_job and match next {
    :start_job(_) => false
    :start_block(block) if block.is_locked =>
      latest_machine(events) is some(machine) and machine.knob.low <= 100 <= machine.knob.high
    :turn_knob(position) =>
      latest_machine(events) is some(machine) and machine.knob.low <= position <= machine.knob.high
    else => true
  }
}

// The claims' own account of a state: each part comes from the latest event that sets it.
spec fn is_state_after(state: State, events: [Event]) -> Bool {
  latest_machine(events) == state.machine
    and latest_block(events) == state.block
    and latest_knob(events) == state.knob
    and is_hold_in_force(events) == state.is_held
}

spec fn latest_machine(events: [Event]) -> Machine? {
  match try events.last() {
    :start_job(machine) => machine
    else => latest_machine(events[..events.size - 1])
  }
}

pub spec fn latest_block(events: [Event]) -> Block? {
  match try events.last() {
    :start_block(block) => block
    :end_job => none
    else => latest_block(events[..events.size - 1])
  }
}

spec fn latest_knob(events: [Event]) -> Int? {
  match try events.last() {
    :start_job(machine) => max(machine.knob.low, min(100, machine.knob.high))
    :turn_knob(position) => position
    else => latest_knob(events[..events.size - 1])
  }
}

spec fn is_hold_in_force(events: [Event]) -> Bool {
  last = events.last() else return false
  match last {
    :hold => true
    :resume => false
    else => is_hold_in_force(events[..events.size - 1])
  }
}

// A log that was cut short gives the same states as the whole one, as far as it goes.
pub proof fn cut_short_matches(whole: Timeline, cut: Timeline) {
  require cut.events.size <= whole.events.size, cut.events == whole.events[..cut.events.size]

  claim every i in 0..cut.states.size { cut.states[i] == whole.states[i] }
}

// No turn of the knob changes the feed of a locked block.
pub proof fn turn_leaves_locked_feed(history: Timeline, turn: Int) {
  require 0 < turn < history.events.size, history.events[turn] is :turn_knob(_)
  require latest_block(history.events[..turn]) is some(block) and block.is_locked

  claim history.states[turn].effective_feed() == history.states[turn - 1].effective_feed()
}

// A turn is never forgotten, whatever block it was made in. Until the next one, the knob stays
// where it was put, and is the override wherever there's no lock.
pub proof fn turn_is_remembered(history: Timeline, turn: Int, position: Percent, later: Int) {
  require 0 <= turn <= later < history.events.size, history.events[turn] == :turn_knob(position)
  require every index in turn + 1..later + 1 { history.events[index] is not :turn_knob(_) }

  claim history.states[later].knob == position
  claim history.states[later].override() == position
    or (latest_block(history.events[..later + 1]) is some(block) and block.is_locked)

  if later > turn { turn_is_remembered(history, turn, position, later - 1) }
}
