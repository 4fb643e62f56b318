// A machine's limits, and the feed that it cuts at.
pub module

// Feeds are in whatever whole units the job uses, such as mm/min.
pub type Feed = Int where 0 <= it
pub type Percent = Int where 0 <= it

// Both ends are positions that the knob can be at.
pub data KnobRange { low: Percent, high: Percent } where low <= high

pub data Machine { max_feed: Feed, knob: KnobRange }

pub fn KnobRange.has(self, position: Percent) -> Bool { @low <= position <= @high }

// A job starts with the knob at 100%, or as near to that as the knob goes.
pub fn KnobRange.starting_position(self) -> Percent {
  claim @low <= result <= @high
  claim if @low <= 100 <= @high { result == 100 }

  100.clamp(@low, @high)
}

pub fn Machine.effective_feed(self, programmed: Feed, override: Percent, is_held: Bool) -> Feed {
  claim never panics
  claim result == if is_held { 0 } else { min(programmed * override / 100, @max_feed) }

  // It's never faster than the machine can go, or than the operator asked for.
  claim result <= @max_feed and result * 100 <= programmed * override

  // Unless it's held or at the maximum, it's less than one unit below what was asked for.
  claim is_held or result == @max_feed or programmed * override < (result + 1) * 100

  if is_held { return 0 }
  requested = i128(programmed) * override / 100
  if requested < @max_feed { Int(requested) } else { @max_feed }
}
