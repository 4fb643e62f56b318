// Generated jobs, and what their reports should say. This is worked out from the words of SPEC.md
// and NOTES.md, and shares no code with the program.

pub type Whole = Int where 0 <= it
pub type Ordinary = Int where 0 <= it <= 4000

// Tiny numbers repeat, and fall on both sides of 100%. Ordinary feeds often reach the maximum, and
// the product of two huge numbers doesn't fit in 64 bits.
pub type Number = tiny(u8) | ordinary(Ordinary) | huge(Whole)

// A place within the knob's range, whatever that is.
pub type Position = lowest | highest | above_lowest(Number)

pub type Span = Int where 1 <= it <= 86_400_000

pub type Step = block(Number, Number) | knob(Position) | hold | resume | time(Span)
pub data Job { max_feed: Number, knob_ends: (Number, Number), steps: List<Step> }

fn Number.value(self) -> Int {
  match self {
    :tiny(value) => value
    :ordinary(value) => value
    :huge(value) => value
  }
}

fn Job.low(self) -> Int { min(@knob_ends.0.value(), @knob_ends.1.value()) }
fn Job.high(self) -> Int { max(@knob_ends.0.value(), @knob_ends.1.value()) }

fn Job.percent_at(self, position: Position) -> Int {
  match position {
    :lowest => @low()
    :highest => @high()
    :above_lowest(offset) => @low() + Int(i128(offset.value()) % (i128(@high()) - @low() + 1))
  }
}

// The start and the end have records too.
pub fn Job.record_count(self) -> Int { @steps.size + 2 }

pub fn Job.file(self) -> Text {
  var file = "machine max-feed {@max_feed.value()} knob-range {@low()} {@high()}\n"
  for step in @steps {
    file.add(match step {
      :block(number, feed) => "N{number.value()} F{feed.value()}\n"
      :knob(position) => "knob {@percent_at(position)}\n"
      :hold => "hold\n"
      :resume => "resume\n"
      :time(span) => "time {span}\n"
    })
  }

  file
}

// `block` is the number and the programmed feed of the one that's executing.
data Control { block: (Int, Int)? = none, percent: Int, is_held: Bool = false }

// The report's lines, with one space between columns.
pub fn Job.report(self) -> List<Text> {
  start = if @high() < 100 { @high() } else if @low() > 100 { @low() } else { 100 }
  var control = Control { percent: start }
  var lines: List<Text> = [
    "Maximum feed {@max_feed.value()}, knob from {@low()}% to {@high()}%",
    "record block event programmed override effective",
    @row(1, "job start", control),
  ]
  for index, step in @steps {
    match step {
      :block(number, feed) => control.block = (number.value(), feed.value())
      :knob(position) => control.percent = @percent_at(position)
      :hold => control.is_held = true
      :resume => control.is_held = false
      :time(_) => {}
    }

    lines.push(@row(index + 2, event_name(step), control))
  }

  lines + [@row(@record_count(), "job end", Control { ..control, block: none })]
}

table event_name(step: Step) -> Text {
  :block(_, _) => "block start"
  :knob(_)     => "knob turn"
  :hold        => "hold"
  :resume      => "resume"
  :time(span)  => "{span} ms"
}

fn Job.row(self, record: Int, event: Str, control: Control) -> Text {
  (number, programmed) = control.block else {
    return "{record} - {event} - {control.percent}% {if control.is_held { "0 held" } else { "0" }}"
  }

  requested = i128(programmed) * i128(control.percent) / 100
  feed: Text = if control.is_held {
    "0 held"
  } else if requested >= @max_feed.value() {
    "{@max_feed.value()} at maximum"
  } else {
    "{requested}"
  }

  "{record} N{number} {event} {programmed} {control.percent}% {feed}"
}
