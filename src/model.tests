// Generated jobs, and what their reports should say. This is worked out from the words of SPEC.md,
// README.md and NOTES.md, and shares no code with the program.

pub type Whole = Int where 0 <= it
pub type Ordinary = Int where 0 <= it <= 4000

// Tiny numbers repeat, and fall on both sides of 100%. Ordinary feeds often reach the maximum, and
// the product of two huge numbers doesn't fit in 64 bits.
pub type Number = tiny(u8) | ordinary(Ordinary) | huge(Whole)

// A place within the knob's range, whatever that is.
pub type Position = lowest | highest | above_lowest(Number)

pub type Span = Int where 1 <= it <= 86_400_000

// A tap is a block that's locked.
pub type Step =
  | block(Number, Number)
  | tap(Number, Number)
  | knob(Position)
  | hold
  | resume
  | time(Span)

pub data Job { max_feed: Number, knob_ends: (Number, Number), steps: List<Step> }

fn Number.value(self) -> Int {
  match self {
    :tiny(value) => value
    :ordinary(value) => value
    :huge(value) => value
  }
}

fn Job.low(self) -> Int { min(@knob_ends.0.value(), @knob_ends.1.value()) }
fn Job.high(self) -> Int { max(@knob_ends.0.value(), @knob_ends.1.value()) }

fn Job.percent_at(self, position: Position) -> Int {
  match position {
    :lowest => @low()
    :highest => @high()
    :above_lowest(offset) => @low() + Int(i128(offset.value()) % (i128(@high()) - @low() + 1))
  }
}

// The start and the end have records too.
pub fn Job.record_count(self) -> Int { @steps.size + 2 }

// The line of the first tap, if the knob's range leaves out 100%.
pub fn Job.refused_line(self) -> Int? {
  if @low() <= 100 <= @high() { return none }
  2 + try @steps.find_where(step => step is :tap(_, _))
}

pub fn Job.unlocked(self) -> Job {
  Job {
    ..self,
    steps: @steps.map(step => if step is :tap(number, feed) {
      Step.block(number, feed)
    } else {
      step
    }),
  }
}

pub fn Job.file(self) -> Text {
  var file = "machine max-feed {@max_feed.value()} knob-range {@low()} {@high()}\n"
  for step in @steps {
    file.add(match step {
      :block(number, feed) => "N{number.value()} F{feed.value()}\n"
      :tap(number, feed) => "N{number.value()} F{feed.value()} locked\n"
      :knob(position) => "knob {@percent_at(position)}\n"
      :hold => "hold\n"
      :resume => "resume\n"
      :time(span) => "time {span}\n"
    })
  }

  file
}

// `block` is the number and the programmed feed of the one that's executing.
data Control {
  block: (Int, Int)? = none,
  percent: Int,
  is_held: Bool = false,
  is_locked: Bool = false,
}

// The report's lines, with one space between columns.
pub fn Job.report(self) -> List<Text> {
  start = if @high() < 100 { @high() } else if @low() > 100 { @low() } else { 100 }
  var control = Control { percent: start }
  var lines: List<Text> = [
    "Maximum feed {@max_feed.value()}, knob from {@low()}% to {@high()}%",
    "record block event programmed override effective",
    @row(1, "job start", control),
  ]
  for index, step in @steps {
    match step {
      :block(number, feed) | :tap(number, feed) => {
        control.block = (number.value(), feed.value())
        control.is_locked = step is :tap(_, _)
      }
      :knob(position) => control.percent = @percent_at(position)
      :hold => control.is_held = true
      :resume => control.is_held = false
      :time(_) => {}
    }

    lines.push(@row(index + 2, event_name(step), control))
  }

  lines + [@row(@record_count(), "job end", Control { ..control, block: none })]
}

table event_name(step: Step) -> Text {
  :block(_, _) => "block start"
  :tap(_, _)   => "block start"
  :knob(_)     => "knob turn"
  :hold        => "hold"
  :resume      => "resume"
  :time(span)  => "{span} ms"
}

fn Job.row(self, record: Int, event: Str, control: Control) -> Text {
  (number, programmed) = control.block else {
    return "{record} - {event} - {control.percent}% {if control.is_held { "0 held" } else { "0" }}"
  }

  percent = if control.is_locked { 100 } else { control.percent }
  requested = i128(programmed) * i128(percent) / 100
  feed: Text = if control.is_held {
    "0 held"
  } else if requested >= @max_feed.value() {
    "{@max_feed.value()} at maximum"
  } else {
    "{requested}"
  }

  row = "{record} N{number} {event} {programmed} {percent}% {feed}"
  if not control.is_locked { return row }
  "{row}{if feed.contains(" ") { "," } else { "" }} locked, knob at {control.percent}%"
}

pub data Picking { ends: (Number, Number)? = none, only_changed: Bool = false }

fn Picking.range(self) -> (Int, Int)? {
  (one, other) = try @ends
  (min(one.value(), other.value()), max(one.value(), other.value()))
}

pub fn Picking.options(self) -> Text {
  var options: Text = if @only_changed { "--changed" } else { "" }
  if @range() is some((low, high)) { options.add(" --block {low}-{high}") }
  options
}

// A row of the report, read back as an engineer would.
data Row {
  record: Int,
  number: Int,
  is_start: Bool,
  ms: Int,
  programmed: Int,
  feed: Int,
  notes: List<Text>,
}

fn whole(word: Str) -> Int { word.to_int() else panic("this column has a number") }

// Returns none for a row that has no block.
fn read_row(line: Str) -> Row? {
  words = line.words().list()
  percent_at = try words.find_where(word => word.ends_with("%"))
  Row {
    record: whole(words[0]),
    number: whole(try words[1].strip_prefix("N")),
    is_start: words[2] == "block",
    ms: if words[3] == "ms" { whole(words[2]) } else { 0 },
    programmed: whole(words[percent_at - 1]),
    feed: whole(words[percent_at + 1]),
    notes: words[percent_at + 2..].join(" ").split_text(", ").map(note => copy note),
  }
}

fn cutting_ms(rows: [Row]) -> Int { rows.sum(row => row.ms) - held_ms(rows) }
fn held_ms(rows: [Row]) -> Int { rows.filter(row => row.notes.has("held")).sum(row => row.ms) }

// The lines of `blocks` for a log with this many of the job's records, down to the totals, with one
// space between columns.
pub fn Job.blocks(self, logged: Int, picking: Picking) -> List<Text> {
  if logged == 0 { return [] }
  report = @report()
  var blocks = List<List<Row>>()
  for row in report[2..2 + logged].filter_map(line => read_row(line)) {
    if row.is_start { blocks.push([]) }
    blocks[blocks.size - 1].push(row)
  }

  var lines: List<Text> = [
    report[0],
    "record block pass programmed lowest highest average cutting ms held ms",
  ]
  var shown_rows = List<Row>()
  for index, rows in blocks {
    number = rows[0].number
    if picking.range() is some((low, high)) and not (low <= number <= high) { continue }
    if picking.only_changed and rows.all(row => row.feed == row.programmed) { continue }

    pass = blocks[..index + 1].count(other => other[0].number == number)
    is_unfinished = index == blocks.size - 1 and logged < @record_count()
    lines.push(block_line(rows, pass, is_unfinished))
    shown_rows.extend(rows)
  }

  times = "Cutting: {cutting_ms(shown_rows)} ms. Held: {held_ms(shown_rows)} ms."
  lines + ["Blocks shown: {lines.size - 2} of {blocks.size}. {times}"]
}

fn block_line(rows: [Row], pass: Int, is_unfinished: Bool) -> Text {
  cutting = rows.filter(row => not row.notes.has("held"))
  feeds = cutting.map(row => row.feed).sorted()
  range: Text = if feeds.is_empty() { "- -" } else { "{feeds[0]} {feeds[feeds.size - 1]}" }

  var weighted = i128(0)
  for row in cutting { weighted += i128(row.feed) * i128(row.ms) }
  average: Text = if cutting_ms(rows) == 0 { "-" } else { "{weighted / cutting_ms(rows)}" }

  var notes = ["held", "at maximum", "locked"].filter(note => rows.any(row => row.notes.has(note)))
  if is_unfinished { notes.push("unfinished") }

  start = "{rows[0].record} N{rows[0].number} {pass} {rows[0].programmed}"
  "{start} {range} {average} {cutting_ms(rows)} {held_ms(rows)} {notes.join(", ")}".trim_end()
}
