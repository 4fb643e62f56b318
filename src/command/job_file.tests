const machine_line = "machine max-feed 3000 knob-range 10 150\n"
const start: Event = :start_job(Machine { max_feed: 3000, knob: KnobRange { low: 10, high: 150 } })

fn mistake_in(text: [u8]) -> (Int, Problem)? {
  _ = parse(text) catch mistake { return (mistake.line_number, mistake.problem) }
  none
}

fn second_line_problem(line: Str) -> Problem? {
  (line_number, problem) = try mistake_in("{machine_line}{line}\n")
  expect line_number == 2
  problem
}

test "each line is an event, and the job ends with the file" {
  expect parse(machine_line + "N10 F1200\nknob 80\nhold\nresume\n") == [
    start,
    :start_block(Block { number: 10, programmed_feed: 1200 }),
    :turn_knob(80),
    :hold,
    :resume,
    :end_job,
  ]
}

test "comments, blank lines, spacing, CR LF and a byte-order mark are ignored" {
  expect parse("\u{feff}# bracket\r\n\r\n{machine_line}\t knob  080 # chatter\r\nhold\r\n")
    == [start, :turn_knob(80), :hold, :end_job]
}

test "a comment ends with its line, even if that ends with CR alone" {
  expect parse("machine max-feed 3000 knob-range 10 150 # mill\rknob 80\rhold\r")
    == [start, :turn_knob(80), :hold, :end_job]
}

table LineEnd | characters: Str {
  lf          | "\n"
  cr_lf       | "\r\n"
  cr          | "\r"
}

// What may surround a line's words. A comment can have any bytes that don't end the line.
data Layout { is_indented: Bool, comment: List<u8>?, end: LineEnd }

fn Layout.line(self, words: Str) -> List<u8> {
  var line = concat([if @is_indented { " \t" } else { "" }, words])
  if @comment is some(comment) {
    line.push('#')
    line.extend(comment.filter(byte => byte is not '\r' | '\n'))
  }

  concat([line, @end.characters])
}

table Line | words: Str        | event: Event? {
  blank    | ""                | none
  block    | "N10 F1200"       | :start_block(Block { number: 10, programmed_feed: 1200 })
  locked   | "N20 F400 locked" | :start_block(Block { number: 20, programmed_feed: 400, is_locked: true })
  knob     | "knob 80"         | :turn_knob(80)
  hold     | "hold"            | :hold
  resume   | "resume"          | :resume
  time     | "time 1500"       | :pass_time(1500)
}

test "however a job is laid out, every line is read, and a mistake has its own line's number" (
  first: Layout,
  rest: List<(Line, Layout)>,
) {
  var text = first.line(machine_line.trim_end()), line_count = 1
  for (line, layout) in rest {
    written = layout.line(line.words)

    // An LF straight after a CR ends the same line.
    if not (text.ends_with("\r") and written.starts_with("\n")) { line_count += 1 }
    text.extend(written)
  }

  expect parse(text) == [start] + rest.filter_map(((line, _)) => line.event) + [:end_job]
  expect mistake_in(concat([text, "stop\n"])) == (line_count + 1, :unknown_line)
  expect mistake_in(concat([text, each("hold", "N20 F400 ", "stop")]))
    == (line_count + 1, :no_line_end)
}

test "wherever a job is cut, it's refused, or has only events that the whole job begins with" (
  first: Layout,
  rest: List<(Line, Layout)>,
) {
  var text = first.line(machine_line.trim_end())
  for (line, layout) in rest.first_items(8) { text.extend(layout.line(line.words)) }
  whole = parse(text)
  for size in 0..=text.size {
    cut = text[..size]
    events: List<Event>? = parse(cut) catch _ { none }
    if events is some(shorter) { expect whole.starts_with(shorter[..shorter.size - 1]) }

    // A cut between lines, or within a comment, gives a shorter job.
    last_line = cut[(cut.find_last_where(byte => byte is '\r' | '\n') else -1) + 1..]
    if cut.contains("150") and (last_line.trim().is_empty() or last_line.has('#')) {
      expect events is not none
    }
  }
}

test "a job needs one machine, before anything else" {
  expect mistake_in("") == (1, :no_machine)
  expect mistake_in("# bracket\nN10 F100\n") == (2, :no_machine)
  expect mistake_in("machine max-feed 3000\n") == (1, :bad_machine)
  expect mistake_in("machine max-feed 3000 knob-range 150 10\n") == (1, :backward_range)
  expect second_line_problem(machine_line) == :second_machine
}

test "a wrong line is refused" {
  expect second_line_problem(each("stop", "hold 5", "F100")) == :unknown_line
  expect second_line_problem(each("N10", "N10 100", "N10 F100 X5")) == :bad_block
  expect second_line_problem(each("knob", "knob 80 90")) == :bad_turn
  expect second_line_problem(each("knob 9", "knob 151")) == :knob_out_of_range
}

test "only a block's third and last word can be locked" {
  wrong = each(
    "F400 lock",
    "F400 LOCKED",
    "F400 locked locked",
    "F400 locked 5",
    "F400 5 locked",
    "locked F400",
    "locked",
  )
  expect second_line_problem("N20 {wrong}") == :bad_block
  expect second_line_problem(each("locked", "hold locked")) == :unknown_line
}

test "a number is whole, unsigned and below 2^63" {
  expect second_line_problem("N1 F9223372036854775807") is none
  expect second_line_problem(
    each("N1 F9223372036854775808", "N1 F1.5", "N F1", "knob -5", "knob +20")
  ) == :bad_number
}

test "a time is from one millisecond to a day" {
  expect parse(machine_line + "time 1\ntime 86400000\n")
    == [start, :pass_time(1), :pass_time(86_400_000), :end_job]

  wrong = each("0", "86400001", "9223372036854775808", "-5", "+5", "1.5", "5ms", "5 5", "")
  expect second_line_problem("time {wrong}") == :bad_time
  expect mistake_in("time 5\n" + machine_line) == (1, :no_machine)
}

test "a damaged job is refused, or else can be recorded" (position: u16, new_byte: u8?) {
  var text = concat([machine_line, "N10 F1200 # rough\nknob 80\nhold\ntime 10\nresume\n"])
  index = Int(position) % text.size
  if new_byte is some(byte) { text[index] = byte } else { text.truncate(index) }

  events = parse(text) catch _ { return }
  var job = Timeline()
  for event in events { job.add(event) }
  expect job.has_ended()
}
