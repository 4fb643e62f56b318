// What `run` and `report` print, which is a row for each record. `blocks` shares its first line,
// its notes and its ending.
//
// Columns have fixed widths, so a row doesn't depend on later ones, and a report that's cut short
// by a crash is the beginning of the whole one, byte for byte.
import feed/machine { Machine }
import feed/timeline { Event, State, Timeline }
import recorder/flight_log { Loss }

// This has room for the notes, so that a row seldom has to grow as they're added.
const usual_row_size = 96

// Returns the row for the event at this index, below the heading if it's the first.
internal fn row(history: Timeline, index: Int) -> Text {
  require 0 <= index < history.events.size

  state = history.states[index]
  var line = columns(
    record: "{index + 1}",
    block: if state.block is some(block) { "N{block.number}" } else { "-" },
    event: event_name(history.events[index]),
    programmed: if state.block is some(block) { "{block.programmed_feed}" } else { "-" },
    override: "{state.override()}%",
    effective: "{state.effective_feed()}",
  )
  knob: Text? = if state.is_locked() { "knob at {state.knob}%" } else { none }
  end_line(edit line, state.is_held, state.is_at_maximum(), state.is_locked(), remark: knob)
  if index == 0 { heading(state) + line } else { line }
}

// The rows of a history that was cut short are those of the whole one, byte for byte.
pub proof fn cut_short_rows_match(whole: Timeline, cut: Timeline, index: Int) {
  require whole.events.starts_with(cut.events), 0 <= index < cut.events.size

  claim row(cut, index) == row(whole, index)
}

// Returns what goes below the last row, which is nothing if the log has the whole job.
internal fn ending(history: Timeline, loss: Loss?) -> Str {
  // A report that's cut short never passes for a whole one.
  claim result.is_empty() == (history.events.last() is some(:end_job) and loss is none)

  match loss {
    some(:lost_end) => "The log has lost its end: confirmed records are missing.\n"
    some(:lost_count) => "The log stops here and has no count, so its end may be missing.\n"
    none if history.events.is_empty() => "The log has no records.\n"
    none if history.has_ended() => ""
    none => "The log stops here, before the end of the job.\n"
  }
}

internal fn machine_line(machine: Machine) -> Text {
  "Maximum feed {machine.max_feed}, knob from {machine.knob.low}% to {machine.knob.high}%\n"
}

fn heading(state: State) -> Text {
  machine_line(state.machine)
    + columns("record", "block", "event", "programmed", "override", "effective")
    + "\n"
}

table event_name(event: Event) -> Text {
  :start_job(_)   => "job start"
  :start_block(_) => "block start"
  :turn_knob(_)   => "knob turn"
  :hold           => "hold"
  :resume         => "resume"
  :pass_time(ms)  => "{ms} ms"
  :end_job        => "job end"
}

// Ends a row or a block's line with the notes that apply, and then any remark.
internal fn end_line(
  edit line: Text,
  is_held: Bool,
  is_at_maximum: Bool,
  is_locked: Bool,
  remark: Str?,
) {
  notes_start = line.size
  if is_held { add_note(edit line, notes_start, "held") }
  if is_at_maximum { add_note(edit line, notes_start, "at maximum") }
  if is_locked { add_note(edit line, notes_start, "locked") }
  if remark is some(words) { add_note(edit line, notes_start, words) }
  line.add("\n")
}

fn add_note(edit line: Text, notes_start: Size, note: Str) {
  line.add(if line.size == notes_start { "  " } else { ", " })
  line.add(note)
}

fn columns(
  record: Str,
  block: Str,
  event: Str,
  programmed: Str,
  override: Str,
  effective: Str,
) -> Text {
  var line = ""
  line.reserve(usual_row_size)
  line.add("{record.pad_start(6)}  {block.pad_end(6)}  {event.pad_end(11)}  ")
  line.add("{programmed.pad_start(10)}  {override.pad_start(8)}  {effective.pad_start(9)}")
  line
}
