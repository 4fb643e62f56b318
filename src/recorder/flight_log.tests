import file_details
import system { FakeDisk }
import feed/machine { KnobRange, Machine }
import feed/timeline { Block }

with Fs, Disk, FileInfo, FileControl = FakeDisk.new()

const job: List<Event> = [
  :start_job(Machine { max_feed: 3000, knob: KnobRange { low: 0, high: 150 } }),
  :start_block(Block { number: 10, programmed_feed: 1000 }),
  :turn_knob(80),
  :hold,
  :resume,
  :end_job,
]

// Lets go of the log, as the end of a process does.
fn Recorder.end(take self) { wal.ended(@log) }

fn recorder_after(count: Int) -> Recorder {
  var recorder = hold("log").open()
  for event in job[..count] { recorder.record(event) }
  recorder
}

test "replay rebuilds the states that the recorder had" {
  recorder = recorder_after(each(0..=job.size))
  expect replay("log").history.states == recorder.history.states
}

test "a power cut loses no confirmed record" {
  count = each(1..=job.size)
  _recorder = recorder_after(count)
  Disk.restart(each(0..10))
  expect replay("log").history.events == job[..count]
}

test "a power cut loses no count that was saved, and leaves none ahead of the log" {
  var recorder = recorder_after(1)
  changes = each(0..=50)
  Disk.power_loss_after = changes
  for event in job[1..] {
    recorder.record(event) catch _ { break }
    recorder.save_count() catch _ { break }
  }

  if changes == 50 { expect recorder.synced_count == job.size }  // So no change was left out.
  Disk.restart(each(0..10))
  replayed = replay("log")
  expect (recorder.synced_count else 0) <= (replayed.count else 0) <= replayed.history.events.size
}

test "a recorder carries on from the log that another left" {
  recorder_after(3).end()
  var recorder = hold("log").open()
  expect recorder.history.events == job[..3]
  for event in job[3..] { recorder.record(event) }
  expect replay("log").history.events == job
}

test "a log that another program adds to while it's held isn't opened" {
  recorder_after(2).end()
  var held = hold("log")
  var intruder = wal.open_blocking("log", log_name, _ => true)
  intruder.append(records.encode(held.replayed.history, job[2]))
  wal.ended(intruder)

  // The record may come just after the files were checked, and then only counting finds it.
  is_late = each(false, true)
  if is_late { held.seen_files = same_log.look_at_files(held.folder) }
  expect held.open() fails error.Error { .. }
}

test "a refused event isn't logged" {
  var recorder = recorder_after(2)
  expect recorder.record(:turn_knob(151)) fails Refusal.knob_out_of_range
  expect replay("log").history.events == job[..2]
}

test "an event that couldn't be synced is in neither the history nor the log" {
  var recorder = recorder_after(2)
  Disk.sync.answer_next(:failed(:full))
  expect recorder.record(job[2]) fails error.Error { .. }
  expect recorder.history.events == job[..2]
  expect replay("log").history.events == job[..2]
}

// Logs the whole job, and returns the path of the file that has the records. A log that has been
// recovered has them in its other file, where the first few are a copy.
fn log_whole_job(is_recovered: Bool) -> Text {
  recorder_after(3).end()
  if is_recovered {
    // Without the note that its last record was synced, the log has to be copied.
    contents = written("log/flight.0")
    Fs.files["log/flight.0"] = contents[..contents.size - 4]
  }

  var recorder = hold("log").open()
  for event in job[3..] { recorder.record(event) }
  recorder.end()
  expect (written("log/flight.1").size > written("log/flight.0").size) == is_recovered
  if is_recovered { "log/flight.1" } else { "log/flight.0" }
}

// A file's contents, without the zeros that are reserved for later records.
fn written(path: Str) -> List<u8> {
  contents = Fs.files.get(path) else panic("a recorder makes this file")
  last = contents.find_last_where(byte => byte != 0) else return []
  contents[..last + 1]
}

// Returns the log's events, or none if it's damaged. A report and a recorder have to agree on that,
// and a recorder has to leave a damaged log as it is.
fn events_unless_damaged() -> List<Event>? {
  replayed: List<Event>? = replay("log").history.events catch error.Error { cause: :damaged, .. } {
    none
  }

  files = Fs.files
  recorder = hold("log").open() catch error.Error { cause: :damaged, .. } {
    expect replayed is none and Fs.files == files
    return none
  }

  expect replayed == recorder.history.events
  recorder.end()
  replayed
}

test "a change to any one byte is found, or else loses no record" {
  path = log_whole_job(is_recovered: each(false, true))
  flipped_bits: u8 = each(0x01, 0x80, 0xff)
  var contents = written(path)
  contents[each(0..contents.size)] ^= flipped_bits
  Fs.files[path] = contents
  events = events_unless_damaged()
  expect events is none or events == job
}

test "a log that has lost its end keeps each record before the cut" {
  var recorder = hold("log").open(), sizes: List<Int> = [written("log/flight.0").size]
  for event in job {
    recorder.record(event)
    sizes.push(written("log/flight.0").size)
  }

  recorder.end()
  contents = written("log/flight.0")
  size = each(0..=contents.size)
  Fs.files["log/flight.0"] = contents[..size]
  events = events_unless_damaged()

  // A cut in the file's heading is damage.
  if size < sizes[0] {
    expect events is none
    return
  }

  // Each record is followed by a note that it was synced, and is whole without it.
  count = sizes.count(confirmed => confirmed <= size) - 1
  expect events == job[..count] or (size > sizes[count] and events == job[..count + 1])
}

test "a link that leads nowhere is a lost file like any other" {
  records_path = log_whole_job(is_recovered: each(false, true))
  name = each("flight.0", "flight.1")
  io.remove("log/{name}")
  file_details.make_symlink("gone", "log/{name}")
  if records_path == "log/{name}" {
    expect replay("log") fails error.Error { cause: :damaged, .. }
  } else {
    expect events_unless_damaged() == job
  }
}

test "a file may be a link to another in the log's folder, but not to one outside it" {
  var recorder = recorder_after(3)
  recorder.save_count()
  recorder.end()
  io.make_folders("log/sub")
  name = each("flight.0", "flight.1", "flight.count")
  link: (Path, Path) = each(
    ("kept", "log/kept"),
    ("./sub/kept", "log/sub/kept"),
    ("sub/../kept", "log/kept"),
    ("/here/log/kept", "log/kept"),
    ("../kept", "kept"),
    ("/here/kept", "kept"),
  )
  (target, place) = link
  io.rename("log/{name}", place)
  file_details.make_symlink(target, "log/{name}")
  if Fs.files.has("kept") {
    expect replay("log") fails io.Error { reason: :denied, .. }
    expect hold("log") fails error.Error { .. }
    return
  }

  expect replay("log").count == 3
  recorder = hold("log").open()
  for event in job[3..] { recorder.record(event) }
  recorder.save_count()
  expect replay("log").history.events == job and replay("log").count == job.size
  expect io.stat_no_follow("log/{name}")?.kind is :link
}

test "removing a link through a log's folder leaves the file that it leads to" {
  recorder_after(3).end()
  file_details.make_symlink("flight.0", "log/link")
  folder = LogFolder.open_to_edit("log")
  removed = with Fs = BelowFolder { folder } { Fs.remove(:path("log/link")) }
  expect removed is :done
  expect io.list_names("log") == ["flight.0", "flight.1"]
}

test "a log with a lost file is read without opening anything outside its folder" {
  _ = log_whole_job(is_recovered: false)
  io.remove("log/flight.1")
  earlier_calls = Disk.open.calls.size
  expect replay("log").history.events == job
  for call in Disk.open.calls[earlier_calls..] {
    expect call.args.at is :below(_, _) or (call.args.at is :path(path) and path.display() == "log")
  }
}

test "a failed read is an error, and isn't taken for the log's end or for no log" {
  _ = log_whole_job(is_recovered: true)
  has_spare = each(true, false)
  if not has_spare { io.remove("log/flight.0") }

  call = each(0..=60)
  Fs.failing_calls = [call]
  events: List<Event>? = replay("log").history.events catch e {
    expect e is not error.Error { cause: :missing | :damaged, .. }
    none
  }

  expect events is none or events == job
  if call == 0 { expect events is none and Fs.failing_calls.is_empty() }
  if call == 60 { expect not Fs.failing_calls.is_empty() }  // So no call was left out.
}

type Damage = zeroed | removed | repeated | replaced(List<u8>)

test "no damage to a run of bytes is replayed as other events" (
  is_recovered: Bool,
  start: u16,
  length: u8,
  damage: Damage,
) {
  path = log_whole_job(is_recovered)
  contents = written(path)
  from = Int(start) % contents.size
  to = min(from + length, contents.size)
  replacement: List<u8> = match damage {
    :zeroed => List.filled(to - from, u8(0))
    :removed => []
    :repeated => contents[from..to] + contents[from..to]
    :replaced(bytes) => bytes
  }

  Fs.files[path] = concat([contents[..from], replacement, contents[to..]])
  if events_unless_damaged() is some(events) { expect events == job.first_items(events.size) }
}

test "a whole record that can't come next is damage, and isn't skipped" {
  var recorder = recorder_after(2)
  misplaced = each(
    records.encode(Timeline(), :turn_knob(80)),  // This turn names no block, though N10 has begun.
    records.encode(recorder.history, :turn_knob(151)),
    records.encode(recorder.history, job[0]),
  )
  recorder.log.append(misplaced)
  recorder.end()
  expect events_unless_damaged() is none
}

fn files_in(folder: Str) -> Map<Text, List<u8>> {
  Map.of(io.list_names("./{folder}"), name => (name, io.read("./{folder}/{name}")))
}

// Logs and counts three records of another job.
fn log_other_job() {
  var other = hold("other").open()
  other.record(:start_job(Machine { max_feed: 900, knob: KnobRange { low: 0, high: 150 } }))
  for event in job[1..3] { other.record(event) }
  other.save_count()
  other.end()
}

// Moves the log's folder aside, and gives its name to another job's log.
fn replace_folder() {
  log_other_job()
  io.rename("log", "aside")
  io.rename("other", "log")
}

test "a folder isn't held because it has taken the name of the one that was first seen" {
  recorder_after(3).end()
  first_seen = same_log.look_at_folder("log")
  replace_folder()
  expect hold("log", first_seen) fails error.Error { .. }
  expect hold("aside", first_seen).replayed.history.events == job[..3]
}

test "a log isn't added to because it has taken the name of the one that was read" {
  recorder_after(3).end()
  held = hold("log")
  replace_folder()
  others_files = files_in("log")
  var recorder = held.open()
  expect recorder.record(job[3]) fails error.Error { .. }
  expect files_in("log") == others_files
  expect replay("aside").history.events == job[..3]
}

test "a count is saved beside its own log, though another has taken its name" {
  var recorder = recorder_after(4)
  has_count = each(false, true)
  if has_count { recorder.save_count() }
  recorder.record(job[4])
  replace_folder()
  others_files = files_in("log")
  recorder.save_count()
  expect files_in("log") == others_files
  expect replay("aside").count == 5
}

// Puts another job's log in place of the files in the log's folder, as `mv` or `cp` would.
fn replace_files(is_copied: Bool) {
  log_other_job()
  Fs.time += 1_000_000_000
  for name, contents in files_in("other") {
    if is_copied {
      file = io.open_to_write("log/{name}")
      file.resize(0)
      file.add(contents)
    } else {
      io.rename("other/{name}", "log/{name}")
    }
  }
}

test "a log whose files were replaced after it was read isn't opened" {
  recorder_after(3).end()
  held = hold("log")
  replace_files(is_copied: each(false, true))
  others_files = files_in("log")
  expect held.open() fails error.Error { .. }
  expect files_in("log") == others_files
}

test "a count isn't saved once another log's files have replaced the recorder's" {
  var recorder = recorder_after(3)
  has_count = each(false, true)
  if has_count { recorder.save_count() }
  for event in job[3..each(4, job.size)] { recorder.record(event) }
  replace_files(is_copied: each(false, true))
  others_files = files_in("log")
  expect recorder.save_count() fails io.Error { reason: :changed, .. }
  expect files_in("log") == others_files
}
