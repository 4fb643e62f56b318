// What the tests of the commands share, to set up a log and to look at it.
import sim
import command/crash
import server/scenarios { CommandResult, read_file_bytes, run_command, start_command, write_file }
import ./samples { first_rows, holes_job, holes_report, timed_job, timed_report }

// Commands

pub fn failure(message: Str) -> CommandResult {
  CommandResult { exit_code: 1, stderr: "knobrec: {message}\n" }
}

// The command that runs a job and crashes at this record. With no point, it leaves that option out.
pub fn crash_command(
  record: Int,
  point: crash.Point? = none,
  job: Str = "job",
  log: Str = "log",
) -> Text {
  command = "run {job} --log {log} --crash-at {record}"
  if point is some(chosen) { "{command} --crash-point {chosen.name}" } else { command }
}

// Runs that command, checks that it gets as far as its crash, and returns what it printed.
pub fn log_until(
  record: Int,
  point: crash.Point? = none,
  job: Str = "job",
  log: Str = "log",
) -> Text {
  crashed = run_command(crash_command(record, point, job, log))
  expect crashed.exit_code == 3
  crashed.stdout
}

// Starts a run on a slow disk, and returns while it's still running, once it has reached block 20.
pub fn start_slow_run() -> scenarios.HostProcess {
  _ = log_until(2)
  scenarios.set_disk_fault(:slow(1s))
  process = start_command("run job --log log")
  expect scenarios.becomes_true(1m, () => process.stdout().contains("N20"))
  process
}

// No command in these tests makes this many.
const max_file_operations = 200

// Runs the test once for each file operation of `paused`, which waits just before that one while
// `meanwhile` runs. That's given the operation's number, from 1. The second result is none in the
// runs where `paused` ended first.
pub fn at_each_file_operation<A, B>(
  paused: concurrent fn() -> A,
  meanwhile: concurrent fn(Int) -> B,
) -> (A, B?) {
  operation = each(1..=max_file_operations)
  results = sim.pause_at_file_operation(operation, 1m, paused, _ => meanwhile(operation))
  if operation == max_file_operations { expect results.1 is none }  // So none was left out.
  results
}

// Files

pub fn all_files() -> Map<Text, List<u8>> { scenarios.main_host().edit_disk(disk => disk.files) }

// The files in a folder, by name.
pub fn files_in(folder: Str) -> Map<Text, List<u8>> {
  var files = Map<Text, List<u8>>()
  for path, contents in all_files() {
    if path.strip_prefix("{folder}/") is some(name) { files[name] = contents }
  }

  files
}

pub fn log_file(path: Str) -> List<u8> { read_file_bytes(path) else panic("a run makes this file") }

pub const new_log_heading = "\n2184213496 1 \n"

pub const new_spare: Text = "\n{"-".repeat(62)}\n"

// Removes the log's two files, and leaves its count.
pub fn remove_log_files() {
  for path in ["log/flight.0", "log/flight.1"] { scenarios.remove_file(path) }
}

pub fn copy_log_files(from: Str, to: Str) {
  for name in ["flight.0", "flight.1"] { write_file("{to}/{name}", log_file("{from}/{name}")) }
}

// Logs in a known state

pub fn log_timed_job() {
  write_file("job", timed_job)
  expect run_command("run job --log log").stdout == timed_report
}

pub fn tear_holes_job() {
  write_file("job", holes_job)
  expect log_until(13, :torn) == first_rows(holes_report, 12)
}

// Leaves six records in the log, and returns the paths of the file that has them and of the spare.
// Recovering from a torn record moves the records from one to the other.
pub fn log_six_records(is_recovered: Bool) -> (Text, Text) {
  if is_recovered { _ = log_until(4, :torn) }

  _ = log_until(6)
  if is_recovered { ("log/flight.1", "log/flight.0") } else { ("log/flight.0", "log/flight.1") }
}

// Leaves the log with just this many of the job's records, as a copy that broke off would.
pub fn cut_log_to(surviving: Int) {
  _ = log_until(surviving + 1, :before, log: "short")
  copy_log_files(from: "short", to: "log")
}

// Damage

// Each offset is in the file's heading or in a record that others follow.
pub type Offset = Int where 0 <= it < 190

pub type HeadingSize = Int where 0 <= it < 14

pub type Damage = changed_byte(Offset) | cut_heading(HeadingSize) | written_over(Text)

pub fn inflict(damage: Damage, path: Str) {
  var contents = log_file(path)
  match damage {
    :changed_byte(at) => contents[at] ^= 0x55
    :cut_heading(size) => contents.truncate(size)
    :written_over(text) => contents = concat(["not a log: ", text])
  }

  write_file(path, contents)
}
