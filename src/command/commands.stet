// Running a job, and reporting on one.
pub module

import error
import io
import feed/timeline { Event, Refusal, Timeline }
import recorder/flight_log { HeldLog, Recorder, Replayed }
import recorder/same_log
import ./block_report
import ./crash { Crash }
import ./job_file
import ./report
import ./selection { Selection }

// Runs a job, and prints each row of its report once that record is confirmed. If the log already
// holds the beginning of this job, those rows are replayed, and the job carries on after them.
pub fn run(job_path: Path, log_folder: Path, planned: Crash?) fails error.Error | io.Error {
  // All that it logs or prints is done by one `carry_on`, of this job in this log.
  claim never uses Stdout except [carry_on]
  claim never uses Recorder.record except [carry_on]
  claim never uses files except [files.read, flight_log.hold, HeldLog.open, carry_on]
  claim carry_on.calls.size <= 1
  claim if succeeds { carry_on returned _ }
  claim before carry_on(recorder, job, _) {
    (any read_job(path) returned events { path == job_path and events == job })
      and any HeldLog.open(_) returned opened { identical(opened, recorder) }
  }

  // The log is opened, which may change it, only once nothing in it stands in the way of this run.
  claim before HeldLog.open(held) {
    (any flight_log.hold(folder, _) returned log { folder == log_folder and identical(log, held) })
      and (any read_job(_) returned job { job.starts_with(held.replayed.history.events) })
      and held.replayed.history.events.size >= (held.replayed.count else 0)
      and if planned is some(chosen) { chosen.record > held.replayed.history.events.size }
  }

  first_seen = same_log.look_at_folder(log_folder)
  job = read_job(job_path)
  if planned is some(chosen) and chosen.record > job.size {
    fail error.other("can't crash at record {chosen.record}, since the job has only {job.size}")
  }

  held = flight_log.hold(log_folder, first_seen) catch e { fail log_error(log_folder, e) }
  if held.replayed.loss() is some(:lost_end) {
    fail error.other("the log in {log_folder} has lost its end")
  }

  logged = held.replayed.history.events.size
  if logged > job.size or held.replayed.history.events != job[..logged] {
    fail error.other("the log in {log_folder} holds a different job")
  }

  if planned is some(chosen) and chosen.record <= logged {
    fail error.other("can't crash at record {chosen.record}, since it's already in the log")
  }

  var recorder = held.open() catch e { fail log_error(log_folder, e) }
  carry_on(edit recorder, job, planned)
}

// Prints the rows that are already logged, and then logs and prints the rest of the job.
fn carry_on(edit recorder: Recorder, job: [Event], planned: Crash?) fails error.Error | io.Error {
  proved require timeline.is_possible(job), job.starts_with(recorder.history.events)
  proved require if planned is some(chosen) { chosen.record > recorder.history.events.size }

  // Each event that wasn't logged yet is logged once, in order, and none follows a failure.
  claim before Recorder.record(_, event) {
    Recorder.record never failed
      and job.get(old recorder.history.events.size + Recorder.record.calls.size) == event
  }

  claim if succeeds {
    recorder.history.events == job
      and Recorder.record.calls.size == job.size - old recorder.history.events.size
  }

  // The saved count is never more than 100 records behind a new one, and at the end it has them
  // all.
  claim before Recorder.record(source, _) {
    source.history.events.size + 1 - (source.synced_count else 0) <= 100
  }

  claim if succeeds { (recorder.synced_count else 0) == job.size }
  claim never uses files except [Recorder.record, Recorder.save_count]

  // Rows are printed in order, each once, and only when the log has confirmed that many records.
  claim never uses Stdout except [print_row]
  claim before print_row(source, index) {
    index == print_row.calls.size
      and index < source.history.events.size
      and job.starts_with(source.history.events)
      and Recorder.record never failed
      and source.history.events.size
        == old recorder.history.events.size + Recorder.record.calls.size
  }

  claim if succeeds { print_row.calls.size == job.size and print_row never failed }

  // Only the log or the output can make it fail.
  claim fails == (Recorder.record failed _ or Recorder.save_count failed _ or print_row failed _)

  logged = recorder.history.events.size
  for index, event in job {
    invariant recorder.history.events == job[..max(index, logged)]
    invariant Recorder.record.calls.size == max(index - logged, 0) and print_row.calls.size == index
    invariant Recorder.record never failed and print_row never failed
    invariant Recorder.save_count never failed

    if index >= logged and recorder.is_count_due() { recorder.save_count() }
    if planned is some(chosen) and chosen.record == index + 1 {
      with Disk = chosen { record(edit recorder, event) }
      print_row(recorder, index)
      chosen.now()
    }

    if index >= logged { record(edit recorder, event) }
    print_row(recorder, index)
  }

  recorder.save_count()
}

fn record(edit recorder: Recorder, event: Event) fails error.Error {
  proved require timeline.can_follow(recorder.history.events, event)

  recorder.record(event) catch Refusal(_) { panic("the job was checked as it was read") }
}

// A recorder's history has only confirmed records, so no other row can be printed.
fn print_row(recorder: Recorder, index: Int) fails io.Error {
  claim before io.write_stdout(text) { text == report.row(recorder.history, index).bytes }
  claim if succeeds { io.printed() == report.row(recorder.history, index).bytes }

  io.write_stdout(report.row(recorder.history, index))
}

// `report` has a row for each record, and `blocks` a line for each block that's selected.
pub type ReportKind = by_record | by_block(Selection)

// Prints either report from the log alone, and returns the exit code.
pub fn print_report(log_folder: Path, kind: ReportKind) -> u8 fails error.Error | io.Error {
  claim never uses files except [files.read]

  // It prints the rows or the blocks of the history that this log replays to, and then the ending.
  claim if succeeds {
    any flight_log.replay(folder) returned log {
      folder == log_folder
        and io.printed() == body(kind, log.history) + report.ending(log.history, log.loss()).bytes
        and result == if may_lack_records(log) { 1 } else { 0 }
    }
  }

  // A log that can't be replayed gets no part of a report.
  claim before io.with_stdout(_) { flight_log.replay returned _ }
  claim never uses Stdout except [io.with_stdout]

  log = flight_log.replay(log_folder) catch error.Error(e) { fail log_error(log_folder, e) }
  print_page(kind, log.history, report.ending(log.history, log.loss()))
  if log.loss() is none { 0 } else { 1 }
}

fn print_page(kind: ReportKind, history: Timeline, ending: Str) fails io.Error {
  claim if succeeds { io.printed() == body(kind, history) + ending.bytes }

  match kind {
    :by_record => {
      print_rows(history)
      io.with_stdout(add => add(ending))
    }
    :by_block(selected) => io.with_stdout(add => {
      add(block_report.text(history, selected))
      add(ending)
    })
  }
}

fn print_rows(history: Timeline) fails io.Error {
  claim if succeeds { io.printed() == all_rows(history) }

  io.with_stdout(add => for index in 0..history.events.size { add(report.row(history, index)) })
}

spec fn body(kind: ReportKind, history: Timeline) -> [u8] {
  match kind {
    :by_record => all_rows(history)
    :by_block(selected) => block_report.text(history, selected).bytes
  }
}

spec fn all_rows(history: Timeline) -> [u8] {
  range_list(0, history.events.size).flat_map(index => report.row(history, index).bytes)
}

// A log falls short of its count, or has over 100 records, no job's end and no count.
spec fn may_lack_records(log: Replayed) -> Bool {
  events = log.history.events
  events.size < (log.count else 0)
    or (events.size > 100 and events.last() is not some(:end_job) and log.count is none)
}

fn read_job(path: Path) -> List<Event> fails error.Error | io.Error {
  text = io.read(path)
  job_file.parse(text) catch mistake {
    fail error.other("{path}, line {mistake.line_number}: {mistake.problem.message}")
  }
}

fn log_error(folder: Path, cause: error.Error) -> error.Error {
  match cause.cause {
    :missing => error.other("there's no log in {folder}")
    :busy => error.other("the log in {folder} is in use by another run")
    :damaged => error.other("the log in {folder} is damaged")
    else => error.with_context(cause, "opening the log in {folder}")
  }
}
