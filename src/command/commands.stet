// Running a job, and reporting on one.
pub module

import error
import io
import feed/timeline { Event, Refusal }
import recorder/flight_log { Recorder }
import ./crash { Crash }
import ./job_file
import ./report

// Runs a job, and prints each row of its report once that record is confirmed. If the log already
// holds the beginning of this job, those rows are replayed, and the job carries on after them.
pub fn run(job_path: Path, log_folder: Path, planned: Crash?) fails error.Error | io.Error {
  job = read_job(job_path)
  if planned is some(chosen) and chosen.record > job.size {
    fail error.other("can't crash at record {chosen.record}, since the job has only {job.size}")
  }

  var recorder = flight_log.open(log_folder) catch e { fail log_error(log_folder, e) }
  logged = recorder.history.events.size
  if logged > job.size or recorder.history.events != job[..logged] {
    fail error.other("the log in {log_folder} holds a different job")
  }

  if planned is some(chosen) and chosen.record <= logged {
    fail error.other("can't crash at record {chosen.record}, since it's already in the log")
  }

  for index, event in job {
    if planned is some(chosen) and chosen.record == index + 1 {
      with Disk = chosen { record(edit recorder, event) }
      print_row(recorder, index)
      chosen.now()
    }

    if index >= logged { record(edit recorder, event) }
    print_row(recorder, index)
  }
}

fn record(edit recorder: Recorder, event: Event) fails error.Error {
  recorder.record(event) catch Refusal(_) { panic("the job was checked as it was read") }
}

// A recorder's history has only confirmed records, so no other row can be printed.
fn print_row(recorder: Recorder, index: Int) fails io.Error {
  io.write_stdout(report.row(recorder.history, index))
}

// Prints the report from the log alone.
pub fn print_report(log_folder: Path) fails error.Error | io.Error {
  claim never uses files except [files.read]

  history = flight_log.replay(log_folder) catch error.Error(e) { fail log_error(log_folder, e) }
  io.with_stdout(add => {
    for index in 0..history.events.size { add(report.row(history, index)) }
    add(report.ending(history))
  })
}

fn read_job(path: Path) -> List<Event> fails error.Error | io.Error {
  text = io.read(path)
  job_file.parse(text) catch mistake {
    fail error.other("{path}, line {mistake.line_number}: {mistake.problem.message}")
  }
}

fn log_error(folder: Path, cause: error.Error) -> error.Error {
  match cause.cause {
    :missing => error.other("there's no log in {folder}")
    :busy => error.other("the log in {folder} is in use by another run")
    else => error.with_context(cause, "opening the log in {folder}")
  }
}
