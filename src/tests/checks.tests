// Checks that the tests of several subjects make.
import command/crash
import server/scenarios { CommandResult, run_command }
import ./helpers { crash_command, failure, files_in }
import ./samples { cut_report, first_rows, lost_end, new_log_notice, row_count }

// Crashes a first run of the job, whose report is `whole`, and then replays it and carries it on.
pub fn check_crash(whole: Str, record: Int, point: crash.Point) {
  confirmed = if point is :after { record } else { record - 1 }

  // The disk still takes what a dead recorder had written.
  surviving = if point is :unsynced { record } else { confirmed }
  expect run_command(crash_command(record, point)) == CommandResult {
    exit_code: 3,
    stdout: first_rows(whole, confirmed),
    stderr: new_log_notice + "knobrec: injected a crash {point.description} record {record}\n",
  }

  expect run_command("report --log log") == CommandResult { stdout: cut_report(whole, surviving) }

  resumed = run_command("run job --log log")
  expect resumed.exit_code == 0 and resumed.stdout == whole
  expect resumed.stderr.contains("flight.torn") == (point is :torn)
  expect run_command("report --log log") == CommandResult { stdout: whole }
}

// Checks that a run is refused with this message, and that it changes and adds no file.
pub fn check_refused(command: Str, message: Str) {
  before = files_in("log")
  expect not before.is_empty()
  expect run_command(command) == failure(message)
  expect files_in("log") == before
}

// Checks what `blocks` gives with these options, and that it changes and adds no file.
pub fn check_blocks(options: Str, expected: CommandResult) {
  before = files_in("log")
  expect run_command("blocks --log log {options}") == expected
  expect files_in("log") == before
}

// Checks that `report` gives these rows and says that the log has lost its end, and `run` is
// refused.
pub fn check_lost_end(rows: Str) {
  expect run_command("report --log log") == CommandResult { exit_code: 1, stdout: rows + lost_end }
  check_refused("run job --log log", "the log in log has lost its end")
}

// Checks that this is the report of a log that a crash left, and has at least the printed rows.
pub fn check_no_alarm(report: CommandResult, whole: Str, printed: Str) {
  expect report == CommandResult { stdout: cut_report(whole, row_count(report.stdout)) }
  expect report.stdout.starts_with(printed)
}
