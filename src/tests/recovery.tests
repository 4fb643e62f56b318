// A run that recovers a log whose last record is torn or unsynced.
import tasks
import command/crash
import server/scenarios { CommandResult, check_all_or_nothing, run_command, write_file }
import ../main { with_tool }
import ./helpers { at_each_file_operation, crash_command, log_until }
import ./samples { bracket_job, bracket_report, cut_report }

// With only its last record to go, a run changes the report in one step. The check also cuts short
// the recovery from each fault that it tries.
test "whatever fails as a torn record is recovered, the earlier records are kept" with scenarios {
  // This many records fill more than one of the disk's blocks, which a power cut can lose one by
  // one.
  turn_count = each(0, 160)
  with_tool(() => {
    write_file("job", concat([bracket_job, "knob 90\n".repeat(turn_count)]))
    _ = log_until(10 + turn_count, :torn)
    check_all_or_nothing("run job --log log", reads: ["report --log log"], ignored_files: [
      "log/flight.0", "log/flight.1", "log/flight.torn",
    ])
  })
}

test "with no room to recover the log, a run prints nothing and loses nothing" with scenarios {
  point: crash.Point = each(:torn, :unsynced)
  surviving = if point is :unsynced { 5 } else { 4 }
  with_tool(() => {
    _ = log_until(5, point)
    scenarios.set_disk_fault(:full)
    refused = run_command("run job --log log")
    expect refused.exit_code == 1 and refused.stdout == ""
    expect refused.stderr.ends_with(
      "knobrec: opening the log in log: there's no room on the disk to recover the log\n"
    )
    expect run_command("report --log log")
      == CommandResult { stdout: cut_report(bracket_report, surviving) }

    scenarios.set_disk_fault(:ok)
    expect run_command("run job --log log").stdout == bracket_report
    scenarios.power_loss()
    expect run_command("report --log log") == CommandResult { stdout: bracket_report }
  })
}

// Leaves four records and a torn one, so that the next run has to recover the log.
fn tear_fifth_record(has_spare: Bool) {
  _ = log_until(5, :torn)
  if not has_spare { scenarios.remove_file("log/flight.1") }
}

// This recovers the log, and stops before it adds to it.
fn recover() -> CommandResult { run_command(crash_command(5, :before)) }

test "a recovery at any point in a report doesn't spoil it" with scenarios {
  has_spare = each(true, false)

  // A recovery empties the old file before it marks it as the spare, and may be stopped in between.
  is_old_file_empty = each(false, true)
  with_tool(() => {
    tear_fifth_record(has_spare)
    (report, _) = at_each_file_operation(
      () => run_command("report --log log"),
      _ => {
        expect recover().exit_code == 3
        if is_old_file_empty { write_file("log/flight.0", "") }
      },
    )

    expect report == CommandResult { stdout: cut_report(bracket_report, 4) }
  })
}

test "a report at any point in a recovery has every confirmed record" with scenarios {
  has_spare = each(true, false)
  with_tool(() => {
    tear_fifth_record(has_spare)
    (_, report) = at_each_file_operation(() => recover(), _ => run_command("report --log log"))

    if report is some(result) {
      expect result == CommandResult { stdout: cut_report(bracket_report, 4) }
    }
  })
}

test "a report and a recovery can overlap in any way" with scenarios {
  has_spare = each(true, false)
  with_tool(() => {
    tear_fifth_record(has_spare)
    (report, recovery) =
      simulate(only: [], () => tasks.all(() => run_command("report --log log"), () => recover()))
    expect report == CommandResult { stdout: cut_report(bracket_report, 4) }
    expect recovery.exit_code == 3
  })
}
