// A run that's refused for what the log holds, and so has to leave it as it is.
import command/crash
import server/scenarios { CommandResult, run_command, write_file }
import ../main { with_tool }
import ./checks { check_lost_end, check_refused }
import ./helpers {
  Damage, at_each_file_operation, crash_command, failure, files_in, inflict, log_file,
  log_six_records, log_until, new_log_heading, new_spare, tear_holes_job,
}
import ./samples { bracket_job, bracket_report, cut_report, different_job, first_rows, holes_job }

test "a log is never mixed with another job" with scenarios {
  other_job = each(
    bracket_job.replace("knob 75", "knob 70"),
    bracket_job.replace("3000", "2000"),
    bracket_job.replace("knob 150\n", ""),
    concat([bracket_job, "hold\n"]),
  )
  with_tool(() => {
    _ = run_command("run job --log log")
    write_file("other", other_job)
    expect run_command("run other --log log") == failure("the log in log holds a different job")
    expect run_command("report --log log") == CommandResult { stdout: bracket_report }
  })
}

test "a different job leaves a torn log as it is" with scenarios {
  with_tool(() => {
    _ = log_until(7, :torn)
    write_file("other", bracket_job.replace("knob 80", "knob 70"))
    check_refused("run other --log log", different_job)
    expect run_command("report --log log")
      == CommandResult { stdout: cut_report(bracket_report, 6) }
  })
}

test "a job that locks or unlocks a logged block is a different job" with scenarios {
  (line, changed) = each(("N20 F500 locked", "N20 F500"), ("N10 F1000", "N10 F1000 locked"))
  with_tool(() => {
    tear_holes_job()
    write_file("other", holes_job.replace(line, changed))
    check_refused("run other --log log", different_job)
  })
}

test "a job is torn, refused, carried on and then cut back to nothing" with scenarios {
  whole = """
    Maximum feed 2000, knob from 10% to 120%
    record  block   event        programmed  override  effective
         1  -       job start             -      100%          0
         2  N10     block start         900      100%        900
         3  N10     knob turn           900       60%        540
         4  N20     block start        1999       60%       1199
         5  N20     hold               1999       60%          0  held
         6  N20     knob turn          1999      120%          0  held
         7  N20     resume             1999      120%       2000  at maximum
         8  N30     block start          55      120%         66
         9  -       job end               -      120%          0

    """
  with_tool(() => {
    start = "machine max-feed 2000 knob-range 10 120\nN10 F900\n"
    write_file("job", start + "knob 60\nN20 F1999\nhold\nknob 120\nresume\nN30 F55\n")
    write_file("other", start + "knob 70\n")
    expect log_until(7, :torn) == first_rows(whole, 6)
    check_refused("run other --log log", different_job)
    expect run_command("report --log log") == CommandResult { stdout: cut_report(whole, 6) }

    resumed = run_command("run job --log log")
    expect resumed.exit_code == 0 and resumed.stdout == whole
    write_file("log/flight.0", new_log_heading)
    write_file("log/flight.1", new_spare)
    check_lost_end("")
  })
}

// Copies in the file of a log that has been recovered, which makes it the newer of the two.
fn copy_in_foreign_spare() {
  write_file("foreign", bracket_job.replace("3000", "2500"))
  _ = log_until(4, :torn, job: "foreign", log: "elsewhere")
  _ = run_command("run foreign --log elsewhere")
  write_file("log/flight.1", log_file("elsewhere/flight.1"))
}

test "a run that's refused for another log's spare keeps its own job's records" with scenarios {
  with_tool(() => {
    _ = run_command("run job --log log")
    copy_in_foreign_spare()
    check_refused("run job --log log", different_job)
    scenarios.remove_file("log/flight.1")
    expect run_command("report --log log") == CommandResult { stdout: bracket_report }
  })
}

type Reason = different_job | crash_is_logged | damaged(Damage) | lost_records

test "whatever state a log is in, a run that's refused for what it holds changes nothing" (
  reason: Reason,
  is_recovered: Bool,
  last_crash: crash.Point,
  loses_power: Bool,
  has_spare: Bool,
) with scenarios {
  with_tool(() => {
    (current, spare) = log_six_records(is_recovered)
    _ = log_until(8, last_crash)
    if loses_power { scenarios.power_loss() }
    if not has_spare { scenarios.remove_file(spare) }

    match reason {
      :different_job => {
        write_file("other", bracket_job.replace("knob 75", "knob 70"))
        check_refused("run other --log log", different_job)
      }
      :crash_is_logged =>
        check_refused(crash_command(7), "can't crash at record 7, since it's already in the log")
      :damaged(damage) => {
        inflict(damage, current)

        // A crash while a log is being made leaves just this, so it isn't damage.
        if not has_spare and new_log_heading.bytes.starts_with(log_file(current)) {
          expect run_command("run job --log log").stdout == bracket_report
          return
        }

        check_refused("run job --log log", "the log in log is damaged")
      }
      :lost_records => {
        if not has_spare { return }  // With neither file, there's no log to refuse a run for.
        scenarios.remove_file(current)
        check_refused("run job --log log", "the log in log is damaged")
      }
    }
  })
}

test "a run that's refused changes nothing, whenever another run tears the log" with scenarios {
  has_log = each(false, true)
  with_tool(() => {
    write_file("other", bracket_job.replace("knob 80", "knob 70"))
    if has_log { _ = log_until(2) }
    (other, left_by_rival) = at_each_file_operation(
      () => run_command(crash_command(3, :before, job: "other")),
      _ => {
        _ = run_command(crash_command(5, :torn))
        files_in("log")
      },
    )

    if other.exit_code != 3 {
      expect other == failure(different_job)
      expect files_in("log") == left_by_rival
    }
  })
}
