// A run that doesn't crash, alone or beside another command.
import server/scenarios { CommandResult, check_concurrent, run_command, start_command, write_file }
import ../main { with_tool }
import ./helpers { failure, start_slow_run }
import ./samples { bracket_job, bracket_report, new_log_notice, stops_here }

test "a run prints the report, and the log alone rebuilds it" with scenarios {
  with_tool(() => {
    expect run_command("run job --log log")
      == CommandResult { stdout: bracket_report, stderr: new_log_notice }
    scenarios.remove_file("job")
    expect run_command("report --log log") == CommandResult { stdout: bracket_report }
  })
}

test "a locked block cuts at 100%, and its rows say where the knob is" with scenarios {
  expected = """
    Maximum feed 3000, knob from 0% to 150%
    record  block   event        programmed  override  effective
         1  -       job start             -      100%          0
         2  N10     block start        1200      100%       1200
         3  N10     knob turn          1200       80%        960
         4  N20     block start         400      100%        400  locked, knob at 80%
         5  N20     knob turn           400      100%        400  locked, knob at 50%
         6  N30     block start        1000       50%        500
         7  -       job end               -       50%          0

    """
  with_tool(() => {
    start = "machine max-feed 3000 knob-range 0 150\nN10 F1200\n"
    write_file("job", start + "knob 80\nN20 F400 locked\nknob 50\nN30 F1000\n")
    expect run_command("run job --log log")
      == CommandResult { stdout: expected, stderr: new_log_notice }
  })
}

test "running a finished job again logs nothing more" with scenarios {
  with_tool(() => {
    _ = run_command("run job --log log")
    expect run_command("run job --log log") == CommandResult { stdout: bracket_report }
    expect run_command("report --log log") == CommandResult { stdout: bracket_report }
  })
}

test "a run whose reader has gone stops, and can be carried on" with scenarios {
  with_tool(() => {
    process = start_command("run job --log log")
    process.close_output()
    expect process.wait_for_exit(1m) == 1
    expect run_command("run job --log log") == CommandResult { stdout: bracket_report }
  })
}

test "two runs at once act as if one ran after the other" with scenarios {
  with_tool(() => {
    write_file("other", bracket_job.replace("knob 75", "knob 70"))
    check_concurrent(
      "run job --log log",
      each("run job --log log", "run other --log log"),
      reads: ["report --log log"],
      busy: ["in use by another run"],
    )
  })
}

test "a report can be read while the job is running" with scenarios {
  with_tool(() => {
    process = start_slow_run()
    expect run_command("run job --log log") == failure("the log in log is in use by another run")

    printed = process.stdout()
    partial = run_command("report --log log").stdout
    expect partial.starts_with(printed) and partial.ends_with(stops_here)
    expect bracket_report.starts_with(partial.trim_suffix(stops_here))
    expect process.wait_for_exit(1m) == 0
  })
}
