// These tests run the real main on a simulated machine.
import server/scenarios {
  CommandResult, check_concurrent, read_file_bytes, run_command, start_command, write_file,
}

const bracket_job: [u8] = embed "../examples/bracket.job"

const bracket_report = """
  Maximum feed 3000, knob from 0% to 150%
  record  block   event        programmed  override  effective
       1  -       job start             -      100%          0
       2  N10     block start        1200      100%       1200
       3  N10     knob turn          1200       80%        960
       4  N20     block start         333       80%        266
       5  N20     hold                333       80%          0  held
       6  N20     knob turn           333       75%          0  held
       7  N20     resume              333       75%        249
       8  N30     block start        2500       75%       1875
       9  N30     knob turn          2500      150%       3000  at maximum
      10  -       job end               -      150%          0

  """

// The log library says this itself.
const new_log_notice = "journal: flight wasn't in log, so a new empty one was created there\n"

fn with_tool(scene: fn()) {
  scenarios.run(main, autostart: false, files: [("job", bracket_job)], scene)
}

fn failure(message: Str) -> CommandResult {
  CommandResult { exit_code: 1, stderr: "knobrec: {message}\n" }
}

test "a run prints the report, and the log alone rebuilds it" with scenarios {
  with_tool(() => {
    expect run_command("run job --log log")
      == CommandResult { stdout: bracket_report, stderr: new_log_notice }
    scenarios.remove_file("job")
    expect run_command("report --log log") == CommandResult { stdout: bracket_report }
  })
}

test "a job with a mistake is refused before anything is logged" with scenarios {
  with_tool(() => {
    write_file("job", concat([bracket_job, "knob 151\n"]))
    expect run_command("run job --log log")
      == failure("\"job\", line 10: that's outside the knob's range")
    expect read_file_bytes("log/flight.0") is none
  })
}

test "a missing job, log or option is reported" with scenarios {
  with_tool(() => {
    expect run_command("run other --log log") == failure("\"other\": no such file or folder")
    expect run_command("report --log log") == failure("there's no log in log")
    expect run_command("run job").exit_code == 2
  })
}

test "running a finished job again logs nothing more" with scenarios {
  with_tool(() => {
    _ = run_command("run job --log log")
    expect run_command("run job --log log") == CommandResult { stdout: bracket_report }
    expect run_command("report --log log") == CommandResult { stdout: bracket_report }
  })
}

test "a log is never mixed with another job" with scenarios {
  other_job = each(
    bracket_job.replace("knob 75", "knob 70"),
    bracket_job.replace("3000", "2000"),
    bracket_job.replace("knob 150\n", ""),
    concat([bracket_job, "hold\n"]),
  )
  with_tool(() => {
    _ = run_command("run job --log log")
    write_file("other", other_job)
    expect run_command("run other --log log") == failure("the log in log holds a different job")
    expect run_command("report --log log") == CommandResult { stdout: bracket_report }
  })
}

test "two runs at once act as if one ran after the other" with scenarios {
  with_tool(() => {
    write_file("other", bracket_job.replace("knob 75", "knob 70"))
    check_concurrent(
      "run job --log log",
      each("run job --log log", "run other --log log"),
      reads: ["report --log log"],
      busy: ["in use by another run"],
    )
  })
}

test "a run whose reader has gone stops, and can be carried on" with scenarios {
  with_tool(() => {
    process = start_command("run job --log log")
    process.close_output()
    expect process.wait_for_exit(1m) == 1
    expect run_command("run job --log log") == CommandResult { stdout: bracket_report }
  })
}

const stops_here = "The log stops here, before the end of the job.\n"

// The part of a report that covers this many records. The heading has two lines.
fn first_rows(report: Str, count: Int) -> Text {
  if count == 0 { "" } else { report.lines()[..2 + count].join("\n") + "\n" }
}

// What `report` should print for a log that has this many of a whole report's records.
fn cut_report(whole: Str, count: Int) -> Text {
  if count == 0 { return "The log has no records.\n" }
  rows = first_rows(whole, count)
  if rows == whole { rows } else { rows + stops_here }
}

test "after a crash at any point, replay matches the report without one" with scenarios {
  record = each(1..=10)
  point = each(crash.Point.all)
  confirmed = if point is :after { record } else { record - 1 }

  // The disk still takes what a dead recorder had written.
  surviving = if point is :unsynced { record } else { confirmed }
  with_tool(() => {
    expect run_command("run job --log log --crash-at {record} --crash-point {point.name}")
      == CommandResult {
        exit_code: 3,
        stdout: first_rows(bracket_report, confirmed),
        stderr: new_log_notice + "knobrec: injected a crash {point.description} record {record}\n",
      }

    expect run_command("report --log log")
      == CommandResult { stdout: cut_report(bracket_report, surviving) }

    resumed = run_command("run job --log log")
    expect resumed.exit_code == 0 and resumed.stdout == bracket_report
    expect resumed.stderr.contains("flight.torn") == (point is :torn)
    expect run_command("report --log log") == CommandResult { stdout: bracket_report }
  })
}

test "a crash that could never happen is refused" with scenarios {
  with_tool(() => {
    expect run_command("run job --log log --crash-at 11")
      == failure("can't crash at record 11, since the job has only 10")
    expect run_command("run job --log log --crash-at 0").exit_code == 2
    expect run_command("run job --log log --crash-point torn").exit_code == 2

    expect run_command("run job --log log --crash-at 4").exit_code == 3
    expect run_command("run job --log log --crash-at 4")
      == failure("can't crash at record 4, since it's already in the log")
  })
}
