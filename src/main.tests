// These tests run the real main on a simulated machine.
import server/scenarios { CommandResult, check_concurrent, run_command, start_command, write_file }
import ./model
import ./tests/checks { check_blocks }
import ./tests/helpers { all_files, failure, files_in, log_timed_job, log_until }
import ./tests/samples {
  bracket_job, bracket_report, cut_report, first_rows, lock_out_of_range, new_log_notice,
  stops_here,
}

// Runs a scene on a machine that has the program, and bracket.job in a file named job.
pub fn with_tool(scene: fn()) {
  scenarios.run(main, autostart: false, files: [("job", bracket_job)], scene)
}

test "a run prints the report, and the log alone rebuilds it" with scenarios {
  with_tool(() => {
    expect run_command("run job --log log")
      == CommandResult { stdout: bracket_report, stderr: new_log_notice }
    scenarios.remove_file("job")
    expect run_command("report --log log") == CommandResult { stdout: bracket_report }
  })
}

test "a missing job, log or option is reported" with scenarios {
  with_tool(() => {
    expect run_command("run other --log log") == failure("\"other\": no such file or folder")
    expect run_command("report --log log") == failure("there's no log in log")
    expect run_command("run job").exit_code == 2
  })
}

test "a folder's name may end with /., whether or not the folder exists" with scenarios {
  has_log = each(false, true)
  with_tool(() => {
    if has_log { _ = log_until(4) }
    run = run_command("run job --log log/.")
    expect run.exit_code == 0 and run.stdout == bracket_report
    expect run_command("report --log log") == CommandResult { stdout: bracket_report }
  })
}

test "however a folder's name is spelled, each command uses the same log" with scenarios {
  start = each("", "./", "/here/")
  middle = each("/", "//", "/./")
  end = each("", "/", "/.", "/./", "//.", "/./.", "/.//")
  point: crash.Point = each(:torn, :after)
  name = "{start}shop{middle}log{end}"
  with_tool(() => {
    printed = log_until(4, point, log: name)
    scenarios.power_loss()
    expect run_command("report --log shop/log") == CommandResult { stdout: printed + stops_here }

    run = run_command("run job --log {name}")
    expect run.exit_code == 0 and run.stdout == bracket_report
    for command in ["report", "blocks"] {
      expect run_command("{command} --log {name}") == run_command("{command} --log shop/log")
    }

    expect run_command("report --log shop/log") == CommandResult { stdout: bracket_report }
  })
}

test "running a finished job again logs nothing more" with scenarios {
  with_tool(() => {
    _ = run_command("run job --log log")
    expect run_command("run job --log log") == CommandResult { stdout: bracket_report }
    expect run_command("report --log log") == CommandResult { stdout: bracket_report }
  })
}

test "two runs at once act as if one ran after the other" with scenarios {
  with_tool(() => {
    write_file("other", bracket_job.replace("knob 75", "knob 70"))
    check_concurrent(
      "run job --log log",
      each("run job --log log", "run other --log log"),
      reads: ["report --log log"],
      busy: ["in use by another run"],
    )
  })
}

test "a run whose reader has gone stops, and can be carried on" with scenarios {
  with_tool(() => {
    process = start_command("run job --log log")
    process.close_output()
    expect process.wait_for_exit(1m) == 1
    expect run_command("run job --log log") == CommandResult { stdout: bracket_report }
  })
}

// `skipped` is how many records a run logs before the one that it crashes at.
data Mishap { skipped: u16, point: crash.Point, loses_power: Bool }

type Mishaps = List<Mishap> where 1 <= it.size <= 4

fn single_spaced(output: Str) -> List<Text> {
  output.lines().map(line => line.words().list().join(" "))
}

// Checks the blocks of a log that has this many of the job's records against the model, and against
// those of the job's whole log.
fn check_model_blocks(job: model.Job, logged: Int, picking: model.Picking) {
  var expected = job.blocks(logged, picking)
  if logged == 0 {
    expected.push("The log has no records.")
  } else if logged < job.record_count() {
    expected.push(stops_here.trim_end())
  }

  shown = run_command("blocks --log log {picking.options()}")
  expect shown.exit_code == 0 and single_spaced(shown.stdout) == expected

  whole = run_command("blocks --log whole").stdout
  for line in shown.stdout.lines() {
    if line.contains(" N") and not line.ends_with("unfinished") { expect whole.lines().has(line) }
  }
}

// Checks a job's report and blocks against the model, and takes one log of it through each mishap.
// A job whose locks its machine refuses is then checked without them.
fn check_job(job: model.Job, mishaps: [Mishap], picking: model.Picking = model.Picking {}) {
  write_file("job", job.file())
  if job.refused_line() is some(line) {
    expect run_command("run job --log log") == failure("\"job\", line {line}: {lock_out_of_range}")
    expect files_in("log").is_empty()
    return check_job(job.unlocked(), mishaps, picking)
  }

  whole = run_command("run job --log whole").stdout
  expect single_spaced(whole) == job.report()

  var logged = 0
  for mishap in mishaps {
    if logged == job.record_count() { break }
    record = logged + 1 + Int(mishap.skipped) % (job.record_count() - logged)
    confirmed = if mishap.point is :after { record } else { record - 1 }
    expect log_until(record, mishap.point) == first_rows(whole, confirmed)

    if mishap.loses_power { scenarios.power_loss() }
    replayed = run_command("report --log log").stdout

    // Only a power cut can lose a record that was written whole, and it needn't.
    is_kept = mishap.point is :unsynced
      and (not mishap.loses_power or replayed == cut_report(whole, record))
    logged = if is_kept { record } else { confirmed }
    expect replayed == cut_report(whole, logged)
    check_model_blocks(job, logged, picking)
  }

  expect run_command("run job --log log").stdout == whole
  expect run_command("report --log log") == CommandResult { stdout: whole }
  check_model_blocks(job, job.record_count(), picking)
  check_model_blocks(job, job.record_count(), model.Picking {})
}

test "any job on any machine matches a simple model, through crashes and power cuts" (
  job: model.Job,
  mishaps: Mishaps,
  picking: model.Picking,
) with scenarios {
  with_tool(() => check_job(job, mishaps, picking))
}

test "jobs at the extremes of a machine's limits match the model too" with scenarios {
  largest = Int.max_value()
  max_feed = each(0, 3000, largest)
  (low, high) = each((0, 0), (10, 99), (100, 100), (101, 200), (0, largest), (largest, largest))
  job = model.Job {
    max_feed: :huge(max_feed),
    knob_ends: (:huge(low), :huge(high)),
    steps: [
      :block(:tiny(0), :ordinary(333)),
      :knob(:lowest),
      :knob(:highest),
      :block(:huge(largest), :huge(largest)),
      :time(86_400_000),
      :hold,
      :time(1),
      :knob(:above_lowest(:tiny(50))),
      :resume,
      :time(86_399_999),
      :block(:tiny(0), :tiny(0)),
      :tap(:tiny(0), :huge(largest)),
      :knob(:lowest),
      :time(86_400_000),
      :knob(:highest),
    ],
  }

  mishaps = crash.Point.all.map(point => Mishap { skipped: 1, point, loses_power: true })
  with_tool(() => check_job(job, mishaps))
}

test "a report can be read while the job is running" with scenarios {
  with_tool(() => {
    _ = log_until(2)
    scenarios.set_disk_fault(:slow(1s))
    process = start_command("run job --log log")
    expect scenarios.becomes_true(1m, () => process.stdout().contains("N20"))
    expect run_command("run job --log log") == failure("the log in log is in use by another run")

    printed = process.stdout()
    partial = run_command("report --log log").stdout
    expect partial.starts_with(printed) and partial.ends_with(stops_here)
    expect bracket_report.starts_with(partial.trim_suffix(stops_here))
    expect process.wait_for_exit(1m) == 0
  })
}

test "an option that takes a value can't be given twice, but a flag can" with scenarios {
  (command, option) = each(
    ("blocks --log log --block 10 --block 20", "--block"),
    ("blocks --block=10 --log log --block 10", "--block"),
    ("blocks --log other --log log", "--log"),
    ("report --log other --log=log", "--log"),
    ("run job --log other --log log", "--log"),
    ("run job --log other --crash-at 2 --crash-at 3", "--crash-at"),
    ("run job --log other --crash-at 2 --crash-point torn --crash-point after", "--crash-point"),
  )
  with_tool(() => {
    log_timed_job()
    files = all_files()
    refused = run_command(command)
    expect refused.exit_code == 2 and refused.stdout == ""
    expect refused.stderr.contains("{option} was given twice")
    expect all_files() == files
    check_blocks("--changed --changed", run_command("blocks --log log --changed"))
  })
}

test "a locked block cuts at 100%, and its rows say where the knob is" with scenarios {
  expected = """
    Maximum feed 3000, knob from 0% to 150%
    record  block   event        programmed  override  effective
         1  -       job start             -      100%          0
         2  N10     block start        1200      100%       1200
         3  N10     knob turn          1200       80%        960
         4  N20     block start         400      100%        400  locked, knob at 80%
         5  N20     knob turn           400      100%        400  locked, knob at 50%
         6  N30     block start        1000       50%        500
         7  -       job end               -       50%          0

    """
  with_tool(() => {
    start = "machine max-feed 3000 knob-range 0 150\nN10 F1200\n"
    write_file("job", start + "knob 80\nN20 F400 locked\nknob 50\nN30 F1000\n")
    expect run_command("run job --log log")
      == CommandResult { stdout: expected, stderr: new_log_notice }
  })
}
