// Generated jobs, whose reports and blocks are compared with those of model.tests.
import command/crash
import server/scenarios { CommandResult, run_command, write_file }
import ../main { with_tool }
import ../model
import ./helpers { failure, files_in, log_until }
import ./samples { cut_report, first_rows, lock_out_of_range, stops_here }

// `skipped` is how many records a run logs before the one that it crashes at.
data Mishap { skipped: u16, point: crash.Point, loses_power: Bool }

type Mishaps = List<Mishap> where 1 <= it.size <= 4

fn single_spaced(output: Str) -> List<Text> {
  output.lines().map(line => line.words().list().join(" "))
}

// Checks the blocks of a log that has this many of the job's records against the model, and against
// those of the job's whole log.
fn check_model_blocks(job: model.Job, logged: Int, picking: model.Picking) {
  var expected = job.blocks(logged, picking)
  if logged == 0 {
    expected.push("The log has no records.")
  } else if logged < job.record_count() {
    expected.push(stops_here.trim_end())
  }

  shown = run_command("blocks --log log {picking.options()}")
  expect shown.exit_code == 0 and single_spaced(shown.stdout) == expected

  whole = run_command("blocks --log whole").stdout
  for line in shown.stdout.lines() {
    if line.contains(" N") and not line.ends_with("unfinished") { expect whole.lines().has(line) }
  }
}

// Checks a job's report and blocks against the model, and takes one log of it through each mishap.
// A job whose locks its machine refuses is then checked without them.
fn check_job(job: model.Job, mishaps: [Mishap], picking: model.Picking = model.Picking {}) {
  write_file("job", job.file())
  if job.refused_line() is some(line) {
    expect run_command("run job --log log") == failure("\"job\", line {line}: {lock_out_of_range}")
    expect files_in("log").is_empty()
    return check_job(job.unlocked(), mishaps, picking)
  }

  whole = run_command("run job --log whole").stdout
  expect single_spaced(whole) == job.report()

  var logged = 0
  for mishap in mishaps {
    if logged == job.record_count() { break }
    record = logged + 1 + Int(mishap.skipped) % (job.record_count() - logged)
    confirmed = if mishap.point is :after { record } else { record - 1 }
    expect log_until(record, mishap.point) == first_rows(whole, confirmed)

    if mishap.loses_power { scenarios.power_loss() }
    replayed = run_command("report --log log").stdout

    // Only a power cut can lose a record that was written whole, and it needn't.
    is_kept = mishap.point is :unsynced
      and (not mishap.loses_power or replayed == cut_report(whole, record))
    logged = if is_kept { record } else { confirmed }
    expect replayed == cut_report(whole, logged)
    check_model_blocks(job, logged, picking)
  }

  expect run_command("run job --log log").stdout == whole
  expect run_command("report --log log") == CommandResult { stdout: whole }
  check_model_blocks(job, job.record_count(), picking)
  check_model_blocks(job, job.record_count(), model.Picking {})
}

test "any job on any machine matches a simple model, through crashes and power cuts" (
  job: model.Job,
  mishaps: Mishaps,
  picking: model.Picking,
) with scenarios {
  with_tool(() => check_job(job, mishaps, picking))
}

test "jobs at the extremes of a machine's limits match the model too" with scenarios {
  largest = Int.max_value()
  max_feed = each(0, 3000, largest)
  (low, high) = each((0, 0), (10, 99), (100, 100), (101, 200), (0, largest), (largest, largest))
  job = model.Job {
    max_feed: :huge(max_feed),
    knob_ends: (:huge(low), :huge(high)),
    steps: [
      :block(:tiny(0), :ordinary(333)),
      :knob(:lowest),
      :knob(:highest),
      :block(:huge(largest), :huge(largest)),
      :time(86_400_000),
      :hold,
      :time(1),
      :knob(:above_lowest(:tiny(50))),
      :resume,
      :time(86_399_999),
      :block(:tiny(0), :tiny(0)),
      :tap(:tiny(0), :huge(largest)),
      :knob(:lowest),
      :time(86_400_000),
      :knob(:highest),
    ],
  }

  mishaps = crash.Point.all.map(point => Mishap { skipped: 1, point, loses_power: true })
  with_tool(() => check_job(job, mishaps))
}
