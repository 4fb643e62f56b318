// The count, which tells a log that has lost its end from one that a crash left.
import tasks
import command/crash
import server/scenarios { CommandResult, run_command, write_file }
import ../main { with_tool }
import ./checks { check_blocks, check_crash, check_lost_end, check_no_alarm, check_refused }
import ./helpers {
  at_each_file_operation, copy_log_files, crash_command, cut_log_to, failure, log_file, log_until,
  new_log_heading, remove_log_files,
}
import ./samples {
  bracket_report, cut_report, first_rows, job_of, no_count, row_count, stops_here, timed_blocks,
}

// How the end of a file is lost.
type Erasure = cut | zeroed | overwritten(u8)

// Loses all of a file from this offset on.
fn lose_end(path: Str, at: Int, erasure: Erasure) {
  contents = log_file(path)
  tail: List<u8> = match erasure {
    :cut => []
    :zeroed => List.filled(contents.size - at, u8(0))
    :overwritten(byte) => List.filled(contents.size - at, byte)
  }

  write_file(path, contents[..at] + tail)
}

// Loses the whole count, or spoils each of its entries.
fn lose_count(erasure: Erasure?, at: Int) {
  match erasure {
    none => scenarios.remove_file("log/flight.count")
    some(kind) => lose_end("log/flight.count", at, kind)
  }
}

// Runs a job of 202 records as far as record 99, so that the rest of it saves the count in each
// way: in a new file, at that file's end, and in a new file again. Returns the whole report.
fn begin_counted_job() -> Text {
  write_file("job", job_of(202))
  _ = log_until(99)
  run_command("run job --log whole").stdout
}

// A log that has lost its end

test "a finished job's log that has lost its end doesn't pass for a crash" with scenarios {
  erasure: Erasure = each(:cut, :zeroed)
  (at, surviving) = each((15, 0), (150, 3))
  with_tool(() => {
    _ = run_command("run job --log log")
    lose_end("log/flight.0", at, erasure)
    check_lost_end(first_rows(bracket_report, surviving))

    write_file("log/flight.0", "not a log\n")
    check_refused("run job --log log", "the log in log is damaged")
  })
}

test "a log whose files have both been emptied has lost its end" with scenarios {
  with_tool(() => {
    _ = run_command("run job --log log")
    write_file("log/flight.0", "")
    write_file("log/flight.1", "")
    check_lost_end("")
  })
}

test "the loss of one record is noticed once a run has exited with 0" with scenarios {
  earlier_crash: crash.Point? = each(none, :before, :torn, :unsynced, :after)
  with_tool(() => {
    if earlier_crash is some(point) { _ = log_until(10, point) }

    expect run_command("run job --log log").exit_code == 0
    scenarios.power_loss()
    cut_log_to(9)
    check_lost_end(first_rows(bracket_report, 9))
  })
}

test "the loss of 101 confirmed records is noticed, wherever the run crashed" with scenarios {
  record = each(102, 103, 199, 200, 201, 202, 203, 300, 301, 302)
  point = each(crash.Point.all)
  with_tool(() => {
    write_file("job", job_of(302))
    printed = log_until(record, point)
    scenarios.power_loss()
    surviving = (if point is :after { record } else { record - 1 }) - 101
    cut_log_to(surviving)
    check_lost_end(first_rows(printed, surviving))
  })
}

// Returns the report from the log's two files alone, which is all that an older log has.
fn bare_report() -> CommandResult {
  copy_log_files(from: "log", to: "bare")
  run_command("report --log bare")
}

// Where a file's records end, and the zeros that make room for more begin.
fn written_size(path: Str) -> Int {
  (log_file(path).find_last_where(byte => byte != 0) else -1) + 1
}

type RecordCount = Int where 5 <= it <= 260

test "a loss of any size is noticed after a job's end, and of over 100 records before it" (
  record_count: RecordCount,
  is_recovered: Bool,
  last_crash: crash.Point?,
  loses_power: Bool,
  lost_bytes: u16,
  erasure: Erasure,
) with scenarios {
  with_tool(() => {
    write_file("job", job_of(record_count))
    if is_recovered { _ = log_until(3, :torn) }

    printed = match last_crash {
      some(point) => log_until(record_count, point)
      none => run_command("run job --log log").stdout
    }

    if loses_power { scenarios.power_loss() }

    // This keeps the file's heading, and the copy that a recovery made, whose loss is damage.
    (path, kept) = if is_recovered {
      ("log/flight.1", 160)
    } else {
      ("log/flight.0", new_log_heading.size)
    }

    size = written_size(path)
    lose_end(path, size - Int(lost_bytes) % (size - kept + 1), erasure)
    bare = bare_report()
    as_crash = CommandResult { stdout: bare.stdout.replace(no_count, stops_here) }
    surviving = row_count(as_crash.stdout)
    missing = row_count(printed) - surviving
    unnoticed = if last_crash is none { 0 } else { 100 }

    expect bare
      == if 100 < surviving < record_count {
        CommandResult { exit_code: 1, stdout: first_rows(as_crash.stdout, surviving) + no_count }
      } else {
        as_crash
      }

    report = run_command("report --log log")
    if missing > unnoticed or (missing > 0 and report != as_crash) {
      check_lost_end(first_rows(printed, surviving))
    } else {
      expect report == as_crash
    }
  })
}

// A log that has lost its count

test "a log whose count is lost or torn gives every row, and carries on" with scenarios {
  erasure: Erasure? = each(none, :cut, :zeroed, :overwritten('9'))
  at = each(0, 7)
  has_ended = each(false, true)
  with_tool(() => {
    write_file("job", job_of(120))
    whole = run_command("run job --log whole").stdout
    _ = if has_ended { run_command("run job --log log").stdout } else { log_until(110) }
    lose_count(erasure, at)
    expect run_command("report --log log")
      == if has_ended {
        CommandResult { stdout: whole }
      } else {
        CommandResult { exit_code: 1, stdout: first_rows(whole, 110) + no_count }
      }

    expect run_command("run job --log log") == CommandResult { stdout: whole }

    // That run has counted the records again.
    cut_log_to(119)
    check_lost_end(first_rows(whole, 119))
  })
}

test "a copy that broke off before the count doesn't pass for a crash" with scenarios {
  with_tool(() => {
    write_file("job", job_of(300))
    whole = run_command("run job --log whole").stdout
    write_file("log/flight.0", log_file("whole/flight.0")[..5000])
    report = run_command("report --log log")
    expect report.exit_code == 1 and report.stdout.ends_with(no_count)
    expect whole.starts_with(report.stdout.trim_suffix(no_count))
  })
}

test "a log of 101 records with an empty count is reported as that, and carried on" with scenarios {
  blocks = """
    Maximum feed 3000, knob from 0% to 150%
    record  block   pass  programmed  lowest  highest  average  cutting ms   held ms
        98  N330       1        3300    3000     3000     3000         100         0  at maximum
       101  N340       1        3400    3000     3000        -           0         0  at maximum, unfinished
    Blocks shown: 2 of 34. Cutting: 100 ms. Held: 0 ms.

    """
  var job = "machine max-feed 3000 knob-range 0 150\n"
  for n in 1..=34 {
    job.add("N{10 * n} F{100 * n}\nknob {40 + 3 * n}\ntime 100\n")
  }

  with_tool(() => {
    write_file("job", job)
    whole = run_command("run job --log whole").stdout
    printed = log_until(101)
    expect printed == first_rows(whole, 101)

    write_file("log/flight.count", "")
    expect run_command("report --log log")
      == CommandResult { exit_code: 1, stdout: printed + no_count }
    check_blocks("--block 330-340", CommandResult { exit_code: 1, stdout: blocks + no_count })
    expect run_command("run job --log log/.") == CommandResult { stdout: whole }
  })
}

test "with no count, only a log of 100 records or fewer can pass for a crash" with scenarios {
  surviving = each(1, 99, 100, 101, 102, 200, 201, 249, 250)
  erasure: Erasure? = each(none, :cut, :zeroed, :overwritten('9'))
  at = each(0, 11)
  with_tool(() => {
    write_file("job", job_of(250))
    whole = run_command("run job --log log").stdout
    if surviving < 250 { cut_log_to(surviving) }
    lose_count(erasure, at)

    (exit_code, ending) = match surviving {
      1..=100 => (0, stops_here)
      101..=249 => (1, no_count)
      else => (0, "")
    }

    expect run_command("report --log log")
      == CommandResult { exit_code, stdout: first_rows(whole, surviving) + ending }
    totals = "Blocks shown: 0 of 0. Cutting: 0 ms. Held: 0 ms.\n"
    heading = timed_blocks.lines()[..2].join("\n")
    check_blocks("", CommandResult { exit_code, stdout: "{heading}\n{totals}{ending}" })
    expect run_command("run job --log log") == CommandResult { stdout: whole }
  })
}

// No false alarm

test "a log that was removed doesn't leave a false alarm for the next" with scenarios {
  with_tool(() => {
    _ = run_command("run job --log log")
    remove_log_files()
    expect run_command("report --log log") == failure("there's no log in log")
    check_crash(bracket_report, 4, :after)
  })
}

test "a report raises no false alarm during a run, even where a log was removed" with scenarios {
  with_tool(() => {
    _ = run_command("run job --log log")
    remove_log_files()
    (report, run) = simulate(
      only: [],
      () => tasks.all(
        () => run_command("report --log log"),
        () => run_command("run job --log log"),
      ),
    )

    expect run.exit_code == 0
    expect report == failure("there's no log in log")
      or List
        .filled_by(11, count => CommandResult { stdout: cut_report(bracket_report, count) })
        .has(report)
  })
}

test "a run that ends at any point in a report raises no false alarm" with scenarios {
  with_tool(() => {
    whole = begin_counted_job()
    (report, run) = at_each_file_operation(
      () => run_command("report --log log"),
      _ => run_command("run job --log log"),
    )

    check_no_alarm(report, whole, first_rows(whole, 99))
  })
}

test "a run that saves its first count at any point in a report raises no false alarm"
    with scenarios {
  has_log = each(true, false)
  with_tool(() => {
    whole = begin_counted_job()
    if not has_log { remove_log_files() }

    (report, run) = at_each_file_operation(
      () => run_command("report --log log"),
      _ => run_command(crash_command(150)),
    )

    if has_log or report != failure("there's no log in log") { check_no_alarm(report, whole, "") }
  })
}

test "a report or a power cut at any point as the first count is saved raises no false alarm"
    with scenarios {
  loses_power = each(false, true)
  with_tool(() => {
    whole = begin_counted_job()
    (run, report) = at_each_file_operation(
      () => run_command(crash_command(102)),
      _ => {
        if loses_power { scenarios.power_loss() }
        run_command("report --log log")
      },
    )

    check_no_alarm(report else run_command("report --log log"), whole, first_rows(whole, 99))
    check_no_alarm(run_command("report --log log"), whole, run.stdout)
  })
}

test "whatever fails as records are counted, there's no false alarm and a loss is noticed"
    with scenarios {
  is_carried_on = each(false, true)
  with_tool(() => {
    whole = begin_counted_job()
    var run = simulate(() => run_command("run job --log log"))
    if is_carried_on {
      run = run_command("run job --log log")
      expect run.exit_code == 0 and run.stdout == whole
    }

    scenarios.power_loss()
    check_no_alarm(run_command("report --log log"), whole, run.stdout)

    surviving = row_count(run.stdout) - if run.exit_code == 0 { 1 } else { 101 }
    if surviving >= 0 {
      cut_log_to(surviving)
      check_lost_end(first_rows(whole, surviving))
    }
  })
}

test "with no room for the count, a run fails and can be carried on" with scenarios {
  with_tool(() => {
    _ = log_until(10)
    scenarios.set_disk_fault(:full)
    run = run_command("run job --log log")
    expect run.exit_code == 1 and run.stdout == bracket_report
    expect run_command("report --log log") == CommandResult { stdout: bracket_report }

    scenarios.set_disk_fault(:ok)
    expect run_command("run job --log log") == CommandResult { stdout: bracket_report }
  })
}
