// A run that crashes or fails, and what its log then gives.
import io
import system { FakeDisk }
import command/crash
import feed/machine { KnobRange, Machine }
import feed/timeline { Block }
import recorder/flight_log
import server/scenarios { CommandResult, read_file_bytes, run_command, write_file }
import ../main { with_tool }
import ./checks { check_blocks, check_crash, check_refused }
import ./helpers { crash_command, failure, log_until }
import ./samples {
  bracket_report, cut_report, first_rows, holes_job, holes_report, timed_job, timed_report,
}

test "after a crash at any point, replay matches the report without one" with scenarios {
  record = each(1..=10)
  point = each(crash.Point.all)
  with_tool(() => check_crash(bracket_report, record, point))
}

test "each time line is a record like any other, through a crash at any point" with scenarios {
  record = each(2, 10, 18, 22)
  point = each(crash.Point.all)
  with_tool(() => {
    write_file("job", timed_job)
    check_crash(timed_report, record, point)
  })
}

test "a turn in a locked block isn't forgotten, through a crash at any point" with scenarios {
  record = each(1..=20)
  point = each(crash.Point.all)
  with_tool(() => {
    write_file("job", holes_job)
    check_crash(holes_report, record, point)
  })
}

test "a job may be changed beyond its last logged record, and then carried on" with scenarios {
  whole = """
    Maximum feed 700, knob from 10% to 80%
    record  block   event        programmed  override  effective
         1  -       job start             -       80%          0
         2  -       resume                -       80%          0
         3  N20     block start         999       80%        700  at maximum
         4  N20     300 ms              999       80%        700  at maximum
         5  N20     hold                999       80%          0  held
         6  N20     hold                999       80%          0  held
         7  N20     50 ms               999       80%          0  held
         8  N20     resume              999       80%        700  at maximum
         9  N20     knob turn           999       35%        349
        10  N20     100 ms              999       35%        349
        11  N20     block start           0       35%          0
        12  N20     hold                  0       35%          0  held
        13  N20     7 ms                  0       35%          0  held
        14  -       job end               -       35%          0  held

    """
  changed_block = """
    Maximum feed 700, knob from 10% to 80%
    record  block   pass  programmed  lowest  highest  average  cutting ms   held ms
         3  N20        1         999     349      700      612         400        50  held, at maximum
    Blocks shown: 1 of 2. Cutting: 400 ms. Held: 50 ms.

    """
  with_tool(() => {
    write_file(
      "job",
      "\u{feff}machine max-feed 700 knob-range 10 80\rresume\rN020 F999  # rough\rtime 300\r"
        + "hold\rhold\rtime 50\rresume\rknob 10\rtime 100\rN5 F0\r",
    )
    crashed = run_command(crash_command(7, :unsynced))
    expect crashed.exit_code == 3 and crashed.stdout == first_rows(whole, 6)
    expect crashed.stderr.contains("before syncing")
    expect run_command("report --log log") == CommandResult { stdout: cut_report(whole, 7) }
    check_refused(crash_command(7), "can't crash at record 7, since it's already in the log")

    write_file(
      "job",
      "machine max-feed 700 knob-range 10 80\r\nresume\r\nN20 F999\r\ntime 300\r\nhold\r\nhold\r\n"
        + "time 50\r\nresume\r\nknob 35\r\ntime 100\r\nN20 F0\r\nhold\r\ntime 7\r\n",
    )
    resumed = run_command("run job --log log")
    expect resumed.exit_code == 0 and resumed.stdout == whole

    write_file("log/flight.count", "")
    check_blocks("--block 020 --changed", CommandResult { stdout: changed_block })
  })
}

test "a crash that could never happen is refused" with scenarios {
  with_tool(() => {
    expect run_command("run job --log log --crash-at 11")
      == failure("can't crash at record 11, since the job has only 10")
    expect run_command("run job --log log --crash-at 0").exit_code == 2
    no_record = run_command("run job --log log --crash-point torn")
    expect no_record.exit_code == 2 and no_record.stdout == ""
    expect no_record.stderr.contains("--crash-point needs --crash-at")

    expect run_command("run job --log log --crash-at 4").exit_code == 3
    expect run_command("run job --log log --crash-at 4")
      == failure("can't crash at record 4, since it's already in the log")
  })
}

// A job that starts this block over and over.
fn long_job(block: Block, count: Size) -> Text {
  "machine max-feed 3000 knob-range 0 150\n"
    + "N{block.number} F{block.programmed_feed}\n".repeat(count)
}

const widest_block = Block { number: Int.max_value(), programmed_feed: Int.max_value() }

// Returns the numbers of the records at which a long job's log takes more room on the disk.
fn growing_records(block: Block, count: Size) -> List<Int> {
  var records: List<Int> = []
  with Fs, Disk, FileInfo, FileControl = FakeDisk.new() {
    var recorder = flight_log.hold("log").open()
    recorder.record(:start_job(Machine { max_feed: 3000, knob: KnobRange { low: 0, high: 150 } }))
    for record in 2..count + 2 {
      size = io.stat("log/flight.0")?.size
      recorder.record(:start_block(block))
      if io.stat("log/flight.0")?.size != size { records.push(record) }
    }
  }

  records
}

test "a crash is the same at each record that makes the log's file grow" with scenarios {
  // A file may grow before a record is written or after it, depending on how the records fall.
  (block, count) = each((widest_block, 1200), (Block { number: 10, programmed_feed: 1200 }, 2000))
  records = growing_records(block, count)
  expect not records.is_empty()

  record = each(records)
  point = each(crash.Point.all)
  with_tool(() => {
    write_file("job", long_job(block, count))
    check_crash(run_command("run job --log whole").stdout, record, point)
  })
}

test "a record that outgrows the log's file is torn like any other" with scenarios {
  expect growing_records(widest_block, 1200).has(1197)
  with_tool(() => {
    write_file("job", long_job(widest_block, 1200))
    _ = log_until(1197, :torn)
    expect run_command("run job --log log").exit_code == 0
    expect read_file_bytes("log/flight.torn") is not none
  })
}

test "whatever fails, each row that was printed is replayed, and no row is wrong" with scenarios {
  set_time_limit(120s)
  earlier_crash: crash.Point? = each(none, :before, :torn, :unsynced, :after)
  with_tool(() => {
    var printed = ""
    if earlier_crash is some(point) { printed = log_until(5, point) }

    run = simulate(() => run_command("run job --log log"))
    expect bracket_report.starts_with(run.stdout)
    expect run.exit_code != 0 or run.stdout == bracket_report
    if run.stdout.size > printed.size { printed = run.stdout }

    scenarios.power_loss()
    replayed = run_command("report --log log")
    if replayed.exit_code == 0 {
      expect List.filled_by(11, count => cut_report(bracket_report, count)).has(replayed.stdout)
    } else {
      expect replayed == failure("there's no log in log")
    }

    expect replayed.stdout.starts_with(printed)
    expect run_command("run job --log log").stdout == bracket_report
    expect run_command("report --log log") == CommandResult { stdout: bracket_report }
  })
}

test "with no room for a record, a run prints only the rows before it" with scenarios {
  with_tool(() => {
    _ = log_until(5)
    scenarios.set_disk_fault(:full)
    expect run_command("run job --log log") == CommandResult {
      ..failure("it can't be saved now: full"),
      stdout: first_rows(bracket_report, 5),
    }

    expect run_command("report --log log")
      == CommandResult { stdout: cut_report(bracket_report, 5) }

    scenarios.set_disk_fault(:ok)
    expect run_command("run job --log log").stdout == bracket_report
  })
}
