// The command `blocks`.
import server/scenarios { CommandResult, run_command, write_file }
import ../main { with_tool }
import ./checks { check_blocks }
import ./helpers {
  Damage, cut_log_to, failure, inflict, log_six_records, log_timed_job, log_until, new_log_heading,
  start_slow_run, tear_holes_job,
}
import ./samples {
  first_rows, holes_report, lost_end, stops_here, timed_blocks, timed_job, timed_report,
}

// Its lines

test "blocks prints a line for each block start, from the log alone" with scenarios {
  with_tool(() => {
    log_timed_job()
    scenarios.remove_file("job")
    check_blocks("", CommandResult { stdout: timed_blocks })
  })
}

test "a longer value pushes the rest of its own line along" with scenarios {
  expected = """
    Maximum feed 9000000000, knob from 0% to 150%
    record  block   pass  programmed  lowest  highest  average  cutting ms   held ms
         2  N1234567     1  12345678901  9000000000  9000000000  9000000000           5  172800000  held, at maximum
         7  N1         1           7       -        -        -           0         0  held
    Blocks shown: 2 of 2. Cutting: 5 ms. Held: 172800000 ms.

    """
  with_tool(() => {
    start = "machine max-feed 9000000000 knob-range 0 150\nN1234567 F12345678901\n"
    write_file("job", start + "time 5\nhold\ntime 86400000\ntime 86400000\nN1 F7\n")
    _ = run_command("run job --log log")
    check_blocks("", CommandResult { stdout: expected })
  })
}

test "blocks marks the locked ones, and a lock alone isn't a change" with scenarios {
  cut_short = """
    Maximum feed 3000, knob from 0% to 150%
    record  block   pass  programmed  lowest  highest  average  cutting ms   held ms
         3  N10        1        1000    1200     1200     1200        1000         0
         5  N20        1         500     500      500      500        1000         0  locked
         9  N30        1         450     450      450      450         200         0  held, locked, unfinished
    Blocks shown: 3 of 3. Cutting: 2200 ms. Held: 0 ms.
    The log stops here, before the end of the job.

    """
  changed = """
    Maximum feed 3000, knob from 0% to 150%
    record  block   pass  programmed  lowest  highest  average  cutting ms   held ms
         3  N10        1        1000    1200     1200     1200        1000         0
         9  N30        1         450     450      450      450         500      3000  held, locked
        16  N20        2         500     350      350      350         800         0
        18  N40        1        3500    3000     3000     3000         100         0  at maximum, locked
    Blocks shown: 4 of 5. Cutting: 2400 ms. Held: 3000 ms.

    """
  with_tool(() => {
    tear_holes_job()
    check_blocks("", CommandResult { stdout: cut_short })
    expect run_command("run job --log log").stdout == holes_report
    check_blocks("--changed", CommandResult { stdout: changed })
  })
}

test "blocks can be read while the job is running" with scenarios {
  with_tool(() => {
    write_file("job", timed_job)
    process = start_slow_run()

    partial = run_command("blocks --log log")
    expect partial.exit_code == 0 and partial.stdout.starts_with(first_rows(timed_blocks, 1))
    expect partial.stdout.count("unfinished") == 1 and partial.stdout.ends_with(stops_here)
    expect process.wait_for_exit(2m) == 0
    check_blocks("", CommandResult { stdout: timed_blocks })
  })
}

// Its options

// The heading of timed_blocks, the lines for the blocks that start at these records, and a total.
fn timed_lines(records: [Int], totals: Str) -> Text {
  var page = ""
  for index, line in timed_blocks.lines() {
    if index < 2 or records.any(record => line.trim_start().starts_with("{record} ")) {
      page.add("{line}\n")
    }
  }

  page + "Blocks shown: {records.size} of 6. {totals}\n"
}

test "options pick lines without changing them, and the totals add up those" with scenarios {
  (options, expected) = each(
    ("--block 20", timed_lines([7, 19], "Cutting: 1600 ms. Held: 2000 ms.")),
    ("--block 020-20", timed_lines([7, 19], "Cutting: 1600 ms. Held: 2000 ms.")),
    ("--block 11-30", timed_lines([7, 12, 19], "Cutting: 1600 ms. Held: 2400 ms.")),
    ("--block 0-9223372036854775807", copy timed_blocks),
    ("--changed", timed_lines([3, 7, 12, 14], "Cutting: 5450 ms. Held: 2400 ms.")),
    ("--block 10-20 --changed", timed_lines([3, 7, 14], "Cutting: 5450 ms. Held: 2000 ms.")),
    ("--block 40 --changed", timed_lines([], "Cutting: 0 ms. Held: 0 ms.")),
  )
  with_tool(() => {
    log_timed_job()
    check_blocks(options, CommandResult { stdout: expected })
  })
}

test "the log's last block is the unfinished one, whatever is picked" with scenarios {
  with_tool(() => {
    write_file("job", timed_job)
    expect log_until(18, :torn) == first_rows(timed_report, 17)

    tens = first_rows(timed_blocks, 1)
      + "    14  N10        2        2500    2500     3000     3000         250         0"
      + "  held, at maximum, unfinished\n"
      + "Blocks shown: 2 of 4. Cutting: 4250 ms. Held: 0 ms.\n"
    check_blocks("--block 10", CommandResult { stdout: tens + stops_here })

    twenties = timed_lines([7], "Cutting: 700 ms. Held: 2000 ms.").replace("of 6", "of 4")
    check_blocks("--block 20", CommandResult { stdout: twenties + stops_here })

    nothing = timed_lines([], "Cutting: 0 ms. Held: 0 ms.").replace("of 6", "of 4")
    check_blocks("--block 40", CommandResult { stdout: nothing + stops_here })
  })
}

test "any other form of --block, or a backward range, exits with 2" with scenarios {
  numbers = each(
    "30-20",
    "",
    "-",
    "20-",
    "-20",
    "10-20-30",
    "10--20",
    "+20",
    "10-+20",
    "N20",
    "10,20",
    "2.0",
    "9223372036854775808",
  )
  with_tool(() => {
    log_timed_job()
    refused = run_command("blocks --log log --block={numbers}")
    expect refused.exit_code == 2 and refused.stdout == "" and refused.stderr.contains("--block")
  })
}

// A log that isn't whole

test "with no records, blocks prints only the report's one line" with scenarios {
  with_tool(() => {
    log_timed_job()
    write_file("log/flight.0", new_log_heading)
    check_blocks("", CommandResult { exit_code: 1, stdout: lost_end })
    scenarios.remove_file("log/flight.count")
    check_blocks("", CommandResult { stdout: "The log has no records.\n" })
  })
}

test "blocks says that a log has lost its end, below the totals" with scenarios {
  expected = first_rows(timed_blocks, 1)
    + "     7  N20        1         333     266      266      266         700         0  unfinished\n"
    + "Blocks shown: 2 of 2. Cutting: 4700 ms. Held: 0 ms.\n"
  with_tool(() => {
    log_timed_job()
    cut_log_to(8)
    check_blocks("", CommandResult { exit_code: 1, stdout: expected + lost_end })
  })
}

test "blocks treats a missing or damaged log as a report does" (damage: Damage) with scenarios {
  with_tool(() => {
    check_blocks("", failure("there's no log in log"))
    (current, _) = log_six_records(is_recovered: false)
    inflict(damage, current)
    check_blocks("", failure("the log in log is damaged"))
  })
}
