// A job that has a mistake, which is refused before anything is logged.
import server/scenarios { read_file_bytes, run_command, write_file }
import ../main { with_tool }
import ./helpers { failure, files_in }
import ./samples { bracket_job, lock_out_of_range }

test "a job with a mistake is refused before anything is logged" with scenarios {
  with_tool(() => {
    write_file("job", concat([bracket_job, "knob 151\n"]))
    expect run_command("run job --log log")
      == failure("\"job\", line 10: that's outside the knob's range")
    expect read_file_bytes("log/flight.0") is none
  })
}

test "a time of over a day refuses the job before anything is logged" with scenarios {
  with_tool(() => {
    write_file(
      "job",
      "machine max-feed 3000 knob-range 0 150\nN10 F1200\ntime 86400000\ntime 86400001\n",
    )
    expect run_command("run job --log log")
      == failure("\"job\", line 4: expected time MILLISECONDS, from 1 to 86400000")
    expect files_in("log").is_empty()
  })
}

test "any other third word refuses the job before anything is logged" with scenarios {
  message = "expected a block's number and its feed, as in N10 F1200 or N20 F400 locked"
  with_tool(() => {
    write_file(
      "job",
      "machine max-feed 3000 knob-range 0 150\nN10 F1200 locked  # tap\nN20 F400 lock\n",
    )
    expect run_command("run job --log log") == failure("\"job\", line 3: {message}")
    expect files_in("log").is_empty()
  })
}

test "a lock refuses the job if the knob's range leaves out 100%" with scenarios {
  range = each("0 99", "10 80", "101 150")
  with_tool(() => {
    write_file("job", "machine max-feed 3000 knob-range {range}\nN10 F1200\nN20 F400 locked\n")
    expect run_command("run job --log log") == failure("\"job\", line 3: {lock_out_of_range}")
    expect files_in("log").is_empty()
    expect run_command("report --log log") == failure("there's no log in log")
  })
}

test "a job that's cut within its last line is refused before anything is logged" with scenarios {
  start = "machine max-feed 3000 knob-range 0 150\nknob 80\n"
  expected = """
    Maximum feed 3000, knob from 0% to 150%
    record  block   event        programmed  override  effective
         1  -       job start             -      100%          0
         2  -       knob turn             -       80%          0
         3  N20     block start         400      100%        400  locked, knob at 80%
         4  -       job end               -       80%          0

    """
  with_tool(() => {
    write_file("job", start + "N20 F400")
    expect run_command("run job --log log")
      == failure("\"job\", line 3: this line needs a line end, as the file may be cut short")
    expect files_in("log").is_empty()

    write_file("job", start + "N20 F400 locked # ta")
    run = run_command("run job --log log/.")
    expect run.exit_code == 0 and run.stdout == expected
  })
}
