// Logs that earlier builds wrote.
import codec
import server/scenarios { CommandResult, run_command, write_file }
import ../main { with_tool }
import ./checks { check_blocks }
import ./helpers { new_log_heading, new_spare }
import ./samples { bracket_report, cut_report, stops_here, timed_blocks, timed_job, timed_report }

fn write_old_log(hex: Str) {
  write_file("log/flight.0", codec.from_hex(hex.replace("\n", "")) else panic("it's hex"))
  write_file("log/flight.1", new_spare)
}

test "a log that was begun before records were counted has lost nothing" with scenarios {
  with_tool(() => {
    write_file("log/flight.0", new_log_heading)
    write_file("log/flight.1", new_spare)
    expect run_command("report --log log") == CommandResult { stdout: "The log has no records.\n" }
    expect run_command("run job --log log") == CommandResult { stdout: bracket_report }
  })
}

// The first eight records of bracket.job, from a build whose jobs had no time lines.
const untimed_log_hex = """
  0a323138343231333439362031200a0a3438363334323235362031352082af2e6e56c15e3b8227536a8919b80b82d025
  2084001896e00a0a313435343133363135392035352082af2e6e56c1c92c82766bd49bfb4a19b004e00a0a3236333535
  30333035332039302082af2e6e56c1ce921850fb4a0a0a33353337313532303832203131382082af2e6e56c1c92c8276
  6bd49b14194d01fb4a0a0a393834363535393537203135342082af2e6e56c07ee4140a0a343239343236363334352031
  37392082af2e6e56c1ce92184b140a0a33383737343931343037203230372082af2e6e56c0535c140a0a353730313831
  383130203233332082af2e6e56c1c92c82766bd49b181e19c409140a0a31373938383033353834203d3236380a
  """

test "a log from before there was time still reads and carries on" with scenarios {
  with_tool(() => {
    write_old_log(untimed_log_hex)
    expect run_command("report --log log")
      == CommandResult { stdout: cut_report(bracket_report, 8) }
    expect run_command("run job --log log") == CommandResult { stdout: bracket_report }
  })
}

test "blocks shows a log from before there was time with none" with scenarios {
  expected = """
    Maximum feed 3000, knob from 0% to 150%
    record  block   pass  programmed  lowest  highest  average  cutting ms   held ms
         2  N10        1        1200     960     1200        -           0         0
         4  N20        1         333     249      266        -           0         0  held
         8  N30        1        2500    1875     1875        -           0         0  unfinished
    Blocks shown: 3 of 3. Cutting: 0 ms. Held: 0 ms.

    """
  with_tool(() => {
    write_old_log(untimed_log_hex)
    check_blocks("", CommandResult { stdout: expected + stops_here })
  })
}

// The first eight records of timed.job, from a build whose blocks couldn't be locked.
const lockless_log_hex = """
  0a323138343231333439362031200a0a3438363334323235362031352082af2e6e56c15e3b8227536a8919b80b82d025
  2084001896e00a0a323433393439363135372035352082af2e6e56c1d29519f401e00a0a333132353334313637302038
  332082af2e6e56c1c92c82766bd49bfb4a19b004e00a0a31343636383330303935203131382082af2e6e56c1d29519e8
  03fb4a0a0a353639383238343035203134382082af2e6e56c1ce921850fb4a0a0a313832303539353939342031373620
  82af2e6e56c1d29519b80bfb4a0a0a31343537323339343634203230362082af2e6e56c1c92c82766bd49b14194d01fb
  4a0a0a31373932343331313432203234322082af2e6e56c1d29519bc02140a0a32363039393739203d3237310a
  """

test "a log from before there were locks still reads and carries on" with scenarios {
  with_tool(() => {
    write_old_log(lockless_log_hex)
    write_file("job", timed_job)
    expect run_command("report --log log") == CommandResult { stdout: cut_report(timed_report, 8) }
    expect run_command("run job --log log") == CommandResult { stdout: timed_report }
    check_blocks("", CommandResult { stdout: timed_blocks })
  })
}

test "an old log can be carried on into a block that has since been locked" with scenarios {
  with_tool(() => {
    write_old_log(lockless_log_hex)
    write_file("job", timed_job.replace("N40 F50", "N40 F50 locked"))
    expected = timed_report.replace("100%         50", "100%         50  locked, knob at 100%")
    expect run_command("run job --log log") == CommandResult { stdout: expected }
    expect run_command("report --log log") == CommandResult { stdout: expected }
  })
}
