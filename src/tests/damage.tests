// A log that's damaged, or has lost one of its two files.
import server/scenarios { CommandResult, read_file_bytes, run_command, write_file }
import ../main { with_tool }
import ./helpers {
  Damage, crash_command, failure, inflict, log_file, log_six_records, remove_log_files,
}
import ./samples { bracket_report, cut_report }

test "damage inside the log is reported, and not replayed as other feeds" with scenarios {
  with_tool(() => {
    _ = run_command("run job --log log")
    var saved = log_file("log/flight.0")
    saved[100] ^= 1
    write_file("log/flight.0", saved)

    expect run_command(each("report --log log", "run job --log log"))
      == failure("the log in log is damaged")
  })
}

test "each command says the same few words of any damage" (damage: Damage, is_recovered: Bool)
    with scenarios {
  with_tool(() => {
    (current, _) = log_six_records(is_recovered)
    inflict(damage, current)
    for command in ["report --log log", "blocks --log log", "run job --log log"] {
      expect run_command(command) == failure("the log in log is damaged")
    }
  })
}

test "a log that has lost its spare file still gives every record" with scenarios {
  is_recovered = each(false, true)
  with_tool(() => {
    (_, spare) = log_six_records(is_recovered)
    scenarios.remove_file(spare)
    expect run_command("report --log log")
      == CommandResult { stdout: cut_report(bracket_report, 6) }
    expect read_file_bytes(spare) is none

    expect run_command(crash_command(6))
      == failure("can't crash at record 6, since it's already in the log")
    expect run_command("run job --log log") == CommandResult { stdout: bracket_report }
    expect run_command("report --log log") == CommandResult { stdout: bracket_report }
  })
}

test "a log that has lost the file with its records is damaged, and isn't begun again"
    with scenarios {
  is_recovered = each(false, true)
  with_tool(() => {
    (current, _) = log_six_records(is_recovered)
    saved = log_file(current)
    scenarios.remove_file(current)
    for command in ["report --log log", "run job --log log", "run job --log log"] {
      expect run_command(command) == failure("the log in log is damaged")
    }

    write_file(current, saved)
    expect run_command("report --log log")
      == CommandResult { stdout: cut_report(bracket_report, 6) }
  })
}

test "a folder with neither file has no log" with scenarios {
  with_tool(() => {
    _ = log_six_records(is_recovered: true)
    remove_log_files()
    expect run_command("report --log log") == failure("there's no log in log")
  })
}
