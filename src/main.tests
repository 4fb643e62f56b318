// Tests of the command line. These, and those of the other subjects in tests/, run the real main on
// a simulated machine.
import server/scenarios { CommandResult, run_command }
import ./tests/checks { check_blocks }
import ./tests/helpers { all_files, failure, log_timed_job, log_until }
import ./tests/samples { bracket_job, bracket_report, stops_here }

// Runs a scene on a machine that has the program, and bracket.job in a file named job.
pub fn with_tool(scene: fn()) {
  scenarios.run(main, autostart: false, files: [("job", bracket_job)], scene)
}

test "a missing job, log or option is reported" with scenarios {
  with_tool(() => {
    expect run_command("run other --log log") == failure("\"other\": no such file or folder")
    expect run_command("report --log log") == failure("there's no log in log")
    expect run_command("run job").exit_code == 2
  })
}

test "a folder's name may end with /., whether or not the folder exists" with scenarios {
  has_log = each(false, true)
  with_tool(() => {
    if has_log { _ = log_until(4) }
    run = run_command("run job --log log/.")
    expect run.exit_code == 0 and run.stdout == bracket_report
    expect run_command("report --log log") == CommandResult { stdout: bracket_report }
  })
}

test "however a folder's name is spelled, each command uses the same log" with scenarios {
  start = each("", "./", "/here/")
  middle = each("/", "//", "/./")
  end = each("", "/", "/.", "/./", "//.", "/./.", "/.//")
  point: crash.Point = each(:torn, :after)
  name = "{start}shop{middle}log{end}"
  with_tool(() => {
    printed = log_until(4, point, log: name)
    scenarios.power_loss()
    expect run_command("report --log shop/log") == CommandResult { stdout: printed + stops_here }

    run = run_command("run job --log {name}")
    expect run.exit_code == 0 and run.stdout == bracket_report
    for command in ["report", "blocks"] {
      expect run_command("{command} --log {name}") == run_command("{command} --log shop/log")
    }

    expect run_command("report --log shop/log") == CommandResult { stdout: bracket_report }
  })
}

test "an option that takes a value can't be given twice, but a flag can" with scenarios {
  (command, option) = each(
    ("blocks --log log --block 10 --block 20", "--block"),
    ("blocks --block=10 --log log --block 10", "--block"),
    ("blocks --log other --log log", "--log"),
    ("report --log other --log=log", "--log"),
    ("run job --log other --log log", "--log"),
    ("run job --log other --crash-at 2 --crash-at 3", "--crash-at"),
    ("run job --log other --crash-at 2 --crash-point torn --crash-point after", "--crash-point"),
  )
  with_tool(() => {
    log_timed_job()
    files = all_files()
    refused = run_command(command)
    expect refused.exit_code == 2 and refused.stdout == ""
    expect refused.stderr.contains("{option} was given twice")
    expect all_files() == files
    check_blocks("--changed --changed", run_command("blocks --log log --changed"))
  })
}
